import clock { FakeClock }
import logging
import system { FakeLog }
import ./tests/helpers { signed_in }

// The clock starts at 2027-03-01T09:00:00Z, which is the start of an hour.
with Log = FakeLog.new(), Clock = FakeClock { frozen: true }

const hour_ms = 3_600_000

fn hourly() -> State { new(1h, ["email", " Address", "buyer.name"]) }

// Reads a text field of a plain line.
fn value_in(written: Str, name: Str) -> Text {
  (_, after) = written.cut_text(" {name}=\"")
  (after else panic("the line has no {name}")).cut('"').0
}

fn latest_line() -> Text { Log.lines.last() else panic("nothing was logged") }

fn logged_pseudonym(session: Str, email: Str) -> Text {
  info(wrap(session), "seen", [field.personal("email", wrap(email))])
  value_in(latest_line(), "email")
}

test "a line has its time, its period, pseudonyms and its ordinary fields" with Logger = hourly() {
  info(wrap("session-1"), "order paid", [
    field.personal("email", wrap("ann@example.com")),
    field.number("cents", 250),
    field.text("note", "two\nlines"),
  ])

  (session, email) = (value_in(latest_line(), "session"), value_in(latest_line(), "email"))
  expect session.starts_with("p_") and email.starts_with("p_") and session != email
  expect Log.lines == [
    "info: order paid at=\"2027-03-01T09:00:00.000Z\" period=501081"
      + " session=\"{session}\" email=\"{email}\""
      + ` cents=250 note="two\x0alines"`,
  ]
}

test "a pseudonym lasts for its session and its period" with Logger = hourly() {
  first = logged_pseudonym("session-1", "ann@example.com")
  expect logged_pseudonym("session-1", "bob@example.com") != first
  expect logged_pseudonym("session-2", "ann@example.com") != first
  Clock.ms += hour_ms - 1
  expect logged_pseudonym("session-1", "ann@example.com") == first
  Clock.ms += 1
  expect logged_pseudonym("session-1", "ann@example.com") != first
}

test "a session that outlasts a period doesn't link the two" with Logger = hourly() {
  info(wrap("session-1"), "seen")
  Clock.ms += hour_ms
  info(wrap("session-1"), "seen")
  expect value_in(Log.lines[0], "session") != value_in(Log.lines[1], "session")
}

test "two loggers don't share a secret" {
  first = with Logger = hourly() { logged_pseudonym("session-1", "ann@example.com") }
  second = with Logger = hourly() { logged_pseudonym("session-1", "ann@example.com") }
  expect first != second
}

test "a line from a forgotten period is written without pseudonyms" with Logger = hourly() {
  _ = logged_pseudonym("session-1", "ann@example.com")
  Clock.ms += hour_ms
  second = logged_pseudonym("session-1", "ann@example.com")
  Clock.ms -= 1
  expect logged_pseudonym("session-1", "ann@example.com") == "withheld"
  expect value_in(latest_line(), "session") == "withheld"
  Clock.ms += 1
  expect logged_pseudonym("session-1", "ann@example.com") == second
}

test "a field can't pass for one of the logger's own" with Logger = hourly() {
  fields = [field.text("at", "noon"), field.text("session", "web"), field.number("period", 3)]
  info(wrap("session-1"), "seen", fields)
  expect latest_line().ends_with(` field_at="noon" field_session="web" field_period=3`)
  with Log = logging.JsonLogger.new() { info(wrap("session-1"), "seen", fields) }
  expect [`"at":`, `"period":`, `"session":`].all(name => latest_line().count(name) == 1)
}

test "other names are written as they're given, in order, even if they repeat"
    with Logger = hourly() {
  info(wrap("session-1"), "seen", [
    field.number("At", 1),
    field.number("attempt", 2),
    field.group("at", [field.number("period", 3)]),
    field.number("attempt", 4),
  ])

  expect latest_line().ends_with(`" At=1 attempt=2 at.period=3 attempt=4`)
}

test "a long text is written whole" with Logger = hourly() {
  info(wrap("session-1"), "seen", [field.text("trace", "x".repeat(5000))])
  expect latest_line().count("x") == 5000
}

test "the standard JSON logger formats the lines, and filters them by level"
    with Logger = hourly() {
  session = wrap("session-1")
  with Log = logging.JsonLogger.new(min_level: :warn) {
    debug(session, "first")
    info(session, "second")
    warn(session, "third")
    error(session, "fourth", [field.number("cents", 250)])
  }

  expect Log.lines.size == 2
  expect Log.lines[0].contains(`"level":"warn","msg":"third"`)
  expect Log.lines[1].contains(`"level":"error","msg":"fourth"`)
  expect Log.lines[1].contains(`"period":501081,"session":"p_`)
  expect Log.lines[1].ends_with(`"cents":250}`)
}

test "the rotation length has to be above zero" {
  expect new(0s, []) fails InvalidRotation { rotation: 0s }
  expect new(-1h, []) fails InvalidRotation { .. }
  expect new(1us, []) succeeds
}

test "a value has the same pseudonym under any name and nesting" with Logger = hourly() {
  ann = wrap("ann@example.com")
  pseudonym = logged_pseudonym("session-1", "ann@example.com")
  info(wrap("session-1"), "sent", [
    field.group("order", [
      field.group("buyer", [field.personal("login", ann)]),
      field.list("copies", [[field.number("pages", 2)], [], [field.personal("to", ann)]]),
      field.group("empty", []),
    ]),
  ])

  expect latest_line().ends_with(
    " order.buyer.login=\"{pseudonym}\" order.copies.0.pages=2 order.copies.2.to=\"{pseudonym}\""
  )
}

test "a value that's nested 1,000 deep is still replaced" with Logger = hourly() {
  pseudonym = logged_pseudonym("session-1", "ann@example.com")
  var nested = field.personal("email", wrap("ann@example.com"))
  for _ in 0..1000 { nested = field.group("in", [nested]) }
  info(wrap("session-1"), "seen", [nested])
  expect latest_line().ends_with(" {"in.".repeat(1000)}email=\"{pseudonym}\"")
}

fn log_by_shortcut(level: Level, fields: [Field]) {
  session = wrap("session-1")
  match level {
    :debug => debug(session, "seen", fields)
    :info => info(session, "seen", fields)
    :warn => warn(session, "seen", fields)
    :error => error(session, "seen", fields)
  }
}

test "each level's function writes the line that log does" with Logger = hourly() {
  level = each(Level.all)
  fields = [
    field.number("cents", 1),
    field.personal("email", wrap("a@b.c")),
    field.text("plan", "team"),
  ]
  log_by_shortcut(level, fields)
  log(level, wrap("session-1"), "seen", fields)
  expect Log.lines.size == 2 and Log.lines[0] == Log.lines[1]
  expect Log.lines[0].starts_with("{level.name}: seen ") and Log.lines[0].ends_with(` plan="team"`)
}

test "each level's function refuses an unwrapped field in any position" with Logger = hourly() {
  var fields = List.filled(5, field.number("cents", 1))
  fields.insert(each(0..=5), field.text("email", "a@b.c"))
  expect log_by_shortcut(each(Level.all), fields) fails Unwrapped { name: "email" }
  expect Log.lines.is_empty()
}

test "a secret is forgotten as its period ends, even if nothing more is logged"
    with Clock = FakeClock.new(), Logger = new(2500ms, []) {
  tasks.cancel_when(() => {
    _ = tasks.sleep(700ms)
    info(wrap("session-1"), "seen")
    _ = tasks.sleep(1799ms)
    expect Logger.keyring.secrets.size == 1
    _ = tasks.sleep(2ms)
    expect Logger.keyring.secrets.is_empty()
  }, forget_on_schedule)
}

test "forgetting goes on period after period, and never takes a secret early"
    with Clock = FakeClock.new(), Logger = new(2500ms, []) {
  tasks.cancel_when(() => {
    _ = tasks.sleep(100ms)
    for _ in 0..20 {
      first = logged_pseudonym("session-1", "ann@example.com")
      _ = tasks.sleep(2399ms)
      expect first.starts_with("p_") and logged_pseudonym("session-1", "ann@example.com") == first
      _ = tasks.sleep(2ms)
      expect Logger.keyring.secrets.is_empty()
      _ = tasks.sleep(99ms)
    }
  }, forget_on_schedule)
}

test "a secret that was forgotten on schedule isn't replaced when the clock goes back"
    with Logger = hourly() {
  _ = logged_pseudonym("session-1", "ann@example.com")
  Clock.ms += hour_ms
  _ = Logger.forget_ended()
  Clock.ms -= 1
  expect logged_pseudonym("session-1", "ann@example.com") == "withheld"
}

test "a secret is forgotten within a second if the clock is set past its period"
    with Logger = hourly() {
  tasks.cancel_when(() => {
    info(wrap("session-1"), "seen")
    _ = tasks.sleep(10ms)
    Clock.ms += hour_ms
    _ = tasks.sleep(1s)
    expect Logger.keyring.secrets.is_empty()
  }, forget_on_schedule)
}

test "a message and a name keep their white space" with Logger = hourly() {
  with Log = logging.JsonLogger.new() {
    info(signed_in(), " seen  twice ", [field.excerpt(" the  reply ", " ok ")])
  }

  expect Log.lines[0].contains(`"msg":" seen  twice "`)
  expect Log.lines[0].ends_with(`" the  reply ":"ok"}`)
}
