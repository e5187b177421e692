// What a line holds, in a plain or a JSON log, and that each level's function writes it.

import clock { FakeClock }
import logging
import pseudolog { Field, Level, Logger, Unwrapped, debug, error, info, log, warn, wrap }
import system { FakeLog }
import pseudolog/field
import ./helpers { id, line_of, pseudonym, signed_in, value_in }

with Log = FakeLog.new(), Clock = FakeClock { frozen: true }, Logger = pseudolog.new(1h, ["email"])

test "a line has its time, its period, pseudonyms and its ordinary fields" {
  info(wrap(id), "order paid", [
    field.personal("email", wrap("ann@example.com")),
    field.number("cents", 250),
    field.text("note", "two\nlines"),
  ])

  (session, email) = (value_in(Log.lines[0], "session"), value_in(Log.lines[0], "email"))
  expect session.starts_with("p_") and email.starts_with("p_") and session != email
  expect Log.lines == [
    "info: order paid at=\"2027-03-01T09:00:00.000Z\" period=501081"
      + " session=\"{session}\" email=\"{email}\""
      + ` cents=250 note="two\x0alines"`,
  ]
}

test "a field can't pass for one of the logger's own" {
  fields = [field.text("at", "noon"), field.text("session", "web"), field.number("period", 3)]
  expect line_of(:plain, wrap(id), fields)
    .ends_with(` field_at="noon" field_session="web" field_period=3`)
  line = line_of(:json, wrap(id), fields)
  expect [`"at":`, `"period":`, `"session":`].all(name => line.count(name) == 1)
}

test "names are written as they're given, in order, even if they repeat" {
  line = line_of(:plain, wrap(id), [
    field.number("At", 1),
    field.number("attempt", 2),
    field.group("at", [field.number("period", 3)]),
    field.number("attempt", 4),
  ])

  expect line.ends_with(`" At=1 attempt=2 at.period=3 attempt=4`)
}

test "a message and a name keep their white space" {
  with Log = logging.JsonLogger.new() {
    info(signed_in(), " seen  twice ", [field.excerpt(" the  reply ", " ok ")])
  }

  expect Log.lines[0].contains(`"msg":" seen  twice "`)
  expect Log.lines[0].ends_with(`" the  reply ":"ok"}`)
}

test "a long text is written whole" {
  line = line_of(:plain, wrap(id), [field.text("trace", "x".repeat(5000))])
  expect line.count("x") == 5000
}

test "a value has the same pseudonym under any name and nesting" {
  ann = wrap("ann@example.com")
  masked = pseudonym("ann@example.com")
  line = line_of(:plain, wrap(id), [
    field.group("order", [
      field.group("buyer", [field.personal("login", ann)]),
      field.list("copies", [[field.number("pages", 2)], [], [field.personal("to", ann)]]),
      field.group("empty", []),
    ]),
  ])

  expect line.ends_with(
    " order.buyer.login=\"{masked}\" order.copies.0.pages=2 order.copies.2.to=\"{masked}\""
  )
}

test "a value that's nested 1,000 deep is still replaced" {
  masked = pseudonym("ann@example.com")
  var nested = field.personal("email", wrap("ann@example.com"))
  for _ in 0..1000 { nested = field.group("in", [nested]) }
  line = line_of(:plain, wrap(id), [nested])
  expect line.ends_with(" {"in.".repeat(1000)}email=\"{masked}\"")
}

test "the standard JSON logger formats the lines, and filters them by level" {
  session = wrap(id)
  with Log = logging.JsonLogger.new(min_level: :warn) {
    debug(session, "first")
    info(session, "second")
    warn(session, "third")
    error(session, "fourth", [field.number("cents", 250)])
  }

  expect Log.lines.size == 2
  expect Log.lines[0].contains(`"level":"warn","msg":"third"`)
  expect Log.lines[1].contains(`"level":"error","msg":"fourth"`)
  expect Log.lines[1].contains(`"period":501081,"session":"p_`)
  expect Log.lines[1].ends_with(`"cents":250}`)
}

fn log_by_shortcut(level: Level, fields: [Field]) {
  session = wrap(id)
  match level {
    :debug => debug(session, "seen", fields)
    :info => info(session, "seen", fields)
    :warn => warn(session, "seen", fields)
    :error => error(session, "seen", fields)
  }
}

test "each level's function writes the line that log does" {
  level = each(Level.all)
  fields = [
    field.number("cents", 1),
    field.personal("email", wrap("a@b.c")),
    field.text("plan", "team"),
  ]
  log_by_shortcut(level, fields)
  log(level, wrap(id), "seen", fields)
  expect Log.lines.size == 2 and Log.lines[0] == Log.lines[1]
  expect Log.lines[0].starts_with("{level.name}: seen ") and Log.lines[0].ends_with(` plan="team"`)
}

test "each level's function refuses an unwrapped field in any position" {
  var fields = List.filled(5, field.number("cents", 1))
  fields.insert(each(0..=5), field.text("email", "a@b.c"))
  expect log_by_shortcut(each(Level.all), fields) fails Unwrapped { name: "email" }
  expect Log.lines.is_empty()
}
