// How long a pseudonym lasts. pseudolog.tests has the tests that look at the logger's secrets.

import clock { FakeClock }
import cores
import logging
import pseudolog { InvalidRotation, Logger, Unwrapped, debug, info, new, wrap }
import system { FakeLog }
import pseudolog/field
import ./helpers { hour_ms, id, line_of, pseudonym, value_in }

with Log = FakeLog.new(), Clock = FakeClock { frozen: true }, Logger = new(1h, ["email"])

test "the rotation length has to be above zero" {
  expect new(0s, []) fails InvalidRotation { rotation: 0s }
  expect new(-1h, []) fails InvalidRotation { .. }
  expect new(1us, []) succeeds
}

test "a pseudonym lasts for its session and its period" {
  first = pseudonym("ann@example.com")
  expect pseudonym("bob@example.com") != first
  expect pseudonym("ann@example.com", "b83e47d1c905") != first
  Clock.ms += hour_ms - 1
  expect pseudonym("ann@example.com") == first
  Clock.ms += 1
  expect pseudonym("ann@example.com") != first
}

test "a session that outlasts a period doesn't link the two" {
  info(wrap(id), "seen")
  Clock.ms += hour_ms
  info(wrap(id), "seen")
  expect value_in(Log.lines[0], "session") != value_in(Log.lines[1], "session")
}

test "two loggers don't share a secret" {
  first = with Logger = new(1h, []) { pseudonym("ann@example.com") }
  second = with Logger = new(1h, []) { pseudonym("ann@example.com") }
  expect first != second
}

test "a line from a forgotten period is written without pseudonyms" {
  _ = pseudonym("ann@example.com")
  Clock.ms += hour_ms
  second = pseudonym("ann@example.com")
  Clock.ms -= 1
  expect pseudonym("ann@example.com") == "withheld"
  expect value_in(line_of(:plain, wrap(id), []), "session") == "withheld"
  Clock.ms += 1
  expect pseudonym("ann@example.com") == second
}

test "a call that's refused, or whose level is off, doesn't use up its period" {
  with Log = logging.JsonLogger.new(min_level: :info) {
    expect info(wrap(id), "seen", [field.text("email", "ann@example.com")]) fails Unwrapped { .. }
    debug(wrap(id), "seen")
  }

  expect Log.lines.is_empty()
  Clock.ms += hour_ms
  info(wrap(id), "seen")
  Clock.ms -= hour_ms
  expect value_in(line_of(:plain, wrap(id), []), "session").starts_with("p_")
}

locked port Lines = Collected { add, all }
type Collected { lines: List<Text> = [] }
fn Collected.add(edit self, take line: Text) { @lines.push(line) }
fn Collected.all(self) -> List<Text> { @lines }

data SharedLog {}

SharedLog is Log {
  forward is_enabled, line
  fn record(self, record: system.LogRecord) { Lines.add("{record.json(Moment.epoch())}") }
}

// Each reading of this clock is 4 ms later than the last, so periods end between the cores' calls.
locked type SteppingClock { ms: Int = 0 }

SteppingClock is Clock {
  forward monotonic, monotonic_micros
  fn now(edit self) -> Moment {
    @ms += 4
    Moment.from_ms(@ms)
  }
}

data Seen { period: Text, email: Text }

test "cores that log at the same time agree on each period's pseudonym"
    with Lines = Collected {},
      Log = SharedLog {},
      Clock = SteppingClock {},
      Logger = new(10ms, ["email"]) {
  simulate(only: [], () => {
    _ = cores.map([1, 2, 3], _ => {
      for _ in 0..3 {
        info(wrap(id), "visit", [field.personal("email", wrap("ann@example.com"))])
      }
    })
  })

  lines = Lines.all()
    .map(line => Seen { period: value_in(line, "period"), email: value_in(line, "email") })
  expect lines.size == 9 and lines.all(line => line.email.starts_with("p_"))
  expect Set.of(lines.map(line => line.period)).size == 4
  expect lines.all(a => lines.all(b => (a.email == b.email) == (a.period == b.period)))
}
