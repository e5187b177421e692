// Compares JSON lines with a plain reading of the rules for periods, as the clock jumps both ways.

import clock { FakeClock }
import cores
import json { Json }
import logging
import pseudolog { Logger, wrap }
import system { FakeLog }
import pseudolog/field

with Log = FakeLog.new()

data Written { period: Int, session: Text, email: Text }
Written is Json

type Customer = ann | bob
type Session = phone | laptop
type Step = log(Session, Customer) | set_clock(Milliseconds)
type Milliseconds = Int where -25 <= it <= 45

data Seen { period: Int, session: Session, customer: Customer, line: Written }

fn log_visit(session: Session, customer: Customer) {
  email = wrap("{customer.name}@example.com")
  pseudolog.info(wrap(session.name), "visit", [field.personal("email", email)])
}

test "pseudonyms match just when the period, the session and the customer do" (steps: List<Step>)
    with Clock = FakeClock { ms: 0, frozen: true }, Logger = pseudolog.new(10ms, ["email"]) {
  var seen = List<Seen>(), used = Set<Int>(), ended = Set<Int>()
  for step in steps {
    match step {
      :set_clock(ms) => Clock.ms = ms
      :log(session, customer) => {
        with Log = logging.JsonLogger.new() { log_visit(session, customer) }
        line = json.decode<Written>(Log.lines.pop() else panic("nothing was logged"))
        period = (Clock.ms + 100) / 10 - 10
        expect line.period == period
        expect (line.email == "withheld") == ended.has(period)
        expect (line.session == "withheld") == ended.has(period)
        if not ended.has(period) { seen.push(Seen { period, session, customer, line }) }
        used.add(period)
        ended.add_all(used.filter(earlier => earlier < period))
      }
    }
  }

  for a in seen {
    for b in seen {
      is_same_session = a.period == b.period and a.session == b.session
      expect (a.line.session == b.line.session) == is_same_session
      expect (a.line.email == b.line.email) == (is_same_session and a.customer == b.customer)
    }
  }
}

locked port Lines = Collected { add, all }
type Collected { lines: List<Text> = [] }
fn Collected.add(edit self, take line: Text) { @lines.push(line) }
fn Collected.all(self) -> List<Text> { @lines }

data SharedLog {}

SharedLog is Log {
  forward is_enabled, line
  fn record(self, record: system.LogRecord) { Lines.add("{record.json(Moment.epoch())}") }
}

// Each reading of this clock is 4 ms later than the last, so periods end between the cores' calls.
locked type SteppingClock { ms: Int = 0 }

SteppingClock is Clock {
  forward monotonic, monotonic_micros
  fn now(edit self) -> Moment {
    @ms += 4
    Moment.from_ms(@ms)
  }
}

test "cores that log at the same time agree on each period's pseudonym"
    with Lines = Collected {},
      Log = SharedLog {},
      Clock = SteppingClock {},
      Logger = pseudolog.new(10ms, ["email"]) {
  simulate(only: [], () => {
    _ = cores.map([1, 2, 3], _ => {
      for _ in 0..3 { log_visit(:phone, :ann) }
    })
  })

  lines = Lines.all().map(text => json.decode<Written>(text))
  expect lines.size == 9 and lines.all(line => line.email.starts_with("p_"))
  expect Set.of(lines.map(line => line.period)).size == 4
  expect lines.all(a => lines.all(b => (a.email == b.email) == (a.period == b.period)))
}
