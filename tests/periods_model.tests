// Compares JSON lines with a plain reading of the rules for periods, as the clock jumps both ways.

import clock { FakeClock }
import json { Json }
import pseudolog { Logger, wrap }
import system { FakeLog }
import pseudolog/field
import ./helpers { line_of }

with Log = FakeLog.new()

data Written { period: Int, session: Text, email: Text }
Written is Json

type Customer = ann | bob
type Session = phone | laptop
type Step = log(Session, Customer) | set_clock(Milliseconds)
type Milliseconds = Int where -25 <= it <= 45

data Seen { period: Int, session: Session, customer: Customer, line: Written }

test "pseudonyms match just when the period, the session and the customer do" (steps: List<Step>)
    with Clock = FakeClock { ms: 0, frozen: true }, Logger = pseudolog.new(10ms, ["email"]) {
  var seen = List<Seen>(), used = Set<Int>(), ended = Set<Int>()
  for step in steps {
    match step {
      :set_clock(ms) => Clock.ms = ms
      :log(session, customer) => {
        email = field.personal("email", wrap("{customer.name}@example.com"))
        line = json.decode<Written>(line_of(:json, wrap(session.name), [email]))
        period = (Clock.ms + 100) / 10 - 10
        expect line.period == period
        expect (line.email == "withheld") == ended.has(period)
        expect (line.session == "withheld") == ended.has(period)
        if not ended.has(period) { seen.push(Seen { period, session, customer, line }) }
        used.add(period)
        ended.add_all(used.filter(earlier => earlier < period))
      }
    }
  }

  for a in seen {
    for b in seen {
      is_same_session = a.period == b.period and a.session == b.session
      expect (a.line.session == b.line.session) == is_same_session
      expect (a.line.email == b.line.email) == (is_same_session and a.customer == b.customer)
    }
  }
}
