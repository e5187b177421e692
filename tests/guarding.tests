// Which values a session guards, and that guarding changes nothing else.

import clock { FakeClock }
import pseudolog { Logger, guard, wrap }
import system { FakeLog }
import pseudolog/field
import ./helpers { as_text, bounce, hour_ms, id, line_of, pseudonym, reply_of, signed_in }

with Log = FakeLog.new(), Clock = FakeClock { frozen: true }, Logger = pseudolog.new(1h, ["email"])

test "an ordinary text that holds a guarded value is replaced whole, in every period" {
  session = signed_in()
  first = as_text(session, bounce)
  expect first == pseudonym(bounce)
  Clock.ms += hour_ms
  expect as_text(session, bounce) == pseudonym(bounce) and pseudonym(bounce) != first
}

test "guarding writes nothing, adds no field and changes no pseudonym" {
  session = signed_in()
  expect Log.lines.is_empty()
  fields = [field.personal("email", wrap("ann@example.com")), field.text("plan", "team")]
  expect line_of(:plain, session, fields) == line_of(:plain, wrap(id), fields)
}

test "the logger keeps no guarded value for a line with just the id" {
  _ = as_text(signed_in(), bounce)
  expect as_text(wrap(id), bounce) == bounce
}

test "attaching more guards the old and the new, and leaves the earlier session as it was" {
  earlier = signed_in()
  later = guard(earlier, [wrap("Leeds")])
  expect as_text(later, bounce) == pseudonym(bounce)
  expect as_text(later, "in Leeds") == pseudonym("in Leeds")
  expect as_text(earlier, "in Leeds") == "in Leeds"
}

test "as a field or a guarded value, a session stands for its id alone" {
  other = guard(wrap("b83e47d1c905"), [wrap("ann@example.com")])
  expect reply_of(wrap(id), [field.personal("reply", other)]) == pseudonym("b83e47d1c905")
  expect reply_of(wrap(id), [field.text("reply", bounce), field.personal("by", other)]) == bounce
  session = guard(wrap(id), [other])
  expect as_text(session, "for b83e47d1c905") == pseudonym("for b83e47d1c905")
  expect as_text(session, bounce) == bounce
}
