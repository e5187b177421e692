// Sessions that guard values, as a program uses them.

import clock { FakeClock }
import pseudolog { Field, Logger, Personal, guard, wrap }
import system { FakeLog }
import pseudolog/field

with Log = FakeLog.new(), Clock = FakeClock { frozen: true }, Logger = pseudolog.new(1h, ["email"])

const id = "6f1c0a9e52d7"
const hour_ms = 3_600_000
const bounce = "550 no such mailbox ann@example.com"

fn signed_in() -> Personal {
  guard(wrap(id), [wrap("ann@example.com"), wrap("1 Elm Row")])
}

fn line_of(session: Personal, fields: [Field]) -> Text {
  pseudolog.info(session, "seen", fields)
  Log.lines.pop() else panic("nothing was logged")
}

// Returns what a line has for its first field, which is called `reply`.
fn reply_of(session: Personal, fields: [Field]) -> Text {
  line = line_of(session, fields)
  after = line.cut_text(" reply=").1 else panic("the line has no reply")
  after.strip_prefix(`"`)?.cut('"').0 else after
}

fn pseudonym(value: Str) -> Text { reply_of(wrap(id), [field.personal("reply", wrap(value))]) }

fn as_text(session: Personal, text: Str) -> Text { reply_of(session, [field.text("reply", text)]) }

test "an ordinary text that holds a guarded value is replaced whole, in every period" {
  session = signed_in()
  first = as_text(session, bounce)
  expect first == pseudonym(bounce)
  Clock.ms += hour_ms
  expect as_text(session, bounce) == pseudonym(bounce) and pseudonym(bounce) != first
}

test "guarding writes nothing, adds no field and changes no pseudonym" {
  session = signed_in()
  expect Log.lines.is_empty()
  fields = [field.personal("email", wrap("ann@example.com")), field.text("plan", "team")]
  expect line_of(session, fields) == line_of(wrap(id), fields)
}

test "the logger keeps no guarded value for a line with just the id" {
  _ = as_text(signed_in(), bounce)
  expect as_text(wrap(id), bounce) == bounce
}

test "attaching more guards the old and the new, and leaves the earlier session as it was" {
  earlier = signed_in()
  later = guard(earlier, [wrap("Leeds")])
  expect as_text(later, bounce) == pseudonym(bounce)
  expect as_text(later, "in Leeds") == pseudonym("in Leeds")
  expect as_text(earlier, "in Leeds") == "in Leeds"
}

test "a number that holds a guarded value is replaced, and an empty value hides nothing" {
  session = guard(signed_in(), [wrap("31415926"), wrap("")])
  expect reply_of(session, [field.number("reply", 314159265)]) == pseudonym("314159265")
  expect reply_of(session, [field.number("reply", 250)]) == "250"
  expect as_text(session, "express") == "express"
}

test "as a field or a guarded value, a session stands for its id alone" {
  other = guard(wrap("b83e47d1c905"), [wrap("ann@example.com")])
  expect reply_of(wrap(id), [field.personal("reply", other)]) == pseudonym("b83e47d1c905")
  expect reply_of(wrap(id), [field.text("reply", bounce), field.personal("by", other)]) == bounce
  session = guard(wrap(id), [other])
  expect as_text(session, "for b83e47d1c905") == pseudonym("for b83e47d1c905")
  expect as_text(session, bounce) == bounce
}
