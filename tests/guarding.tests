// Sessions that guard values, and excerpts, as a program uses them.

import clock { FakeClock }
import logging
import pseudolog { Logger, Personal, Unwrapped, guard, wrap }
import system { FakeLog }
import pseudolog/field
import ./helpers { as_excerpt, as_text, guarding, hour_ms, id, line_of, pseudonym, reply_of }

with Log = FakeLog.new(), Clock = FakeClock { frozen: true }, Logger = pseudolog.new(1h, ["email"])

const bounce = "550 no such mailbox ann@example.com"

fn signed_in() -> Personal { guarding(["ann@example.com", "1 Elm Row"]) }

test "an ordinary text that holds a guarded value is replaced whole, in every period" {
  session = signed_in()
  first = as_text(session, bounce)
  expect first == pseudonym(bounce)
  Clock.ms += hour_ms
  expect as_text(session, bounce) == pseudonym(bounce) and pseudonym(bounce) != first
}

test "guarding writes nothing, adds no field and changes no pseudonym" {
  session = signed_in()
  expect Log.lines.is_empty()
  fields = [field.personal("email", wrap("ann@example.com")), field.text("plan", "team")]
  expect line_of(:plain, session, fields) == line_of(:plain, wrap(id), fields)
}

test "the logger keeps no guarded value for a line with just the id" {
  _ = as_text(signed_in(), bounce)
  expect as_text(wrap(id), bounce) == bounce
}

test "attaching more guards the old and the new, and leaves the earlier session as it was" {
  earlier = signed_in()
  later = guard(earlier, [wrap("Leeds")])
  expect as_text(later, bounce) == pseudonym(bounce)
  expect as_text(later, "in Leeds") == pseudonym("in Leeds")
  expect as_text(earlier, "in Leeds") == "in Leeds"
}

test "a number that holds a guarded value is replaced, and an empty value hides nothing" {
  session = guard(signed_in(), [wrap("31415926"), wrap("")])
  expect reply_of(session, [field.number("reply", 314159265)]) == pseudonym("314159265")
  expect reply_of(session, [field.number("reply", 250)]) == "250"
  expect as_text(session, "express") == "express"
}

test "as a field or a guarded value, a session stands for its id alone" {
  other = guard(wrap("b83e47d1c905"), [wrap("ann@example.com")])
  expect reply_of(wrap(id), [field.personal("reply", other)]) == pseudonym("b83e47d1c905")
  expect reply_of(wrap(id), [field.text("reply", bounce), field.personal("by", other)]) == bounce
  session = guard(wrap(id), [other])
  expect as_text(session, "for b83e47d1c905") == pseudonym("for b83e47d1c905")
  expect as_text(session, bounce) == bounce
}

test "an excerpt keeps its words, and shows each period's pseudonym for a guarded value" {
  session = signed_in()
  first = pseudonym("ann@example.com")
  expect line_of(:plain, session, [field.excerpt("reply", bounce)])
    == "info: seen at=\"2027-03-01T09:00:00.000Z\" period=501081 session=\"{pseudonym(id)}\""
      + " reply=\"550 no such mailbox {first}\""
  Clock.ms += hour_ms
  second = pseudonym("ann@example.com")
  expect second != first and as_excerpt(session, bounce) == "550 no such mailbox {second}"
  expect as_excerpt(wrap(id), bounce) == bounce
}

test "each spelling in an excerpt shows the pseudonym of the value that it copies" {
  (email, address) = (pseudonym("ann@example.com"), pseudonym("1 Elm Row"))
  request = "GET /ship?to=ANN%40Example.com&addr=1+Elm%20Row&sid=6F1C0A9E52D7"
  expect line_of(:plain, signed_in(), [field.excerpt("reply", request)]).ends_with(
    " session=\"{pseudonym(id)}\" reply=\"GET /ship?to={email}&addr={address}&sid={pseudonym(id)}\""
  )
}

test "an excerpt that holds no copy is unchanged" {
  text = each("ann%2540example.com", "ann at example.com", "")
  expect as_excerpt(signed_in(), text) == text
}

test "an excerpt is searched for the wrapped fields that come after it" {
  fields = [
    field.excerpt("reply", "for ZOë SMITH."),
    field.list("to", [[field.personal("name", wrap("Zoë Smith"))]]),
  ]

  expect reply_of(wrap(id), fields) == "for {pseudonym("Zoë Smith")}."
}

test "a short value's copy takes the whole excerpt, unless it's inside a longer copy" {
  earlier = signed_in()
  session = guard(earlier, [wrap("ann")])
  expect as_excerpt(session, "to ann@example.com") == "to {pseudonym("ann@example.com")}"
  expect as_excerpt(session, "hello ann") == pseudonym("hello ann")
  expect as_excerpt(session, "hello ANN") == "hello ANN"
  expect as_excerpt(earlier, "hello ann") == "hello ann"
}

test "copies that overlap take the whole excerpt, and ones that touch don't" {
  session = guard(signed_in(), [wrap("Elm Row, Leeds"), wrap("Ann@example.com"), wrap("ababab")])
  email = pseudonym("ann@example.com")
  expect as_excerpt(session, "at 1 Elm Row, Leeds") == pseudonym("at 1 Elm Row, Leeds")
  expect as_excerpt(session, "x abababab") == pseudonym("x abababab")
  expect as_excerpt(session, "ann@example.comann@example.com") == "{email}{email}"
}

test "copies that overlap inside a longer one go with it" {
  session = guard(signed_in(), [wrap("Elm Row, Leeds"), wrap("Flat 1 Elm Row, Leeds")])
  expect as_excerpt(session, "at flat 1 Elm Row, Leeds")
    == "at {pseudonym("Flat 1 Elm Row, Leeds")}"
}

test "a copy of several values takes the one that it equals" {
  session = guard(signed_in(), [wrap("Elm Row, Leeds"), wrap("Ann@example.com")])
  expect as_excerpt(session, "Ann@example.com ANN@example.com")
    == "{pseudonym("Ann@example.com")} {pseudonym("ann@example.com")}"
}

test "failing that, it takes the id, then a guarded value, then a wrapped field" {
  session = guard(guard(wrap(id), [wrap("6F1c0a9e52d7"), wrap("London")]), [wrap("london")])
  wrapped = ["6f1C0a9e52d7", "LonDon", "Bristol", "bristol"]
  fields = [field.excerpt("reply", "6F1C0A9E52D7 LONDON BRISTOL")]
    + wrapped.map(value => field.personal("value", wrap(value)))
  expect reply_of(session, fields) == "{pseudonym(id)} {pseudonym("London")} {pseudonym("Bristol")}"
}

test "a copy takes the whole of an escape at either end" {
  session = guard(wrap(id), [wrap("1 Elm 100%")])
  expect as_excerpt(session, "<%31 Elm 100%25>") == "<{pseudonym("1 Elm 100%")}>"
}

test "a pseudonym that's put in isn't searched again" {
  email = pseudonym("ann@example.com")
  session = guard(signed_in(), [wrap("p_"), wrap(email)])
  expect as_excerpt(session, bounce) == "550 no such mailbox {email}"
}

test "an excerpt under a declared name is refused, even at a level that's turned off" {
  fields = [field.excerpt("email", each("ann@example.com", "hello"))]
  expect pseudolog.info(signed_in(), "seen", fields) fails Unwrapped { name: "email" }
  with Log = logging.JsonLogger.new(min_level: :info) {
    expect pseudolog.debug(signed_in(), "seen", fields) fails Unwrapped { name: "email" }
  }

  expect Log.lines.is_empty()
}

test "an excerpt is nested like any field, in a plain or a JSON line" {
  fields = [field.group("delivery", [field.excerpt("reply", bounce)])]
  expected = "\"550 no such mailbox {pseudonym("ann@example.com")}\""
  expect line_of(:plain, signed_in(), fields).ends_with(" delivery.reply={expected}")
  with Log = logging.JsonLogger.new() { pseudolog.info(signed_in(), "seen", fields) }
  expect Log.lines[0].ends_with(",\"delivery.reply\":{expected}}")
}

test "in a forgotten period, each copy is withheld" {
  _ = as_excerpt(signed_in(), bounce)
  Clock.ms += hour_ms
  _ = as_excerpt(signed_in(), bounce)
  Clock.ms -= hour_ms
  expect as_excerpt(signed_in(), bounce) == "550 no such mailbox withheld"
  expect as_excerpt(guard(wrap(id), [wrap("ann")]), bounce) == "withheld"
}

test "an excerpt with 30,000 copies is written in full" {
  session = guard(signed_in(), List.filled_by(20, n => wrap("user{n + 1}@example.com")))
  expect as_excerpt(session, "{bounce}; ".repeat(30_000))
    == List.filled(30_000, "550 no such mailbox {pseudonym("ann@example.com")};").join(" ")
}
