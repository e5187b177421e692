// How an excerpt is written: as one line of plain words, with a pseudonym in place of each copy, or
// else replaced whole. copies.tests has what counts as a copy.

import clock { FakeClock }
import pseudolog { Logger, guard, wrap }
import system { FakeLog }
import pseudolog/field
import ./helpers {
  as_excerpt, as_text, bounce, go_back_to_a_forgotten_period, guarding, hour_ms, id, line_of,
  pseudonym, reply_of, signed_in, value_in,
}

with Log = FakeLog.new(), Clock = FakeClock { frozen: true }, Logger = pseudolog.new(1h, ["email"])

// Replacing each copy in place.

test "an excerpt keeps its words, and shows each period's pseudonym for a guarded value" {
  session = signed_in()
  first = pseudonym("ann@example.com")
  expect line_of(:plain, session, [field.excerpt("reply", bounce)])
    == "info: seen at=\"2027-03-01T09:00:00.000Z\" period=501081 session=\"{pseudonym(id)}\""
      + " reply=\"550 no such mailbox {first}\""
  Clock.ms += hour_ms
  second = pseudonym("ann@example.com")
  expect second != first and as_excerpt(session, bounce) == "550 no such mailbox {second}"
  expect as_excerpt(wrap(id), bounce) == bounce
}

test "an excerpt is nested like any field, in a plain or a JSON line" {
  fields = [field.group("delivery", [field.excerpt("reply", bounce)])]
  expected = "\"550 no such mailbox {pseudonym("ann@example.com")}\""
  expect line_of(:plain, signed_in(), fields).ends_with(" delivery.reply={expected}")
  expect line_of(:json, signed_in(), fields).ends_with(",\"delivery.reply\":{expected}}")
}

test "in a forgotten period, each copy is withheld" {
  go_back_to_a_forgotten_period()
  expect as_excerpt(signed_in(), bounce) == "550 no such mailbox withheld"
  expect as_excerpt(guarding(["ann"]), bounce) == "withheld"
}

test "a pseudonym that's put in isn't searched for copies" {
  email = pseudonym("ann@example.com")
  session = signed_in(["p_", email])
  expect as_excerpt(session, bounce) == "550 no such mailbox {email}"
}

test "a pseudonym isn't searched for copies where the white space around it is evened out" {
  email = pseudonym("ann@example.com")
  expect as_excerpt(signed_in(["p_", email]), "to\nann@example.com\n") == "to {email}"
}

test "a copy of several values takes the one that it equals" {
  session = signed_in(["Elm Row, Leeds", "Ann@example.com"])
  expect as_excerpt(session, "Ann@example.com ANN@example.com")
    == "{pseudonym("Ann@example.com")} {pseudonym("ann@example.com")}"
}

test "a copy that equals no value takes the id, then a guarded value, then a wrapped field" {
  session = guard(guard(wrap(id), [wrap("6F1c0a9e52d7"), wrap("London")]), [wrap("london")])
  wrapped = ["6f1C0a9e52d7", "LonDon", "Bristol", "bristol"]
  fields = [field.excerpt("reply", "6F1C0A9E52D7 LONDON BRISTOL")]
    + wrapped.map(value => field.personal("value", wrap(value)))
  expect reply_of(session, fields) == "{pseudonym(id)} {pseudonym("London")} {pseudonym("Bristol")}"
}

test "of two values that are only spaced differently, a copy takes its equal, or else the first" {
  expect as_excerpt(guarding(["1 Elm\nRow", "1 Elm Row"]), "1 Elm Row; 1\tElm Row")
    == "{pseudonym("1 Elm Row")}; {pseudonym("1 Elm\nRow")}"
}

test "copies that overlap inside a longer one go with it" {
  session = signed_in(["Elm Row, Leeds", "Flat 1 Elm Row, Leeds"])
  expect as_excerpt(session, "at flat 1 Elm Row, Leeds")
    == "at {pseudonym("Flat 1 Elm Row, Leeds")}"
}

test "a copy inside a respaced one goes with it" {
  expect as_excerpt(guarding(["London", "1 Elm Row, London"]), "no street 1 Elm\nRow, London")
    == "no street {pseudonym("1 Elm Row, London")}"
}

test "an excerpt with 30,000 copies is written in full" {
  session = guard(signed_in(), List.filled_by(20, n => wrap("user{n + 1}@example.com")))
  expect as_excerpt(session, "{bounce}; ".repeat(30_000))
    == List.filled(30_000, "550 no such mailbox {pseudonym("ann@example.com")};").join(" ")
}

// Replacing the whole excerpt.

test "a short value's copy takes the whole excerpt, unless it's inside a longer copy" {
  earlier = signed_in()
  session = guard(earlier, [wrap("ann")])
  expect as_excerpt(session, "to ann@example.com") == "to {pseudonym("ann@example.com")}"
  expect as_excerpt(session, "hello ann") == pseudonym("hello ann")
  expect as_excerpt(session, "hello ANN") == "hello ANN"
  expect as_excerpt(earlier, "hello ann") == "hello ann"
}

test "a short value's copy takes the whole excerpt, even if it's a long one's too" {
  guarded = each(["A Li", "A   Li"], ["A   Li", "A Li"])
  expect as_excerpt(guarding(guarded), "for A   Li") == pseudonym("for A   Li")
}

test "copies that overlap take the whole excerpt, and ones that touch don't" {
  session = signed_in(["Elm Row, Leeds", "Ann@example.com", "ababab"])
  email = pseudonym("ann@example.com")
  expect as_excerpt(session, "at 1 Elm Row, Leeds") == pseudonym("at 1 Elm Row, Leeds")
  expect as_excerpt(session, "x abababab") == pseudonym("x abababab")
  expect as_excerpt(session, "ann@example.comann@example.com") == "{email}{email}"
}

test "two copies overlap if their plus signs need the same byte of white space" {
  session = guarding(["AB Rh+", "+447700900123"])
  expect as_excerpt(session, "AB Rh\r\n447700900123")
    == "{pseudonym("AB Rh+")} {pseudonym("+447700900123")}"
  expect as_excerpt(session, "AB Rh 447700900123") == pseudonym("AB Rh 447700900123")
}

test "a respaced copy that's short, or that overlaps another, takes the whole excerpt" {
  given = each("for A\nLi, ann@example.com\n", "at 1\nElm Row,\nLeeds")
  expect as_excerpt(signed_in(["A Li", "Elm Row, Leeds"]), given) == pseudonym(given)
}

test "an excerpt that's replaced whole gets the pseudonym of its text as it was given" {
  given = "hello\n\tann\n"
  expect as_excerpt(signed_in(["ann"]), given) == pseudonym(given)
  expect as_text(signed_in(["ann"]), given) == pseudonym(given)
  expect pseudonym(given) != pseudonym("hello ann")
}

// Evening out white space.

test "an excerpt is evened out in a plain or a JSON line, and an ordinary text isn't" {
  given = "550-5.1.1 The account that you tried to\r\n\treach does not exist.\r\n"
  even = "550-5.1.1 The account that you tried to reach does not exist."
  fields = [field.excerpt("reply", given), field.text("raw", given)]
  expect line_of(:plain, signed_in(), fields).ends_with(
    " reply=\"{even}\""
      + ` raw="550-5.1.1 The account that you tried to\x0d\x0a\x09reach does not exist.\x0d\x0a"`
  )

  written = line_of(:json, signed_in(), fields)
  expect value_in(written, "reply") == even and value_in(written, "raw") == given
}

test "the words around a pseudonym, or around withheld, are evened out" {
  given = "ERROR:  duplicate key\nDETAIL:  Key (email)=(ann@example.com) already exists.\n"
  expect as_excerpt(signed_in(), given)
    == "ERROR: duplicate key DETAIL: Key (email)=({pseudonym("ann@example.com")}) already exists."
  go_back_to_a_forgotten_period()
  expect as_excerpt(signed_in(), given)
    == "ERROR: duplicate key DETAIL: Key (email)=(withheld) already exists."
}

test "a nested excerpt is evened out, and its pseudonyms stay apart" {
  reply = field.excerpt("reply", "to:\n\tANN%40example.com\n\tann@example.com\n")
  email = pseudonym("ann@example.com")
  expect line_of(:plain, signed_in(), [field.list("tries", [[reply]])])
    .ends_with(" tries.0.reply=\"to: {email} {email}\"")
}

test "white space at either end of an excerpt is dropped" {
  expect as_excerpt(signed_in(), "  timed out \n") == "timed out"
  expect as_excerpt(signed_in(), "\n ann@example.com\r\n") == pseudonym("ann@example.com")
}

test "an excerpt that's all white space is a field with the empty text" {
  fields = [field.excerpt("reply", each("\r\n\t\t", ""))]
  expect line_of(:plain, signed_in(), fields).ends_with(` reply=""`)
  expect line_of(:json, signed_in(), fields).ends_with(`,"reply":""}`)
}

test "a plus sign, an escape, a no-break space and a form feed aren't evened out" {
  text = each("550 no such mailbox", "a++b%20%20c%0A", `\n`, "a\u{a0}\u{a0}b", "a\u{c}b")
  expect as_excerpt(signed_in(), text) == text
}

test "a long excerpt, and a long run, are evened out" {
  expect as_excerpt(signed_in(), "550 no such\r\n\tmailbox ann@example.com;\r\n".repeat(30_000))
    == List.filled(30_000, "550 no such mailbox {pseudonym("ann@example.com")};").join(" ")
  expect as_excerpt(signed_in(), "a{" ".repeat(1_000_000)}b") == "a b"
}

test "a pseudonym doesn't stand in for the white space at its value's ends" {
  expect as_excerpt(signed_in(["Zoë Smith\n"]), "to Zoë Smith\nnow")
    == "to {pseudonym("Zoë Smith\n")} now"
  value = " bob@example.com\n"
  expect as_excerpt(signed_in([value]), "to\n({value})\n") == "to ( {pseudonym(value)} )"
  expect as_excerpt(signed_in([value]), value) == pseudonym(value)
}

test "white space that's read as a value's plus sign stays outside its pseudonym" {
  guarded = ["+447700900123", "ann@example.com"]
  (phone, email) = (pseudonym(guarded[0]), pseudonym(guarded[1]))
  expect as_excerpt(guarding(guarded), "invalid number\n447700900123 rejected")
    == "invalid number {phone} rejected"
  expect as_excerpt(guarding(guarded), "failed:\n\tann@example.com\n\t447700900123\n")
    == "failed: {email} {phone}"
  expect as_excerpt(guarding(guarded), "to=+447700900123") == "to={phone}"
}

test "white space stays outside a pseudonym at its copy's end, or if the copy has nothing else" {
  expect as_excerpt(guarding(["AB Rh+"]), "group AB Rh\r\nunknown")
    == "group {pseudonym("AB Rh+")} unknown"
  expect as_excerpt(guarding(["++++++"]), "a      b") == "a {pseudonym("++++++")} b"
  expect as_excerpt(guarding(["+447700900123"]), "\t447700900123") == pseudonym("+447700900123")
}
