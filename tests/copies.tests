// What counts as a copy of a value, and that an ordinary text or number which holds one is replaced
// whole. excerpts.tests has what's written around a copy in an excerpt.

import clock { FakeClock }
import pseudolog { Logger, wrap }
import system { FakeLog }
import pseudolog/field
import ./helpers {
  Format, as_excerpt, as_text, go_back_to_a_forgotten_period, guarding, id, line_of, pseudonym,
  reply_of, signed_in, value_in,
}

with Log = FakeLog.new(), Clock = FakeClock { frozen: true }, Logger = pseudolog.new(1h, ["email"])

test "an ordinary field that holds a copy of a wrapped value or of the id is replaced" {
  line = line_of(:plain, wrap(id), [
    field.text("login", "ann@example.com"),
    field.text("reason", "no such mailbox: ann@example.com"),
    field.text("url", "/cart?id={id}"),
    field.number("reference", 9_31415926),
    field.text("plan", "team"),
    field.group("user", [
      field.personal("email", wrap("ann@example.com")),
      field.personal("account", wrap("31415926")),
    ]),
  ])

  expect not ["ann@example.com", id, "31415926"].any(value => line.contains(value))
  expect value_in(line, "login") == value_in(line, "user.email")
  expect ["reason", "url", "reference"].all(name => value_in(line, name).starts_with("p_"))
  expect value_in(line, "plan") == "team"
}

// The @ rules out a chance match with the line's fixed text, which NOTES.md sets aside.
test "no line has a wrapped value's bytes" (start: Text, before: Text, after: Text) {
  value = "{start}@x"
  fields = [
    field.text("note", "{before}{value}{after}"),
    field.list("to", [[field.personal("login", wrap(value))]]),
  ]

  for format in Format.all { expect not line_of(format, wrap(id), fields).contains("@x") }
}

// Every text of up to three letters from "aA1", so that values overlap in every way.
fn short_text() -> Text {
  List.filled_by(each(0..=3), _ => each("a", "A", "1")).join("")
}

test "a copy is found however short it is, and wherever it is in the text" {
  (value, text) = (short_text(), short_text())
  written = reply_of(wrap(id), [field.text("reply", text), field.personal("login", wrap(value))])
  has_copy = value != "" and text.replace(value, "") != text
  expect written == if has_copy { pseudonym(text) } else { text }
}

test "a number that holds a copy of a one-byte value is replaced" {
  (value, number) = each(("7", 7), ("7", 170), ("-", -5), ("0", 0))
  fields = [field.personal("login", wrap(value)), field.number("reply", number)]
  expect reply_of(wrap(id), fields) == pseudonym("{number}")
}

test "a number that holds a guarded value is replaced, and an empty value hides nothing" {
  session = signed_in(["31415926", ""])
  expect reply_of(session, [field.number("reply", 314159265)]) == pseudonym("314159265")
  expect reply_of(session, [field.number("reply", 250)]) == "250"
  expect as_text(session, "express") == "express"
}

test "an empty wrapped value gets a pseudonym, and hides nothing else" {
  line = line_of(:plain, wrap(""), [field.personal("email", wrap("")), field.text("plan", "team")])
  expect value_in(line, "email").starts_with("p_")
  expect value_in(line, "plan") == "team"
}

test "an ordinary field that spells a wrapped value another way is replaced" {
  line = line_of(:plain, wrap(id), [
    field.text("query", "zo%c3%ab+smith"),
    field.text("shouted", "ZOË SMITH"),
    field.text("cookie", "sid=6F1C0A9E52D7"),
    field.list("to", [[field.personal("name", wrap("Zoë Smith"))]]),
  ])

  expect value_in(line, "query") == pseudonym("zo%c3%ab+smith")
  expect value_in(line, "shouted") == "ZOË SMITH"
  expect value_in(line, "cookie") == pseudonym("sid=6F1C0A9E52D7")
}

test "each spelling in an excerpt shows the pseudonym of the value that it copies" {
  (email, address) = (pseudonym("ann@example.com"), pseudonym("1 Elm Row"))
  request = "GET /ship?to=ANN%40Example.com&addr=1+Elm%20Row&sid=6F1C0A9E52D7"
  expect line_of(:plain, signed_in(), [field.excerpt("reply", request)]).ends_with(
    " session=\"{pseudonym(id)}\" reply=\"GET /ship?to={email}&addr={address}&sid={pseudonym(id)}\""
  )
}

test "a double escape or another wording isn't a copy" {
  text = each("ann%2540example.com", "ann at example.com", "")
  expect as_excerpt(signed_in(), text) == text
}

test "a copy takes the whole of an escape at either end" {
  session = guarding(["1 Elm 100%"])
  expect as_excerpt(session, "<%31 Elm 100%25>") == "<{pseudonym("1 Elm 100%")}>"
}

test "a plus sign or an escape beside a copy isn't taken with it" {
  (phone, editor) = ("+447700900123", "Notepad++")
  expect as_excerpt(guarding([phone]), "call+%2B447700900123+now") == "call+{pseudonym(phone)}+now"
  expect as_excerpt(guarding([editor]), "use+Notepad%2B%2B+now") == "use+{pseudonym(editor)}+now"
}

test "an excerpt is searched for the wrapped fields that come after it" {
  fields = [
    field.excerpt("reply", "for ZOë SMITH."),
    field.list("to", [[field.personal("name", wrap("Zoë Smith"))]]),
  ]

  expect reply_of(wrap(id), fields) == "for {pseudonym("Zoë Smith")}."
}

test "a run of white space in a value matches any run, which may be spelled in other ways" {
  address = "2 Oak Lane\r\nLeeds"
  quoted = each("2 Oak Lane\nLeeds", "2 oak lane  Leeds", "2+Oak+Lane%0ALeeds")
  expect as_excerpt(guarding([address]), "bad address: {quoted}")
    == "bad address: {pseudonym(address)}"
  expect as_text(guarding([address]), "2 Oak\nLane Leeds") == pseudonym("2 Oak\nLane Leeds")
  expect as_excerpt(guarding([address]), "2 Oak LaneLeeds") == "2 Oak LaneLeeds"
}

test "a plus sign between two spaces matches a run of three or more, and no shorter one" {
  session = guarding(["A + B Ltd"])
  given = each("to A+%2B+B+Ltd.", "to A +\n\tB Ltd.")
  expect as_excerpt(session, given) == "to {pseudonym("A + B Ltd")}."
  expect as_excerpt(session, "to A+B Ltd.") == "to A+B Ltd."
}

test "a respaced copy of a guarded value is replaced, or else withheld" {
  given = each("1 Elm\r\n\tRow", "1  ELM  ROW", "1+Elm\n%52ow")
  expect as_excerpt(signed_in(), "no {given} for ann@example.com\n")
    == "no {pseudonym("1 Elm Row")} for {pseudonym("ann@example.com")}"
  go_back_to_a_forgotten_period()
  expect as_excerpt(signed_in(), "no {given}\n") == "no withheld"
}

test "a respaced copy of a wrapped field, of the id or of a value with a plus sign is replaced" {
  fields = [field.excerpt("reply", "for Zoë\nSmith."), field.personal("name", wrap("Zoë Smith"))]
  expect reply_of(wrap(id), fields) == "for {pseudonym("Zoë Smith")}."
  expect as_excerpt(signed_in(["ann+shop@example.com"]), "to ann\nshop@example.com")
    == "to {pseudonym("ann+shop@example.com")}"
  spaced = wrap("6f1c 0a9e")
  expect reply_of(spaced, [field.excerpt("reply", "6f1c\t0a9e")])
    == reply_of(spaced, [field.personal("reply", spaced)])
}

test "a value with white space of its own is found as it was given" {
  value = each("1 Elm Row\r\nLeeds", "Zoë  Smith")
  session = guarding(["ann@example.com", value])
  expect as_excerpt(session, "to\n({value})\n") == "to ({pseudonym(value)})"
  expect as_excerpt(session, value) == pseudonym(value)
}

test "white space at a value's end is ignored in the search, but not in its pseudonym" {
  email = "ann@example.com "
  expect as_excerpt(guarding([email]), "550 <ann@example.com> unknown")
    == "550 <{pseudonym(email)}> unknown"
  expect as_excerpt(guarding([email]), "mailbox ann@example.com is full")
    == "mailbox {pseudonym(email)} is full"
  expect as_text(guarding([email]), "to ann@example.com") == pseudonym("to ann@example.com")
  expect pseudonym(email) != pseudonym("ann@example.com")
}

test "white space at the id's ends is ignored in the search, and its copy shows the session" {
  line = line_of(each(Format.all), wrap(" {id}\n"), [field.excerpt("reply", "sid=6F1C0A9E52D7;")])
  expect value_in(line, "reply") == "sid={value_in(line, "session")};"
  expect value_in(line, "session") == pseudonym(" {id}\n", " {id}\n")
}

test "a number can hold a copy without its value's white space, but not without its plus sign" {
  session = guarding(["+447700900123", " 31415926\n"])
  expect reply_of(session, [field.number("reply", 314159265)]) == pseudonym("314159265")
  expect reply_of(session, [field.number("reply", 447700900123)]) == "447700900123"
}

test "white space at a value's ends doesn't count toward its size" {
  guarded = [" ", "Ann   "]
  expect as_excerpt(guarding(guarded), "timed\nout") == "timed out"
  expect as_text(guarding(guarded), "timed out") == "timed out"
  expect as_excerpt(guarding(guarded), "hello Ann") == pseudonym("hello Ann")
  expect as_excerpt(guarding(guarded), "hello ANN") == "hello ANN"
}

test "a long value that's all white space has no copies" {
  value = "\n\n\n\n\n\n"
  expect as_excerpt(signed_in([value]), "to\n({value})\n") == "to ( )"
  expect as_excerpt(signed_in([value]), value) == ""
}
