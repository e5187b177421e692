// An excerpt is written as one line of plain words, which holds no copy.

import clock { FakeClock }
import logging
import pseudolog { Logger, Personal, Unwrapped, wrap }
import system { FakeLog }
import pseudolog/field
import ./helpers {
  as_excerpt, go_back_to_a_forgotten_period, guarding, id, line_of, pseudonym, reply_of, value_in,
}

with Log = FakeLog.new(), Clock = FakeClock { frozen: true }, Logger = pseudolog.new(1h, ["email"])

// Returns a session that guards Ann's email, and then the values.
fn ann_and(values: [Str] = []) -> Personal { guarding(["ann@example.com"] + values) }

test "an excerpt is evened out in a plain or a JSON line, and an ordinary text isn't" {
  given = "550-5.1.1 The account that you tried to\r\n\treach does not exist.\r\n"
  even = "550-5.1.1 The account that you tried to reach does not exist."
  fields = [field.excerpt("reply", given), field.text("raw", given)]
  expect line_of(:plain, ann_and(), fields).ends_with(
    " reply=\"{even}\""
      + ` raw="550-5.1.1 The account that you tried to\x0d\x0a\x09reach does not exist.\x0d\x0a"`
  )

  written = line_of(:json, ann_and(), fields)
  expect value_in(written, "reply") == even and value_in(written, "raw") == given
}

test "a message and a name keep their white space" {
  with Log = logging.JsonLogger.new() {
    pseudolog.info(ann_and(), " seen  twice ", [field.excerpt(" the  reply ", " ok ")])
  }

  expect Log.lines[0].contains(`"msg":" seen  twice "`)
  expect Log.lines[0].ends_with(`" the  reply ":"ok"}`)
}

test "the words around a pseudonym, or around withheld, are evened out" {
  given = "ERROR:  duplicate key\nDETAIL:  Key (email)=(ann@example.com) already exists.\n"
  expect as_excerpt(ann_and(), given)
    == "ERROR: duplicate key DETAIL: Key (email)=({pseudonym("ann@example.com")}) already exists."
  go_back_to_a_forgotten_period()
  expect as_excerpt(ann_and(), given)
    == "ERROR: duplicate key DETAIL: Key (email)=(withheld) already exists."
}

test "a nested excerpt is evened out, and its pseudonyms stay apart" {
  reply = field.excerpt("reply", "to:\n\tANN%40example.com\n\tann@example.com\n")
  email = pseudonym("ann@example.com")
  expect line_of(:plain, ann_and(), [field.list("tries", [[reply]])])
    .ends_with(" tries.0.reply=\"to: {email} {email}\"")
}

test "white space at either end is dropped" {
  expect as_excerpt(ann_and(), "  timed out \n") == "timed out"
  expect as_excerpt(ann_and(), "\n ann@example.com\r\n") == pseudonym("ann@example.com")
}

test "an excerpt that's all white space is a field with the empty text" {
  fields = [field.excerpt("reply", each("\r\n\t\t", ""))]
  expect line_of(:plain, ann_and(), fields).ends_with(` reply=""`)
  expect line_of(:json, ann_and(), fields).ends_with(`,"reply":""}`)
}

test "a blank excerpt under a declared name is still refused" {
  fields = [field.excerpt("email", "\n")]
  expect pseudolog.info(ann_and(), "seen", fields) fails Unwrapped { name: "email" }
  expect Log.lines.is_empty()
}

test "nothing else is white space" {
  text = each("550 no such mailbox", "a++b%20%20c%0A", `\n`, "a\u{a0}\u{a0}b", "a\u{c}b")
  expect as_excerpt(ann_and(), text) == text
}

test "an excerpt that's replaced whole gets the pseudonym of its text as it was given" {
  given = "hello\n\tann\n"
  expect as_excerpt(ann_and(["ann"]), given) == pseudonym(given)
  expect reply_of(ann_and(["ann"]), [field.text("reply", given)]) == pseudonym(given)
  expect pseudonym(given) != pseudonym("hello ann")
}

test "a long excerpt, and a long run, are evened out" {
  expect as_excerpt(ann_and(), "550 no such\r\n\tmailbox ann@example.com;\r\n".repeat(30_000))
    == List.filled(30_000, "550 no such mailbox {pseudonym("ann@example.com")};").join(" ")
  expect as_excerpt(ann_and(), "a{" ".repeat(1_000_000)}b") == "a b"
}

test "a copy that's spaced another way is replaced too" {
  given = each("1 Elm\r\n\tRow", "1  ELM  ROW", "1+Elm\n%52ow")
  expect as_excerpt(ann_and(["1 Elm Row"]), "no {given} for ann@example.com\n")
    == "no {pseudonym("1 Elm Row")} for {pseudonym("ann@example.com")}"
  go_back_to_a_forgotten_period()
  expect as_excerpt(ann_and(["1 Elm Row"]), "no {given}\n") == "no withheld"
}

test "so is one of a wrapped field or of the id, or of a value with a plus sign" {
  fields = [field.excerpt("reply", "for Zoë\nSmith."), field.personal("name", wrap("Zoë Smith"))]
  expect reply_of(wrap(id), fields) == "for {pseudonym("Zoë Smith")}."
  expect as_excerpt(ann_and(["ann+shop@example.com"]), "to ann\nshop@example.com")
    == "to {pseudonym("ann+shop@example.com")}"
  spaced = wrap("6f1c 0a9e")
  expect reply_of(spaced, [field.excerpt("reply", "6f1c\t0a9e")])
    == reply_of(spaced, [field.personal("reply", spaced)])
}

test "if such a copy is short or two of them overlap, the given text is replaced whole" {
  given = each("for A\nLi, ann@example.com\n", "at 1\nElm Row,\nLeeds")
  expect as_excerpt(ann_and(["A Li", "1 Elm Row", "Elm Row, Leeds"]), given) == pseudonym(given)
}

test "a value with white space of its own is found as it was given" {
  value = each("1 Elm Row\r\nLeeds", "Zoë  Smith")
  expect as_excerpt(ann_and([value]), "to\n({value})\n") == "to ({pseudonym(value)})"
  expect as_excerpt(ann_and([value]), value) == pseudonym(value)
}

test "a pseudonym doesn't stand in for the white space at its value's ends" {
  expect as_excerpt(ann_and(["Zoë Smith\n"]), "to Zoë Smith\nnow")
    == "to {pseudonym("Zoë Smith\n")} now"
  value = " bob@example.com\n"
  expect as_excerpt(ann_and([value]), "to\n({value})\n") == "to ( {pseudonym(value)} )"
  expect as_excerpt(ann_and([value]), value) == pseudonym(value)
}

test "a long value that's all white space has no copies" {
  value = "\n\n\n\n\n\n"
  expect as_excerpt(ann_and([value]), "to\n({value})\n") == "to ( )"
    and as_excerpt(ann_and([value]), value) == ""
}

test "what's put in isn't searched again once the excerpt is evened out" {
  email = pseudonym("ann@example.com")
  expect as_excerpt(ann_and(["p_", email]), "to\nann@example.com\n") == "to {email}"
}
