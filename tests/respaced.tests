// A value is found however it's spaced, and the words around it stay apart from its pseudonym.

import clock { FakeClock }
import json { Json }
import logging
import pseudolog { Field, Logger, guard, wrap }
import system { FakeLog }
import pseudolog/field

with Log = FakeLog.new(), Clock = FakeClock { frozen: true }, Logger = pseudolog.new(1h, [])

data Written { reply: Text }
Written is Json

fn written(reply: Field, guarded: [Str]) -> Text {
  session = guard(wrap("6f1c0a9e52d7"), guarded.map(value => wrap(value)))
  with Log = logging.JsonLogger.new() { pseudolog.info(session, "seen", [reply]) }
  json.decode<Written>(Log.lines.pop() else panic("nothing was logged")).reply
}

fn pseudonym(value: Str) -> Text { written(field.personal("reply", wrap(value)), []) }
fn as_text(text: Str, guarded: [Str]) -> Text { written(field.text("reply", text), guarded) }
fn as_excerpt(text: Str, guarded: [Str]) -> Text { written(field.excerpt("reply", text), guarded) }

test "white space at a value's end is ignored in the search, but not in its pseudonym" {
  email = "ann@example.com "
  expect as_excerpt("550 <ann@example.com> unknown", [email]) == "550 <{pseudonym(email)}> unknown"
  expect as_excerpt("mailbox ann@example.com is full", [email])
    == "mailbox {pseudonym(email)} is full"
  expect as_text("to ann@example.com", [email]) == pseudonym("to ann@example.com")
  expect pseudonym(email) != pseudonym("ann@example.com")
}

test "a run of white space in a value matches any run, which may be spelled in other ways" {
  address = "2 Oak Lane\r\nLeeds"
  quoted = each("2 Oak Lane\nLeeds", "2 oak lane  Leeds", "2+Oak+Lane%0ALeeds")
  expect as_excerpt("bad address: {quoted}", [address]) == "bad address: {pseudonym(address)}"
  expect as_text("2 Oak\nLane Leeds", [address]) == pseudonym("2 Oak\nLane Leeds")
  expect as_excerpt("2 Oak LaneLeeds", [address]) == "2 Oak LaneLeeds"
}

test "a copy inside a respaced one goes with it" {
  expect as_excerpt("no street 1 Elm\nRow, London", ["London", "1 Elm Row, London"])
    == "no street {pseudonym("1 Elm Row, London")}"
}

test "white space at a value's ends doesn't count toward its size" {
  guarded = [" ", "Ann   "]
  expect as_excerpt("timed\nout", guarded) == "timed out"
  expect as_text("timed out", guarded) == "timed out"
  expect as_excerpt("hello Ann", guarded) == pseudonym("hello Ann")
  expect as_excerpt("hello ANN", guarded) == "hello ANN"
}

test "a short value's copy takes the whole excerpt, even if it's a long one's too" {
  guarded = each(["A Li", "A   Li"], ["A   Li", "A Li"])
  expect as_excerpt("for A   Li", guarded) == pseudonym("for A   Li")
}

test "white space that's read as a value's plus sign stays outside its pseudonym" {
  guarded = ["+447700900123", "ann@example.com"]
  (phone, email) = (pseudonym(guarded[0]), pseudonym(guarded[1]))
  expect as_excerpt("invalid number\n447700900123 rejected", guarded)
    == "invalid number {phone} rejected"
  expect as_excerpt("failed:\n\tann@example.com\n\t447700900123\n", guarded)
    == "failed: {email} {phone}"
  expect as_excerpt("to=+447700900123", guarded) == "to={phone}"
}

test "so does that at a copy's other end, or in a copy that has nothing else" {
  expect as_excerpt("group AB Rh\r\nunknown", ["AB Rh+"]) == "group {pseudonym("AB Rh+")} unknown"
  expect as_excerpt("a      b", ["++++++"]) == "a {pseudonym("++++++")} b"
  expect as_excerpt("\t447700900123", ["+447700900123"]) == pseudonym("+447700900123")
}

test "a plus sign or an escape beside a copy isn't taken with it" {
  (phone, editor) = ("+447700900123", "Notepad++")
  expect as_excerpt("call+%2B447700900123+now", [phone]) == "call+{pseudonym(phone)}+now"
  expect as_excerpt("use+Notepad%2B%2B+now", [editor]) == "use+{pseudonym(editor)}+now"
}
