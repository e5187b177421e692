// A value is found however it's spaced, and the words around it stay apart from its pseudonym.

import clock { FakeClock }
import pseudolog { Logger }
import system { FakeLog }
import ./helpers { as_excerpt, as_text, guarding, pseudonym }

with Log = FakeLog.new(), Clock = FakeClock { frozen: true }, Logger = pseudolog.new(1h, [])

test "white space at a value's end is ignored in the search, but not in its pseudonym" {
  email = "ann@example.com "
  expect as_excerpt(guarding([email]), "550 <ann@example.com> unknown")
    == "550 <{pseudonym(email)}> unknown"
  expect as_excerpt(guarding([email]), "mailbox ann@example.com is full")
    == "mailbox {pseudonym(email)} is full"
  expect as_text(guarding([email]), "to ann@example.com") == pseudonym("to ann@example.com")
  expect pseudonym(email) != pseudonym("ann@example.com")
}

test "a run of white space in a value matches any run, which may be spelled in other ways" {
  address = "2 Oak Lane\r\nLeeds"
  quoted = each("2 Oak Lane\nLeeds", "2 oak lane  Leeds", "2+Oak+Lane%0ALeeds")
  expect as_excerpt(guarding([address]), "bad address: {quoted}")
    == "bad address: {pseudonym(address)}"
  expect as_text(guarding([address]), "2 Oak\nLane Leeds") == pseudonym("2 Oak\nLane Leeds")
  expect as_excerpt(guarding([address]), "2 Oak LaneLeeds") == "2 Oak LaneLeeds"
}

test "a copy inside a respaced one goes with it" {
  expect as_excerpt(guarding(["London", "1 Elm Row, London"]), "no street 1 Elm\nRow, London")
    == "no street {pseudonym("1 Elm Row, London")}"
}

test "white space at a value's ends doesn't count toward its size" {
  guarded = [" ", "Ann   "]
  expect as_excerpt(guarding(guarded), "timed\nout") == "timed out"
  expect as_text(guarding(guarded), "timed out") == "timed out"
  expect as_excerpt(guarding(guarded), "hello Ann") == pseudonym("hello Ann")
  expect as_excerpt(guarding(guarded), "hello ANN") == "hello ANN"
}

test "a short value's copy takes the whole excerpt, even if it's a long one's too" {
  guarded = each(["A Li", "A   Li"], ["A   Li", "A Li"])
  expect as_excerpt(guarding(guarded), "for A   Li") == pseudonym("for A   Li")
}

test "white space that's read as a value's plus sign stays outside its pseudonym" {
  guarded = ["+447700900123", "ann@example.com"]
  (phone, email) = (pseudonym(guarded[0]), pseudonym(guarded[1]))
  expect as_excerpt(guarding(guarded), "invalid number\n447700900123 rejected")
    == "invalid number {phone} rejected"
  expect as_excerpt(guarding(guarded), "failed:\n\tann@example.com\n\t447700900123\n")
    == "failed: {email} {phone}"
  expect as_excerpt(guarding(guarded), "to=+447700900123") == "to={phone}"
}

test "so does that at a copy's other end, or in a copy that has nothing else" {
  expect as_excerpt(guarding(["AB Rh+"]), "group AB Rh\r\nunknown")
    == "group {pseudonym("AB Rh+")} unknown"
  expect as_excerpt(guarding(["++++++"]), "a      b") == "a {pseudonym("++++++")} b"
  expect as_excerpt(guarding(["+447700900123"]), "\t447700900123") == pseudonym("+447700900123")
}

test "a plus sign or an escape beside a copy isn't taken with it" {
  (phone, editor) = ("+447700900123", "Notepad++")
  expect as_excerpt(guarding([phone]), "call+%2B447700900123+now") == "call+{pseudonym(phone)}+now"
  expect as_excerpt(guarding([editor]), "use+Notepad%2B%2B+now") == "use+{pseudonym(editor)}+now"
}
