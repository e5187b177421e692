// Compares lines with a plain reading of the rules for copies, on generated values and texts.

import clock { FakeClock }
import pseudolog { Field, Logger, Personal, wrap }
import random
import system { FakeLog }
import pseudolog/field
import ./helpers { as_excerpt, guarding, id, pseudonym, reply_of }

with Log = FakeLog.new(), Clock = FakeClock { frozen: true }, Logger = pseudolog.new(1h, [])

const white_space = ascii_set(" \t\r\n")
const plus_or_white = ascii_set("+ \t\r\n")

fn bytes_like(byte: u8) -> List<u8> {
  if plus_or_white.has(byte) { return ['+', ' ', '\t', '\r', '\n'] }
  if byte.is_letter() { [byte, byte ^ 32] } else { [byte] }
}

// Returns what's left of the stretch after each way of reading a long value's byte at its start.
fn after_byte(stretch: [u8], byte: u8) -> List<[u8]> {
  var rests = List<[u8]>()
  for like in bytes_like(byte) {
    if stretch.first() == like { rests.push(stretch[1..]) }
    if stretch.starts_with_no_case_ascii("%{like.hex(2)}") { rests.push(stretch[3..]) }
  }

  rests
}

// The stretch spells what follows the first `done` bytes of a value that's been trimmed.
fn is_spelling(stretch: [u8], value: [u8], done: Int) -> Bool {
  byte = value.get(done) else return stretch.is_empty()
  is_white = white_space.has(byte)
  next = if is_white { value.skip(done, white_space) } else { done + 1 }
  after_white = stretch[stretch.skip(0, white_space)..]
  is_white_run = after_white.size < stretch.size
  if value.size < 6 {
    return if is_white {
      is_white_run and is_spelling(after_white, value, next)
    } else {
      stretch.first() == byte and is_spelling(stretch[1..], value, next)
    }
  }

  is_inner_plus =
    byte == '+' and value[..done].any(b => b != '+') and value[next..].any(b => b != '+')
  is_run = is_white
    or (is_inner_plus and (plus_or_white.has(value[done - 1]) or plus_or_white.has(value[next])))
  (is_inner_plus and is_white_run and is_spelling(after_white, value, next))
    or after_byte(stretch, byte)
      .any(rest => is_spelling(rest, value, next) or (is_run and is_spelling(rest, value, done)))
}

fn is_copy(stretch: [u8], value: Str) -> Bool {
  not stretch.is_empty() and is_spelling(stretch, value.bytes.trim_chars(white_space), 0)
}

data Stretch { start: Int, end: Int }

fn copies_in(text: Str, values: [Text]) -> List<Stretch> {
  var copies = List<Stretch>()
  for start in 0..text.size {
    for end in start..=text.size {
      if values.any(value => is_copy(text.bytes[start..end], value)) {
        copies.push(Stretch { start, end })
      }
    }
  }

  copies
}

fn is_inside(inner: Stretch, outer: Stretch) -> Bool {
  inner != outer and outer.start <= inner.start and inner.end <= outer.end
}

// Returns none if the text has to be replaced whole.
fn with_pseudonyms(text: Str, values: [Text]) -> Text? {
  copies = copies_in(text, values)
  remaining = copies.filter(inner => not copies.any(outer => is_inside(inner, outer)))
  if remaining.any(a => remaining.any(b => a != b and a.start < b.end and b.start < a.end)) {
    return none
  }

  var expected = copy text
  for found in remaining.reversed() {
    stretch = text[found.start..found.end]
    copied = values.filter(value => is_copy(stretch.bytes, value))
    if copied.any(value => value.trim_chars(white_space).size < 6) { return none }
    value = if copied.has(stretch) { stretch } else { copied[0] }
    before = if white_space.has(stretch[0]) { " " } else { "" }
    after = if white_space.has(stretch[stretch.size - 1]) { " " } else { "" }
    expected.replace_range(found.start, found.end, "{before}{pseudonym(value, values[0])}{after}")
  }

  expected
}

fn on_one_line(text: Str) -> Text {
  text.split_in(white_space).filter(word => word != "").join(" ")
}

fn expected_excerpt(text: Str, values: [Text]) -> Text {
  on_one_line(with_pseudonyms(text, values) else pseudonym(text, values[0]))
}

// There are few pieces, and they combine into escapes, so that a text can often be read two ways.
const pieces: List<Text> = ["a", "a", "A", "%", "25", "%25", "%61", "6", "1", "+", " ", "é", "\n"]
const runs: List<Text> = [" ", "\n", "\t", "  ", "\r\n\t"]

fn draw_piece(edit rng: random.Rng) -> Text { pieces[rng.below(pieces.size)] }
fn draw_run(edit rng: random.Rng) -> Text { runs[rng.below(runs.size)] }

// Writes some of a value's characters in another way.
fn respell(value: Str, edit rng: random.Rng) -> Text {
  var spelled = ""
  for character in value.chars {
    plain = "{character}"
    spelled.add(match rng.below(10) {
      0 => plain.upper_ascii().replace(" ", "+")
      1 => plain.lower_ascii().replace("+", " ")
      2 => plain.bytes.map(byte => "%{byte.hex(2)}").join("")
      3 => plain.upper_ascii().bytes.map(byte => "%{byte.hex(2).upper_ascii()}").join("")
      else => plain
    })
  }

  spelled
}

// Puts a newly drawn run of white space between each of the text's words and the next.
fn respace(text: Str, edit rng: random.Rng) -> Text {
  var spaced = ""
  for at, word in on_one_line(text).split(' ') {
    if at > 0 { spaced.add(draw_run(edit rng)) }
    spaced.add(word)
  }

  spaced
}

// The values are cut from one text, so that their copies often overlap, nest or coincide.
fn draw_values(edit rng: random.Rng) -> List<Text> {
  source = List.filled_by(10, _ => draw_piece(edit rng))
  List.filled_by(5, _ => {
    value = source[rng.below(4)..].first_items(rng.below(9)).join("")
    if rng.below(4) == 0 { respell(value, edit rng) } else { value }
  })
}

fn draw_text(values: [Text], edit rng: random.Rng) -> Text {
  List
    .filled_by(rng.below(5), _ => {
      value = values[rng.below(values.size)]
      match rng.below(11) {
        0 => value
        1 | 2 => respell(value, edit rng)
        3 => respell(value.last_bytes(rng.below(8)), edit rng)
        4 | 5 => value.replace("+", " ").replace(" ", draw_run(edit rng))
        6 => draw_run(edit rng)
        7 | 8 => respell(respace(value, edit rng), edit rng)
        else => draw_piece(edit rng)
      }
    })
    .join("")
}

test "an ordinary text and an excerpt are written as the rules say" (seed: u64) {
  var rng = random.new(seed)
  for _ in 0..10 {
    values = draw_values(edit rng)
    text = draw_text(values, edit rng)
    session = pseudolog.guard(wrap(values[0]), [wrap(values[1]), wrap(values[2])])
    wrapped = values[3..].map(value => field.personal("value", wrap(value)))
    expected = if copies_in(text, values).is_empty() { text } else { pseudonym(text, values[0]) }
    expect reply_of(session, [field.text("reply", text)] + wrapped) == expected
    excerpt = reply_of(session, [field.excerpt("reply", text)] + wrapped)
    expect excerpt == expected_excerpt(text, values)

    // However the rules apply, it's one line, and a reader finds no value around the pseudonyms.
    expect excerpt == on_one_line(excerpt)
    for at, part in excerpt.split_text("p_") {
      expect copies_in(if at == 0 { part } else { part[16..] }, values).is_empty()
    }
  }
}

// This doesn't use the model above, so it doesn't share a mistake in the rules.
test "a value's words are never readable, however it and the text are spaced" (seed: u64) {
  var rng = random.new(seed)
  for _ in 0..10 {
    value = List
      .filled_by(1 + rng.below(8), _ => if rng.below(3) == 0 {
        draw_run(edit rng)
      } else {
        draw_piece(edit rng)
      })
      .join("")
    if value.is_blank() { continue }
    text = "<{respace(value, edit rng)}>"
    (session, wrapped): (Personal, List<Field>) = if rng.below(2) == 0 {
      (guarding([value]), [])
    } else {
      (wrap(id), [field.personal("value", wrap(value))])
    }

    expect reply_of(session, [field.text("reply", text)] + wrapped) == pseudonym(text)
    expect reply_of(session, [field.excerpt("reply", text)] + wrapped)
      == if value.trim().size < 6 { pseudonym(text) } else { "<{pseudonym(value)}>" }
  }
}

// Each value has a plus sign or white space at an end, which its quotation has lost or kept.
test "words and copies that white space kept apart are written one space apart" (seed: u64) {
  var rng = random.new(seed)
  ends = ["", "+", "++", "+ ", " +", " ", "\r\n"]
  values =
    List.filled_by(3, n => "{ends[rng.below(ends.size)]}4477 0{n}{ends[rng.below(ends.size)]}")
  var text = "", expected = List<Text>()
  for _ in 0..rng.below(6) {
    value = values[rng.below(values.size)]
    (given, shown) = match rng.below(3) {
      0 => ("word", "word")
      1 => (value, pseudonym(value))
      else => (value.replace("+", draw_run(edit rng)), pseudonym(value))
    }

    text.add("{given}{draw_run(edit rng)}")
    expected.push(shown)
  }

  expect as_excerpt(guarding(values.map(value => value[..])), text)
    == if with_pseudonyms(text, [id] + values) is none {
      pseudonym(text)
    } else {
      expected.join(" ")
    }
}
