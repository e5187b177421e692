// Compares lines with a plain reading of the rules for copies, on generated values and texts.

import clock { FakeClock }
import json { Json }
import logging
import pseudolog { Field, Logger, Personal, wrap }
import random
import system { FakeLog }
import pseudolog/field

with Log = FakeLog.new(), Clock = FakeClock { frozen: true }, Logger = pseudolog.new(1h, [])

data Written { note: Text }
Written is Json

// Returns what a line has for its field `note`.
fn written(session: Personal, fields: [Field]) -> Text {
  with Log = logging.JsonLogger.new() { pseudolog.info(session, "seen", fields) }
  json.decode<Written>(Log.lines.pop() else panic("nothing was logged")).note
}

fn pseudonym(id: Str, value: Str) -> Text {
  written(wrap(id), [field.personal("note", wrap(value))])
}

fn bytes_like(byte: u8) -> List<u8> {
  if byte is ' ' | '+' { return [' ', '+'] }
  if byte.is_letter() { [byte, byte ^ 32] } else { [byte] }
}

fn is_spelling(stretch: [u8], value: [u8]) -> Bool {
  byte = value.first() else return stretch.is_empty()
  bytes_like(byte).any(like => {
    (stretch.first() == like and is_spelling(stretch[1..], value[1..]))
      or (stretch.starts_with_no_case_ascii("%{like.hex(2)}")
        and is_spelling(stretch[3..], value[1..]))
  })
}

fn is_copy(stretch: [u8], value: Str) -> Bool {
  if value.size >= 6 {
    is_spelling(stretch, value.bytes)
  } else {
    value != "" and stretch == value.bytes
  }
}

data Stretch { start: Int, end: Int }

fn copies_in(text: Str, values: [Text]) -> List<Stretch> {
  var copies = List<Stretch>()
  for start in 0..text.size {
    for end in start..=text.size {
      if values.any(value => is_copy(text.bytes[start..end], value)) {
        copies.push(Stretch { start, end })
      }
    }
  }

  copies
}

fn is_inside(inner: Stretch, outer: Stretch) -> Bool {
  inner != outer and outer.start <= inner.start and inner.end <= outer.end
}

// Returns none if the text has to be replaced whole. No value has a `|`, so the one on each side of
// a pseudonym sets it apart.
fn with_pseudonyms(text: Str, values: [Text]) -> Text? {
  copies = copies_in(text, values)
  remaining = copies.filter(inner => not copies.any(outer => is_inside(inner, outer)))
  if remaining.any(a => remaining.any(b => a != b and a.start < b.end and b.start < a.end)) {
    return none
  }

  var expected = copy text
  for found in remaining.reversed() {
    stretch = text[found.start..found.end]
    copied = values.filter(value => is_copy(stretch.bytes, value))
    if copied.any(value => value.size < 6) { return none }
    value = if copied.has(stretch) { stretch } else { copied[0] }
    expected.replace_range(found.start, found.end, "|{pseudonym(values[0], value)}|")
  }

  expected
}

const white_space = ascii_set(" \t\r\n")

fn on_one_line(text: Str) -> Text {
  text.split_in(white_space).filter(word => word != "").join(" ")
}

fn expected_excerpt(text: Str, values: [Text]) -> Text {
  whole = pseudonym(values[0], text)
  var expected = ""
  for at, part in on_one_line(with_pseudonyms(text, values) else return whole).split('|') {
    expected.add(if at % 2 == 1 { part } else { with_pseudonyms(part, values) else return whole })
  }

  expected.replace("|", "")
}

// There are few pieces, and they combine into escapes, so that a text can often be read two ways.
const pieces: List<Text> = ["a", "a", "A", "%", "25", "%25", "%61", "6", "1", "+", " ", "é", "\n"]
const runs: List<Text> = ["\n", "\t", "  ", "\r\n\t"]

fn draw_piece(edit rng: random.Rng) -> Text { pieces[rng.below(pieces.size)] }
fn draw_run(edit rng: random.Rng) -> Text { runs[rng.below(runs.size)] }

// Writes some of a value's characters in another way.
fn respell(value: Str, edit rng: random.Rng) -> Text {
  var spelled = ""
  for character in value.chars {
    plain = "{character}"
    spelled.add(match rng.below(10) {
      0 => plain.upper_ascii().replace(" ", "+")
      1 => plain.lower_ascii().replace("+", " ")
      2 => plain.bytes.map(byte => "%{byte.hex(2)}").join("")
      3 => plain.upper_ascii().bytes.map(byte => "%{byte.hex(2).upper_ascii()}").join("")
      else => plain
    })
  }

  spelled
}

// The values are cut from one text, so that their copies often overlap, nest or coincide.
fn draw_values(edit rng: random.Rng) -> List<Text> {
  source = List.filled_by(10, _ => draw_piece(edit rng))
  List.filled_by(5, _ => {
    value = source[rng.below(4)..].first_items(rng.below(9)).join("")
    if rng.below(4) == 0 { respell(value, edit rng) } else { value }
  })
}

fn draw_text(values: [Text], edit rng: random.Rng) -> Text {
  List
    .filled_by(rng.below(5), _ => {
      value = values[rng.below(values.size)]
      match rng.below(9) {
        0 => value
        1 | 2 => respell(value, edit rng)
        3 => respell(value.last_bytes(rng.below(8)), edit rng)
        4 | 5 => value.replace("+", " ").replace(" ", draw_run(edit rng))
        6 => draw_run(edit rng)
        else => draw_piece(edit rng)
      }
    })
    .join("")
}

test "an ordinary text and an excerpt are written as the rules say" (seed: u64) {
  var rng = random.new(seed)
  for _ in 0..10 {
    values = draw_values(edit rng)
    text = draw_text(values, edit rng)
    id = values[0]
    session = pseudolog.guard(wrap(id), [wrap(values[1]), wrap(values[2])])
    wrapped = values[3..].map(value => field.personal("value", wrap(value)))
    expected = if copies_in(text, values).is_empty() { text } else { pseudonym(id, text) }
    expect written(session, [field.text("note", text)] + wrapped) == expected
    excerpt = written(session, [field.excerpt("note", text)] + wrapped)
    expect excerpt == expected_excerpt(text, values)

    // However the rules apply, it's one line, and a reader finds no value around the pseudonyms.
    expect excerpt == on_one_line(excerpt)
    for at, part in excerpt.split_text("p_") {
      expect copies_in(if at == 0 { part } else { part[16..] }, values).is_empty()
    }
  }
}
