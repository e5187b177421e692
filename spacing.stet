// Evens out an excerpt's white space, so that it reads as one line of plain words.

internal const white_space = ascii_set(" \t\r\n")

// Returns the part of the text from `from` to `to`, with one space for each run of white space. A
// run at either end of the whole text is dropped.
internal fn even_out(text: Str, from: Int, to: Int) -> Text {
  require 0 <= from <= to <= text.size
  require text.is_boundary(from) and text.is_boundary(to)

  claim result.bytes == evened(text.bytes, from, to)

  // No word is lost, changed or run into the next.
  claim words_in(result.bytes) == words_in(text.bytes[from..to])
  claim is_single_spaced(result.bytes)
  claim if from == 0 { result.bytes.first() != ' ' }
  claim if to == text.size { result.bytes.last() != ' ' }

  var even = squeeze(text.bytes[from..to])
  proof first_space_is_no_word(even)
  if from == 0 and even.first() == ' ' { _ = even.remove(0) }
  if to == text.size and even.last() == ' ' { _ = even.pop() }
  even.into_text() else panic("a part begins and ends between characters")
}

fn squeeze(part: [u8]) -> List<u8> {
  claim result == squeezed(part) and is_single_spaced(result) and words_in(result) == words_in(part)

  var even = List<u8>()
  even.reserve(part.size)
  for at, byte in part {
    // A space at the end of what's written shows that this run already has its one.
    invariant (even.last() == ' ') == (at > 0 and is_white(part[at - 1]))

    if not white_space.has(byte) { even.push(byte) } else if even.last() != ' ' { even.push(' ') }
  }

  even
}

internal spec fn is_white(byte: u8) -> Bool { byte == 32 or byte == 9 or byte == 13 or byte == 10 }

internal spec fn is_white_at(text: [u8], at: Int) -> Bool {
  0 <= at < text.size and is_white(text[at])
}

// The first byte of each run of white space becomes a space, and the rest of the run goes.
internal spec fn squeezed(part: [u8]) -> [u8] {
  last = part.last() else return []
  before = part[..part.size - 1]
  if not is_white(last) { return squeezed(before) + [last] }
  if before.last() is some(byte) and is_white(byte) {
    squeezed(before)
  } else {
    squeezed(before) + [' ']
  }
}

internal spec fn evened(text: [u8], from: Int, to: Int) -> [u8] {
  even = squeezed(text.slice(from, to) else [])
  rest = if from == 0 and even.first() == ' ' { even[1..] } else { even }
  if to == text.size and rest.last() == ' ' { rest[..rest.size - 1] } else { rest }
}

// Each word of the text, after one space.
spec fn words_in(text: [u8]) -> [u8] {
  last = text.last() else return []
  before = text[..text.size - 1]
  if is_white(last) { return words_in(before) }
  words_in(before)
    + if before.last() is some(byte) and not is_white(byte) { [last] } else { [' ', last] }
}

// It has no tab, carriage return or line feed, and no two spaces in a row.
internal spec fn is_single_spaced(text: [u8]) -> Bool {
  every at, byte in text {
    byte is not '\t' | '\r' | '\n' and not (byte == ' ' and at > 0 and text[at - 1] == ' ')
  }
}

internal spec fn is_one_line(text: [u8]) -> Bool {
  is_single_spaced(text) and text.first() != ' ' and text.last() != ' '
}

internal spec fn is_word(text: [u8]) -> Bool {
  text.size > 0 and every byte in text { not is_white(byte) }
}

proof fn first_space_is_no_word(text: [u8]) {
  claim if text.first() == ' ' { words_in(text[1..]) == words_in(text) }

  if text.size > 1 { first_space_is_no_word(text[..text.size - 1]) }
}

// Where a byte of a part is, once that's been squeezed.
internal spec fn place_of(part: [u8], at: Int) -> Int {
  claim result >= 0

  if at <= 0 { return 0 }
  place_of(part, at - 1) + if is_white_at(part, at - 1) and is_white_at(part, at) { 0 } else { 1 }
}

internal proof fn squeezing_keeps_places(part: [u8], end: Int) {
  spec even = squeezed(part[..end])

  require 0 <= end <= part.size

  claim even.size == if end == 0 { 0 } else { place_of(part, end - 1) + 1 }
  claim every at in 0..end {
    place_of(part, at) < even.size
      and even[place_of(part, at)] == if is_white(part[at]) { ' ' } else { part[at] }
  }

  claim every place in 0..even.size {
    any at in 0..end { place_of(part, at) == place }
  }

  decreases end

  if end > 0 {
    squeezing_keeps_places(part, end - 1)
    prove part[..end][..end - 1] == part[..end - 1]
  }
}

internal proof fn words_are_even(value: [u8]) {
  spec words = evened(value, 0, value.size)

  claim is_one_line(words)
  claim every first in 0..value.size {
    every last in first + 1..value.size {
      if not is_white(value[first]) and not is_white(value[last]) { words.size > 1 }
    }
  }

  squeezing_keeps_places(value, value.size)
  prove value[..value.size] == value
  prove every first in 0..value.size {
    every last in first + 1..value.size {
      if not is_white(value[first]) { place_of(value, first) < place_of(value, last) }
    }
  } by {
    places_rise(value, first + 1, last)
  }
}

proof fn places_rise(part: [u8], from: Int, to: Int) {
  require from <= to

  claim place_of(part, from) <= place_of(part, to)
  decreases to - from

  if from < to { places_rise(part, from, to - 1) }
}

internal proof fn evening_keeps_ends(text: [u8], from: Int, to: Int) {
  spec even = evened(text, from, to)

  require 0 <= from <= to <= text.size

  claim if 0 < from < to and is_white(text[from]) {
    even.first() == ' ' or (to == text.size and even.is_empty())
  }

  claim if from < to < text.size and is_white(text[to - 1]) {
    even.last() == ' ' or (from == 0 and even.is_empty())
  }

  part = text[from..to]
  squeezing_keeps_places(part, part.size)
  prove part[..part.size] == part and place_of(part, 0) == 0
}
