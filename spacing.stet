// Evens out an excerpt's white space, so that it reads as one line of plain words.

part proofs/spacing

internal const white_space = ascii_set(" \t\r\n")

// Returns the part of the text from `from` to `to`, with one space for each run of white space. A
// run at either end of the whole text is dropped.
internal fn even_out(text: Str, from: Int, to: Int) -> Text {
  require 0 <= from <= to <= text.size
  require text.is_boundary(from) and text.is_boundary(to)

  claim result.bytes == evened(text.bytes, from, to)

  // No word is lost, changed or run into the next.
  claim words_in(result.bytes) == words_in(text.bytes[from..to])
  claim is_single_spaced(result.bytes)
  claim if from == 0 { result.bytes.first() != ' ' }
  claim if to == text.size { result.bytes.last() != ' ' }

  var even = squeeze(text.bytes[from..to])
  proof first_space_is_no_word(even)
  if from == 0 and even.first() == ' ' { _ = even.remove(0) }
  if to == text.size and even.last() == ' ' { _ = even.pop() }
  even.into_text() else panic("a part begins and ends between characters")
}

fn squeeze(part: [u8]) -> List<u8> {
  claim result == squeezed(part) and is_single_spaced(result) and words_in(result) == words_in(part)

  var even = List<u8>()
  even.reserve(part.size)
  for at, byte in part {
    // A space at the end of what's written shows that this run already has its one.
    invariant (even.last() == ' ') == (at > 0 and is_white(part[at - 1]))

    if not white_space.has(byte) { even.push(byte) } else if even.last() != ' ' { even.push(' ') }
  }

  even
}

internal spec fn is_white(byte: u8) -> Bool { byte == 32 or byte == 9 or byte == 13 or byte == 10 }

internal spec fn is_white_at(text: [u8], at: Int) -> Bool {
  0 <= at < text.size and is_white(text[at])
}

// The first byte of each run of white space becomes a space, and the rest of the run goes.
internal spec fn squeezed(part: [u8]) -> [u8] {
  last = part.last() else return []
  before = part[..part.size - 1]
  if not is_white(last) { return squeezed(before) + [last] }
  if before.last() is some(byte) and is_white(byte) {
    squeezed(before)
  } else {
    squeezed(before) + [' ']
  }
}

internal spec fn evened(text: [u8], from: Int, to: Int) -> [u8] {
  even = squeezed(text.slice(from, to) else [])
  rest = if from == 0 and even.first() == ' ' { even[1..] } else { even }
  if to == text.size and rest.last() == ' ' { rest[..rest.size - 1] } else { rest }
}

// Each word of the text, after one space.
spec fn words_in(text: [u8]) -> [u8] {
  last = text.last() else return []
  before = text[..text.size - 1]
  if is_white(last) { return words_in(before) }
  words_in(before)
    + if before.last() is some(byte) and not is_white(byte) { [last] } else { [' ', last] }
}

// It has no tab, carriage return or line feed, and no two spaces in a row.
internal spec fn is_single_spaced(text: [u8]) -> Bool {
  every at, byte in text {
    byte is not '\t' | '\r' | '\n' and not (byte == ' ' and at > 0 and text[at - 1] == ' ')
  }
}

internal spec fn is_one_line(text: [u8]) -> Bool {
  is_single_spaced(text) and text.first() != ' ' and text.last() != ' '
}

internal spec fn is_word(text: [u8]) -> Bool {
  text.size > 0 and every byte in text { not is_white(byte) }
}
