// Decodes a text once, so that it can be searched quickly for many values. A gap is a plus sign or
// a byte of white space, or the escape of one.

part proofs/searched

import ./spacing { white_space }

// Runs and escapes make the decoded text shorter, so a mark is kept for each block of this size.
const block_size = 32

// A text, made ready to be searched. `decoded` is folded, and has one byte for each escape and for
// each run of gaps. `marks` has where each block of the text begins in it.
internal type Searched {
  internal readonly text: Str,
  internal readonly escapes: List<Size>,
  internal readonly decoded: List<u8>,
  marks: List<Size>,
}
  claim is_decoding(@decoded, @text.bytes, @text.size)
    and are_escapes(@escapes, @text.bytes, @text.size)
    and are_marks(@marks, @text.bytes, @text.size)

internal fn Searched.new(text: Str) -> Searched {
  claim result.text == text

  var decoded = List<u8>(), escapes = List<Size>(), marks = List<Size>()
  decoded.reserve(text.size)
  var next = 0
  for at, plain in text.bytes {
    invariant is_decoding(decoded, text.bytes, at)
      and are_escapes(escapes, text.bytes, at)
      and are_marks(marks, text.bytes, at)

    // Escapes can't overlap, since `%` isn't a digit. So reading from the start finds them all.
    invariant if is_escape(text.bytes, at - 1) {
      next == at + 2
    } else if is_escape(text.bytes, at - 2) {
      next == at + 1
    } else {
      next <= at
    }

    if at % block_size == 0 { marks.push(decoded.size) }
    if at < next { continue }
    var byte = fold(plain)
    if escape_at(text.bytes, at) is some(escaped) {
      byte = fold(escaped)
      escapes.push(at)
      next = at + 3
    }

    if byte != ' ' or decoded.last() != ' ' { decoded.push(byte) }
  }

  Searched { text, escapes, decoded, marks }
}

// Returns the first position, at or after `from`, where the decoded text goes on with the needle.
internal fn Searched.find_decoded(self, needle: [u8], from: Size) -> Size? {
  require from < @text.size and not needle.is_empty()

  claim if result is some(found) { from <= found < @text.size }
  claim every at in from..(result else @text.size) {
    not appears_at(@decoded, needle, index_of(@text.bytes, at))
  }

  index = if from == 0 { 0 } else { @index_at(from) }
  max(from, @position_of(index + try @decoded[index..].find_bytes(needle)))
}

// Returns which decoded byte a byte of the text is part of.
fn Searched.index_at(self, position: Size) -> Int {
  require position < @text.size

  claim result == index_of(@text.bytes, position)

  block = position / block_size
  var count = @marks[block]
  for at in block * block_size..position + 1 {
    if begins_decoded_byte(@text.bytes, at) { count += 1 }
  }

  count - 1
}

// Returns the first byte of the text that's part of a decoded byte.
fn Searched.position_of(self, index: Size) -> Size {
  require index < @decoded.size

  claim result < @text.size and count_before(@text.bytes, result) <= index

  block = @marks.partition_point(mark => mark <= index) - 1
  var count = @marks[block], at = block * block_size
  loop {
    invariant 0 <= at < @text.size and count == count_before(@text.bytes, at) and count <= index
    decreases @text.size - at

    if begins_decoded_byte(@text.bytes, at) { count += 1 }
    if count > index { return at }
    at += 1
  }
}

fn begins_decoded_byte(text: [u8], at: Size) -> Bool {
  require at < text.size

  claim result == is_first_of_its_byte(text, at)

  is_digit = (at >= 1 and escape_at(text, at - 1) is not none)
    or (at >= 2 and escape_at(text, at - 2) is not none)
  not is_digit and not (fold(escape_at(text, at) else text[at]) == ' ' and follows_gap(text, at))
}

internal fn follows_gap(text: [u8], at: Size) -> Bool {
  require at <= text.size

  claim result == is_after_gap(text, at)

  (at >= 1 and fold(text[at - 1]) == ' ')
    or (at >= 3 and escape_at(text, at - 3) is some(byte) and fold(byte) == ' ')
}

// Bytes that are alike fold to the same one.
const folds = List.filled_by(256, n => if n == '+' or white_space.has(u8(n)) {
  u8(' ')
} else {
  u8(n).lower_ascii()
})

internal fn fold(byte: u8) -> u8 {
  claim result == folded(byte)

  folds[Int(byte)]
}

// Returns the byte that's written as `%XX` at a position.
internal fn escape_at(text: [u8], at: Size) -> u8? {
  claim (result is not none) == is_escape(text, at)
  claim if result is some(byte) { byte == escaped_byte(text, at) }

  if at + 3 > text.size or text[at] != '%' { return none }
  u8(16 * (try text[at + 1].to_digit(16)) + (try text[at + 2].to_digit(16)))
}

internal spec fn is_escape(text: [u8], at: Int) -> Bool {
  0 <= at
    and at + 3 <= text.size
    and text[at] == '%'
    and digit_of(text[at + 1]) < 16
    and digit_of(text[at + 2]) < 16
}

internal spec fn escaped_byte(text: [u8], at: Int) -> Int {
  if is_escape(text, at) { 16 * digit_of(text[at + 1]) + digit_of(text[at + 2]) } else { 0 }
}

internal spec fn is_gap(byte: Int) -> Bool { byte is '+' | 32 | 9 | 13 | 10 }
