// Where each byte of a text is in the decoded text.

part of searched

internal spec fn is_in_escape(text: [u8], at: Int) -> Bool {
  is_escape(text, at - 1) or is_escape(text, at - 2)
}

internal spec fn is_after_gap(text: [u8], at: Int) -> Bool {
  (0 < at <= text.size and is_gap(text[at - 1]))
    or (is_escape(text, at - 3) and is_gap(escaped_byte(text, at - 3)))
}

internal spec fn byte_at(text: [u8], at: Int) -> Int {
  if is_escape(text, at) { escaped_byte(text, at) } else { Int(text.get(at) else 0) }
}

internal spec fn folded(byte: Int) -> Int {
  if is_gap(byte) { 32 } else if 'A' <= byte <= 'Z' { byte + 32 } else { byte }
}

internal spec fn is_first_of_its_byte(text: [u8], at: Int) -> Bool {
  not is_in_escape(text, at) and not (is_gap(byte_at(text, at)) and is_after_gap(text, at))
}

// How many decoded bytes begin before a position.
internal spec fn count_before(text: [u8], at: Int) -> Int {
  claim min(max(at, 0), 1) <= result <= max(at, 0)

  if at <= 0 {
    0
  } else {
    count_before(text, at - 1) + if is_first_of_its_byte(text, at - 1) { 1 } else { 0 }
  }
}

internal spec fn index_of(text: [u8], at: Int) -> Int { count_before(text, at + 1) - 1 }

internal spec fn is_decoding(decoded: [u8], text: [u8], end: Int) -> Bool {
  decoded.size == count_before(text, end) and every at in 0..end {
    if not is_in_escape(text, at) {
      0 <= index_of(text, at) < decoded.size
        and decoded[index_of(text, at)] == folded(byte_at(text, at))
    }
  }
}

internal spec fn are_escapes(escapes: [Size], text: [u8], end: Int) -> Bool {
  (every place, at in escapes {
    at < end and is_escape(text, at) and every earlier in 0..place { escapes[earlier] < at }
  })
    and every at in 0..end {
      if is_escape(text, at) {
        any listed in escapes { listed == at }
      }
    }
}

spec fn are_marks(marks: [Size], text: [u8], end: Int) -> Bool {
  marks.size == (end + block_size - 1) / block_size
    and every block, mark in marks { mark == count_before(text, block * block_size) }
}
