// Why a search of the decoded text finds the same copies as trying each start would.

part of spelling

spec fn starts_spelling(text: [u8], start: Int, value: [u8]) -> Bool {
  any end in 0..=text.size { spells(text, start, end, value, 0) }
}

// Whatever spells the rest of the value from `at` ends a spelling of all of it from `start`.
spec fn leads_to_spelling(text: [u8], start: Int, value: [u8], at: Int, done: Int) -> Bool {
  every end in 0..=text.size {
    if spells(text, at, end, value, done) { spells(text, start, end, value, 0) }
  }
}

spec fn is_in_escape(text: [u8], at: Int) -> Bool {
  is_escape(text, at - 1) or is_escape(text, at - 2)
}

// Where a position of the text is in the decoded text.
spec fn index_of(text: [u8], at: Int) -> Int {
  claim 0 <= result <= max(at, 0)

  if at <= 0 {
    0
  } else {
    index_of(text, at - 1) + if is_in_escape(text, at - 1) { 0 } else { 1 }
  }
}

spec fn after_byte(text: [u8], at: Int) -> Int {
  if is_escape(text, at) { at + 3 } else { at + 1 }
}

// `decoded` has one folded byte for each escape and each other byte before `end`.
spec fn is_decoding(decoded: [u8], text: [u8], end: Int) -> Bool {
  end <= text.size and decoded.size == index_of(text, end) and every at in 0..end {
    if not is_in_escape(text, at) {
      index_of(text, at) < decoded.size
        and decoded[index_of(text, at)]
          == folded(if is_escape(text, at) { escaped_byte(text, at) } else { Int(text[at]) })
    }
  }
}

spec fn folded(byte: Int) -> Int {
  if byte == '+' { 32 } else if 'A' <= byte <= 'Z' { byte + 32 } else { byte }
}

spec fn are_escapes(escapes: [Size], text: [u8], end: Int) -> Bool {
  (every at in escapes { is_escape(text, at) }) and every at in 0..end {
    if is_escape(text, at) {
      any listed in escapes { listed == at }
    }
  }
}

internal spec fn Scan.is_new(self) -> Bool { @start == 0 and @index == 0 and @next_match == -1 }

// The scan is one for this value in this text.
internal spec fn Scan.is_for(self, searched: Searched, value: [u8]) -> Bool {
  @index == index_of(searched.text.bytes, @start) and every index in @index..@next_match {
    not appears_at(searched.decoded, value.map(byte => fold(byte)), index)
  }
}

// Returns the position of the text that a decoded byte came from.
spec fn source_of(text: [u8], index: Int, end: Int) -> Int {
  claim if 0 <= index < index_of(text, end) {
    0 <= result < end and not is_in_escape(text, result) and index_of(text, result) == index
  }

  if end <= 0 {
    0
  } else if index >= index_of(text, end - 1) {
    end - 1
  } else {
    source_of(text, index, end - 1)
  }
}

// Returns where the text has got to after `count` more decoded bytes.
spec fn after_bytes(text: [u8], at: Int, count: Int) -> Int {
  decreases count

  if count <= 0 { at } else { after_bytes(text, after_byte(text, at), count - 1) }
}

proof fn match_is_spelling(pattern: Pattern, searched: Searched, at: Int, done: Int) {
  spec text = searched.text.bytes
  spec value = pattern.exact.bytes

  require 0 <= at <= text.size and 0 <= done <= value.size and not is_in_escape(text, at)
  require index_of(text, at) >= done
  require appears_at(searched.decoded, pattern.folded, index_of(text, at) - done)

  claim spells(text, at, after_bytes(text, at, value.size - done), value, done)

  decreases value.size - done

  if done < value.size {
    match_is_spelling(pattern, searched, after_byte(text, at), done + 1)
  }
}

proof fn decoding_adds_no_copy(pattern: Pattern, searched: Searched) {
  spec text = searched.text.bytes

  require pattern.exact.size >= 6

  claim if searched.decoded.contains(pattern.folded) { holds_copy(text, pattern.exact.bytes) }

  if searched.decoded.find_bytes(pattern.folded) is some(index) {
    start = source_of(text, index, text.size)
    match_is_spelling(pattern, searched, start, 0)
  }
}

proof fn spelling_is_match(pattern: Pattern, searched: Searched, at: Int, end: Int, done: Int) {
  spec text = searched.text.bytes
  spec value = pattern.exact.bytes

  require not pattern.may_hold_escape(searched) and not is_in_escape(text, at)
  require 0 <= done <= value.size and spells(text, at, end, value, done)

  claim index_of(text, at) + value.size - done <= searched.decoded.size
  claim every later in done..value.size {
    searched.decoded[index_of(text, at) + later - done] == pattern.folded[later]
  }

  decreases value.size - done

  if done < value.size {
    spelling_is_match(pattern, searched, after_byte(text, at), end, done + 1)
  }
}

// Decoding only hides a copy that begins at an escape's digit, or has its percent sign as its own.
proof fn decoding_keeps_copies(pattern: Pattern, searched: Searched) {
  spec text = searched.text.bytes

  claim every start in 0..text.size {
    every end in 0..=text.size {
      if spells(text, start, end, pattern.exact.bytes, 0)
          and not is_in_escape(text, start)
          and not pattern.may_hold_escape(searched) {
        appears_at(searched.decoded, pattern.folded, index_of(text, start))
      }
    }
  }

  prove every start in 0..text.size {
    every end in 0..=text.size {
      if spells(text, start, end, pattern.exact.bytes, 0)
          and not is_in_escape(text, start)
          and not pattern.may_hold_escape(searched) {
        appears_at(searched.decoded, pattern.folded, index_of(text, start))
      }
    }
  } by {
    spelling_is_match(pattern, searched, start, end, 0)
  }
}

proof fn spelling_in_part(
  text: [u8],
  from: Int,
  to: Int,
  at: Int,
  end: Int,
  value: [u8],
  done: Int,
) {
  require 0 <= from <= to <= text.size and spells(text[from..to], at, end, value, done)

  claim spells(text, from + at, from + end, value, done)
  decreases value.size - done

  if done < value.size {
    if spells(text[from..to], at + 1, end, value, done + 1) {
      spelling_in_part(text, from, to, at + 1, end, value, done + 1)
    }

    if spells(text[from..to], at + 3, end, value, done + 1) {
      spelling_in_part(text, from, to, at + 3, end, value, done + 1)
    }
  }
}

// Cutting a text makes no new copy.
internal proof fn copy_in_part(text: [u8], from: Int, to: Int, start: Int, end: Int, value: [u8]) {
  require 0 <= from <= to <= text.size and is_copy(text[from..to], start, end, value)

  claim is_copy(text, from + start, from + end, value)

  if value.size >= 6 { spelling_in_part(text, from, to, start, end, value, 0) }
}
