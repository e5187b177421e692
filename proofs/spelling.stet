// Why the search finds the same copies as trying each start would.

part of spelling

spec fn Pattern.spells(self, text: [u8], at: Int, end: Int, done: Int) -> Bool {
  spells(text, at, end, @words, done, @is_long)
}

// Whatever spells the rest of the words from `at` ends a spelling of all of them from `start`.
spec fn Pattern.is_true_reading(self, text: [u8], start: Int, at: Int, done: Int) -> Bool {
  0 <= at <= text.size and 0 <= done <= @words.size and every end in 0..=text.size {
    if @spells(text, at, end, done) { @spells(text, start, end, 0) }
  }
}

spec fn begins_copy(text: [u8], start: Int, value: [u8]) -> Bool {
  any end in 0..=text.size { is_copy(text, start, end, value) }
}

// It's a copy, and no other with the same end begins earlier.
spec fn is_widest_copy(text: [u8], start: Int, end: Int, value: [u8]) -> Bool {
  is_copy(text, start, end, value)
    and every earlier in 0..start { not is_copy(text, earlier, end, value) }
}

spec fn begins_widest_copy(text: [u8], start: Int, value: [u8]) -> Bool {
  any end in 0..=text.size { is_widest_copy(text, start, end, value) }
}

spec fn is_blind_spot_of(spot: BlindSpot, words: [u8], is_long: Bool) -> Bool {
  (spot is :everywhere) == (is_long and words.has('%'))
    and (spot is :at_digits)
      == (is_long and not words.has('%') and words.size > 0 and digit_of(words[0]) < 16)
}

// A copy that begins here may take some of an escape's bytes as they're written.
spec fn is_in_blind_spot(text: [u8], start: Int, value: [u8]) -> Bool {
  is_long_value(value)
    and (is_in_escape(text, start)
      or (evened(value, 0, value.size).has('%') and any at in 0..text.size { is_escape(text, at) }))
}

spec fn skips_only_blind_spot(text: [u8], value: [u8], from: Int, to: Int) -> Bool {
  every start in from..to {
    if begins_widest_copy(text, start, value) { is_in_blind_spot(text, start, value) }
  }
}

spec fn skips_none_in_blind_spot(text: [u8], value: [u8], from: Int, to: Int) -> Bool {
  every start in from..to {
    if begins_widest_copy(text, start, value) { not is_in_blind_spot(text, start, value) }
  }
}

spec fn skips_no_digit(text: [u8], value: [u8], from: Int, to: Int) -> Bool {
  every start in from..to {
    if is_long_value(value) and is_in_escape(text, start) { not begins_copy(text, start, value) }
  }
}

// The scan is one for this value in this text, and has skipped nothing since `from`.
internal spec fn Scan.is_for(self, text: [u8], value: [u8], from: Int) -> Bool {
  skips_only_blind_spot(text, value, from, @by_needle)
    and skips_none_in_blind_spot(text, value, from, @in_blind_spot)
}

spec fn is_inner_part(words: [u8], start: Int, end: Int) -> Bool {
  0 <= start <= words.size
    and 0 <= end <= words.size
    and (start == words.size or words[start] != '+')
    and (end == 0 or words[end - 1] != '+')
    and every at, byte in words { byte == '+' or start <= at < end }
}

spec fn is_first_word(needle: [u8], words: [u8]) -> Bool {
  appears_at(words, needle, 0) and every byte in needle { byte != ' ' }
}

// Where a byte of the words is in a long value's needle.
spec fn needle_index(words: [u8], at: Int) -> Int {
  claim result >= 0

  if at <= 0 { return 0 }
  is_same_run = at < words.size and is_gap(words[at - 1]) and is_gap(words[at])
  needle_index(words, at - 1) + if is_same_run { 0 } else { 1 }
}

spec fn is_folding(needle: [u8], words: [u8], end: Int) -> Bool {
  end <= words.size
    and needle.size == (if end <= 0 { 0 } else { needle_index(words, end - 1) + 1 })
    and every at in 0..end {
      needle_index(words, at) < needle.size and needle[needle_index(words, at)] == folded(words[at])
    }
}

spec fn after_byte(text: [u8], at: Int) -> Int {
  if is_escape(text, at) { at + 3 } else { at + 1 }
}

spec fn is_gap_at(text: [u8], at: Int) -> Bool { 0 <= at < text.size and is_gap(byte_at(text, at)) }

// If a text has a copy that begins before `limit`, it has one that's as wide as can be.
proof fn a_copy_is_widest(text: [u8], value: [u8], limit: Int) {
  claim if every start in 0..limit { not begins_widest_copy(text, start, value) } {
    every start in 0..limit { not begins_copy(text, start, value) }
  }

  if limit > 0 { a_copy_is_widest(text, value, limit - 1) }
}

proof fn short_spelling_is_match(pattern: Pattern, text: [u8], at: Int, end: Int, done: Int) {
  require not pattern.is_long
    and 0 <= done <= pattern.needle.size
    and pattern.spells(text, at, end, done)

  claim every later in done..pattern.needle.size {
    text[at + later - done] == pattern.needle[later]
  }

  decreases pattern.needle.size - done

  if done < pattern.needle.size {
    short_spelling_is_match(pattern, text, at + 1, end, done + 1)
  }
}

proof fn spelling_is_match(pattern: Pattern, searched: Searched, at: Int, end: Int, done: Int) {
  spec text = searched.text.bytes
  spec (words, needle) = (pattern.words, pattern.needle)
  spec offset = index_of(text, at) - needle_index(words, done)

  require pattern.is_long and (not pattern.words.has('%') or searched.escapes.is_empty())
  require not is_in_escape(text, at)
    and 0 <= done < words.size
    and pattern.spells(text, at, end, done)

  claim offset + needle.size <= searched.decoded.size
  claim every later in needle_index(words, done)..needle.size {
    searched.decoded[offset + later] == needle[later]
  }

  decreases text.size - at

  next = after_byte(text, at)
  prove folded(byte_at(text, at)) == folded(words[done])
  prove index_of(text, next - 1) == index_of(text, at)
  if pattern.spells(text, next, end, done + 1) {
    if done + 1 < words.size { spelling_is_match(pattern, searched, next, end, done + 1) }
  } else {
    spelling_is_match(pattern, searched, next, end, done)
  }
}

// The needle is wherever a copy begins, apart from in the blind spot.
spec fn Pattern.is_at_copy(self, searched: Searched, start: Int) -> Bool {
  text = searched.text.bytes
  if not @is_long { return appears_at(text, @needle, start) }
  is_in_blind_spot(text, start, @exact.bytes)
    or appears_at(searched.decoded, @needle, index_of(text, start))
}

proof fn needle_is_at_copies(pattern: Pattern, searched: Searched) {
  spec text = searched.text.bytes

  claim every start in 0..text.size {
    every end in 0..=text.size {
      if is_copy(text, start, end, pattern.exact.bytes) { pattern.is_at_copy(searched, start) }
    }
  } by {
    if not pattern.is_long {
      short_spelling_is_match(pattern, text, start, end, 0)
    } else if not is_in_blind_spot(text, start, pattern.exact.bytes) {
      spelling_is_match(pattern, searched, start, end, 0)
    }
  }
}

// One more gap fits before the spelling of a run that goes on to an inner byte.
proof fn run_takes_gap(text: [u8], at: Int, end: Int, words: [u8], done: Int, inner: Int) {
  require is_gap_at(text, at) and spells(text, after_byte(text, at), end, words, done, true)
  require 0 <= done <= inner and is_inner_gap(words, inner)
  require every each in done..inner { is_gap(words[each]) }
  require may_repeat(text, at, words, done, true) or done < inner or is_inner_gap(words, done + 1)

  claim spells(text, at, end, words, done, true)
  decreases words.size - done

  if not may_repeat(text, at, words, done, true) {
    next = after_byte(text, at)
    run_takes_gap(text, next, end, words, done + 1, max(inner, done + 1))
  }
}

proof fn runs_extend_back(pattern: Pattern, text: [u8], at: Int) {
  claim every end in 0..=text.size {
    if pattern.is_long
        and pattern.words.get(pattern.inner_start) == ' '
        and is_after_gap(text, at) {
      not is_widest_copy(text, at, end, pattern.exact.bytes)
    }
  } by {
    if is_copy(text, at, end, pattern.exact.bytes) {
      before = if is_gap(text[at - 1]) { at - 1 } else { at - 3 }
      run_takes_gap(text, before, end, pattern.words, 0, pattern.inner_start)
    }
  }
}

proof fn spelling_in_part(
  text: [u8],
  from: Int,
  to: Int,
  at: Int,
  end: Int,
  words: [u8],
  done: Int,
  is_long: Bool,
) {
  spec part = text[from..to]

  require 0 <= from <= to <= text.size and spells(text[from..to], at, end, words, done, is_long)

  claim spells(text, from + at, from + end, words, done, is_long)

  decreases to - from - at

  if spells(part, at + 1, end, words, done + 1, is_long) {
    spelling_in_part(text, from, to, at + 1, end, words, done + 1, is_long)
  }

  if spells(part, at + 3, end, words, done + 1, is_long) {
    spelling_in_part(text, from, to, at + 3, end, words, done + 1, is_long)
  }

  if spells(part, at + 1, end, words, done, is_long) {
    spelling_in_part(text, from, to, at + 1, end, words, done, is_long)
  }

  if spells(part, at + 3, end, words, done, is_long) {
    spelling_in_part(text, from, to, at + 3, end, words, done, is_long)
  }
}

// Cutting a text makes no new copy.
internal proof fn copy_in_part(text: [u8], from: Int, to: Int, start: Int, end: Int, value: [u8]) {
  require 0 <= from <= to <= text.size and is_copy(text[from..to], start, end, value)

  claim is_copy(text, from + start, from + end, value)

  spelling_in_part(
    text,
    from,
    to,
    start,
    end,
    evened(value, 0, value.size),
    0,
    is_long_value(value),
  )
}
