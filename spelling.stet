// Finds the copies of a value in a text. The copy of a long value may be spelled in other ways.

part proofs/spelling

// A value of fewer bytes is only found by its exact bytes, or the state OR would be in every error.
const min_long_size = 6

// A value, made ready to be searched for.
internal type Pattern { internal readonly exact: Text, folded: List<u8>, has_percent: Bool }
  claim @folded == @exact.bytes.map(byte => fold(byte)) and @has_percent == @exact.bytes.has('%')

internal fn Pattern.new(take exact: Text) -> Pattern {
  claim result.exact == old exact

  Pattern { folded: exact.bytes.map(byte => fold(byte)), has_percent: exact.has('%'), exact }
}

internal fn Pattern.is_short(self) -> Bool { @exact.size < min_long_size }

// A text, made ready to be searched. `decoded` is folded, and has one byte for each escape.
internal type Searched { internal readonly text: Str, decoded: List<u8>, escapes: List<Size> }
  claim is_decoding(@decoded, @text.bytes, @text.size)
    and are_escapes(@escapes, @text.bytes, @text.size)

internal fn Searched.new(text: Str) -> Searched {
  claim result.text == text

  var decoded = List<u8>(), escapes = List<Size>(), at = 0
  decoded.reserve(text.size)
  while at < text.size {
    invariant 0 <= at <= text.size and not is_in_escape(text.bytes, at)

    // Escapes can't overlap, since `%` isn't a digit. So reading from the start finds them all.
    invariant is_decoding(decoded, text.bytes, at) and are_escapes(escapes, text.bytes, at)

    if escape_at(text.bytes, at) is some(byte) {
      decoded.push(fold(byte))
      escapes.push(at)
      at += 3
    } else {
      decoded.push(fold(text[at]))
      at += 1
    }
  }

  Searched { text, decoded, escapes }
}

// Returns whether any stretch of the text is a copy of the value. Trying each start would do, but
// could take the two sizes multiplied, where a search of the decoded text takes their sum.
internal fn Pattern.occurs_in(self, searched: Searched) -> Bool {
  claim result == holds_copy(searched.text.bytes, @exact.bytes)

  (text, value) = (searched.text.bytes, @exact.bytes)
  if @is_short() {
    prove if not value.is_empty() and text.find_bytes(value) is some(at) {
      is_copy(text, at, at + value.size, value)
    }

    return not value.is_empty() and text.contains(value)
  }

  proof decoding_adds_no_copy(self, searched)
  if searched.decoded.contains(@folded) { return true }
  proof decoding_keeps_copies(self, searched)

  if @may_hold_escape(searched) {
    for start in 0..text.size {
      invariant every earlier in 0..start { not starts_spelling(text, earlier, value) }

      if is_spelled_at(text, start, value) { return true }
    }
  }

  // Decoding also hides a copy that begins at one of an escape's digits.
  searched.escapes.any(
    at => is_spelled_at(text, at + 1, value) or is_spelled_at(text, at + 2, value)
  )
}

// How far a search for one value has got. `start` is in the text, and `index` is the same place in
// the decoded text, where the value doesn't appear again before `next_match`.
internal type Scan { internal readonly start: Size, index: Size, next_match: Int }

internal fn Scan.new() -> Scan {
  claim result.is_new()

  Scan { start: 0, index: 0, next_match: -1 }
}

// Returns where the longest copy that begins at the scan's start ends, and moves on by one byte.
internal fn Pattern.copy_end(self, searched: Searched, edit scan: Scan) -> Int? {
  proved require scan.start < searched.text.size and scan.is_for(searched, @exact.bytes)

  claim scan.start == old scan.start + 1 and scan.is_for(searched, @exact.bytes)
  claim is_longest_copy(result, searched.text.bytes, old scan.start, @exact.bytes)

  proof decoding_keeps_copies(self, searched)
  (text, value) = (searched.text.bytes, @exact.bytes)
  (start, index) = (scan.start, scan.index)
  is_digit = is_escape_digit(text, start)
  scan.start += 1
  if not is_digit { scan.index += 1 }

  if @is_short() {
    return if not value.is_empty() and text[start..].starts_with(value) {
      start + value.size
    } else {
      none
    }
  }

  if not is_digit and not @may_hold_escape(searched) {
    if scan.next_match < index {
      rest = searched.decoded[index..]
      scan.next_match = index + (rest.find_bytes(@folded) else rest.size)
    }

    if scan.next_match > index { return none }
  }

  spelling_end(text, start, value)
}

// One of the text's escapes might be part of the value, which decoding would hide.
fn Pattern.may_hold_escape(self, searched: Searched) -> Bool {
  @has_percent and not searched.escapes.is_empty()
}

fn is_escape_digit(text: [u8], at: Size) -> Bool {
  claim result == is_in_escape(text, at)

  (at >= 1 and escape_at(text, at - 1) is not none)
    or (at >= 2 and escape_at(text, at - 2) is not none)
}

fn is_spelled_at(text: [u8], start: Size, value: [u8]) -> Bool {
  claim result == starts_spelling(text, start, value)

  spelling_end(text, start, value) is not none
}

// Returns where the longest spelling of the value that begins at `start` ends. There may be
// several, since `%25` may be a percent sign's escape or three bytes of the value.
fn spelling_end(text: [u8], start: Size, value: [u8]) -> Int? {
  require start <= text.size

  claim every end in 0..=text.size {
    if spells(text, start, end, value, 0) { result is some(furthest) and end <= furthest }
  }

  claim if result is some(end) { spells(text, start, end, value, 0) }

  // Where both readings fit, the escape is kept in `untried` until the other has been followed.
  var at: Int = start, done = 0, untried = List<(Int, Int)>(), furthest: Int? = none
  loop {
    invariant 0 <= at <= text.size and 0 <= done <= value.size

    // Every reading that's being followed is a true one, and none that could end further is lost.
    invariant leads_to_spelling(text, start, value, at, done)
    invariant every other in untried {
      0 <= other.0 <= text.size
        and 0 <= other.1 <= value.size
        and leads_to_spelling(text, start, value, other.0, other.1)
    }

    invariant every end in 0..=text.size {
      if spells(text, start, end, value, 0) {
        (furthest is some(found) and end <= found)
          or spells(text, at, end, value, done)
          or any other in untried { spells(text, other.0, end, value, other.1) }
      }
    }

    if done == value.size {
      furthest = max(furthest else at, at)
    } else if at < text.size {
      wanted = fold(value[done])
      if escape_at(text, at) is some(byte) and fold(byte) == wanted {
        untried.push((at + 3, done + 1))
      }

      if fold(text[at]) == wanted {
        at += 1
        done += 1
        continue
      }
    }

    next = untried.pop() else return furthest
    at = next.0
    done = next.1
  }
}

// Bytes that are alike fold to the same one.
fn fold(byte: u8) -> u8 {
  if byte == '+' { ' ' } else { byte.lower_ascii() }
}

// Returns the byte that's written as `%XX` at a position.
fn escape_at(text: [u8], at: Size) -> u8? {
  claim (result is not none) == is_escape(text, at)
  claim if result is some(byte) { byte == escaped_byte(text, at) }

  if at + 3 > text.size or text[at] != '%' { return none }
  u8(16 * (try text[at + 1].to_digit(16)) + (try text[at + 2].to_digit(16)))
}

internal spec fn holds_copy(text: [u8], value: [u8]) -> Bool {
  any start in 0..text.size {
    any end in 0..=text.size { is_copy(text, start, end, value) }
  }
}

// `found` is where the longest copy that begins at `start` ends, or none if no copy begins there.
internal spec fn is_longest_copy(found: Int?, text: [u8], start: Int, value: [u8]) -> Bool {
  (if found is some(longest) { is_copy(text, start, longest, value) } else { true })
    and every end in 0..=text.size {
      if is_copy(text, start, end, value) { found is some(longest) and end <= longest }
    }
}

// The stretch of the text from `start` to `end` is a copy of the value.
internal spec fn is_copy(text: [u8], start: Int, end: Int, value: [u8]) -> Bool {
  claim if result { 0 <= start < end <= text.size and end - start >= value.size }

  if value.size >= 6 {
    spells(text, start, end, value, 0)
  } else {
    value.size > 0 and end == start + value.size and appears_at(text, value, start)
  }
}

// The stretch from `at` to `end` spells all but the first `done` bytes of the value. Each is
// written as a byte that's like it, or as the escape of one.
spec fn spells(text: [u8], at: Int, end: Int, value: [u8], done: Int) -> Bool {
  claim if result { 0 <= at and at + value.size - done <= end <= text.size }
  decreases value.size - done

  if not (0 <= at <= end <= text.size and 0 <= done <= value.size) { return false }
  if done == value.size { return at == end }
  (at < end and is_alike(text[at], value[done]) and spells(text, at + 1, end, value, done + 1))
    or (is_escape(text, at)
      and is_alike(escaped_byte(text, at), value[done])
      and spells(text, at + 3, end, value, done + 1))
}

spec fn is_escape(text: [u8], at: Int) -> Bool {
  0 <= at
    and at + 3 <= text.size
    and text[at] == '%'
    and digit_of(text[at + 1]) < 16
    and digit_of(text[at + 2]) < 16
}

spec fn escaped_byte(text: [u8], at: Int) -> Int {
  if is_escape(text, at) { 16 * digit_of(text[at + 1]) + digit_of(text[at + 2]) } else { 0 }
}

// They're equal, or one letter in its two cases, or a plus sign and a space.
spec fn is_alike(a: Int, b: Int) -> Bool {
  a == b
    or ('A' <= min(a, b) <= 'Z' and max(a, b) == min(a, b) + 32)
    or (min(a, b) == ' ' and max(a, b) == '+')
}
