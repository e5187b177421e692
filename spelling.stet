// Finds the copies of a value in a text. A copy may be spaced in another way, and that of a long
// value may be spelled in other ways too.
//
// A quick search for the value's needle shows where a copy may begin, and `spelling_end` then reads
// the text from there. blind_spot.stet covers the starts that the needle can't show.

part blind_spot, proofs/spelling, proofs/respacing

import ./searched {
  Searched, byte_at, escape_at, escaped_byte, fold, folded, follows_gap, index_of, is_after_gap,
  is_escape, is_gap, is_in_escape,
}
import ./spacing {
  even_out, evened, is_single_spaced, is_white, is_white_at, place_of, squeezed,
  squeezing_keeps_places, white_space, words_are_even,
}

// A value of fewer bytes keeps its case and isn't escaped, or the state OR would be in every error.
const min_long_size = 6

// A value, made ready to be searched for. `words` is the value evened out, and `inner_start` to
// `inner_end` is the part of that inside any plus signs at its ends. `needle` is quick to look for,
// in the decoded text or for a short value in the text itself, and shows where a copy may be.
internal type Pattern {
  internal readonly exact: Text,
  internal readonly is_long: Bool,
  words: List<u8>,
  inner_start: Int,
  inner_end: Int,
  needle: List<u8>,
  blind_spot: BlindSpot,
}
  claim @words == evened(@exact.bytes, 0, @exact.size) and @is_long == is_long_value(@exact.bytes)
  claim is_inner_part(@words, @inner_start, @inner_end)
  claim if @is_long {
    is_folding(@needle, @words, @words.size)
  } else {
    is_first_word(@needle, @words)
  }
  claim is_blind_spot_of(@blind_spot, @words, @is_long)

internal fn Pattern.new(take exact: Text) -> Pattern {
  claim result.exact == old exact

  is_long = exact.bytes.trim_chars(white_space).size >= min_long_size
  words = even_out(exact, 0, exact.size).into_bytes()
  Pattern {
    is_long,
    inner_start: words.skip(0, "+"),
    inner_end: (words.find_last_where(byte => byte != '+') else -1) + 1,
    needle: if is_long { fold_gaps(words) } else { copy words.cut(' ').0 },
    blind_spot: blind_spot_of(words, is_long),
    words,
    exact,
  }
}

fn fold_gaps(words: [u8]) -> List<u8> {
  claim is_folding(result, words, words.size)

  var needle = List<u8>()
  needle.reserve(words.size)
  for byte in words {
    if fold(byte) != ' ' or needle.last() != ' ' { needle.push(fold(byte)) }
  }

  needle
}

// Returns whether any stretch of the text is a copy of the value.
internal fn Pattern.occurs_in(self, searched: Searched) -> Bool {
  claim result == holds_copy(searched.text.bytes, @exact.bytes)

  proof needle_is_at_copies(self, searched)
  proof a_copy_is_widest(searched.text.bytes, @exact.bytes, searched.text.size)

  // Most values aren't in most texts, and this says so sooner.
  haystack = if @is_long { searched.decoded[..] } else { searched.text.bytes }
  if @blind_spot_in(searched) is :nowhere and not haystack.contains(@needle) { return false }

  @next_by_needle(searched, 0) < searched.text.size
    or @next_in_blind_spot(searched, 0) < searched.text.size
}

// Where each of the two searches found a value's next copy, or the text's size if it found no more.
// They're kept apart so that one isn't run again each time that the other finds a copy.
internal type Scan { by_needle: Size, in_blind_spot: Size }

internal fn Scan.next(self) -> Size { min(@by_needle, @in_blind_spot) }

internal fn Pattern.scan(self, searched: Searched) -> Scan {
  claim result.is_for(searched.text.bytes, @exact.bytes, 0)

  Scan { by_needle: @next_by_needle(searched, 0), in_blind_spot: @next_in_blind_spot(searched, 0) }
}

// Returns where the longest copy that begins at `start` ends, and moves the scan past `start`.
internal fn Pattern.copy_end(self, searched: Searched, start: Size, edit scan: Scan) -> Int? {
  proved require start < searched.text.size
    and scan.is_for(searched.text.bytes, @exact.bytes, start)

  claim scan.is_for(searched.text.bytes, @exact.bytes, start + 1)
  claim is_longest_copy(result, searched.text.bytes, start, @exact.bytes)

  if scan.by_needle <= start { scan.by_needle = @next_by_needle(searched, start + 1) }
  if scan.in_blind_spot <= start {
    scan.in_blind_spot = @next_in_blind_spot(searched, start + 1)
  }

  if @words.is_empty() { none } else { @spelling_end(searched.text.bytes, start) }
}

// Returns where the next copy that the needle shows begins, or the text's size if there's none.
// Trying each start would do, but could take the two sizes multiplied, where a search for the
// needle takes their sum.
fn Pattern.next_by_needle(self, searched: Searched, from: Size) -> Size {
  spec value = @exact.bytes

  claim result == searched.text.size or begins_copy(searched.text.bytes, result, value)
  claim skips_only_blind_spot(searched.text.bytes, value, from, result)

  text = searched.text.bytes
  if @words.is_empty() or @blind_spot_in(searched) is :everywhere { return text.size }
  var at = from
  while at < text.size {
    at = @next_needle(searched, at) else break
    if @stops_at(text, at) { return at }
    at += 1
  }

  text.size
}

fn Pattern.next_needle(self, searched: Searched, from: Size) -> Size? {
  spec text = searched.text.bytes

  proved require from < text.size and not @words.is_empty()

  claim if result is some(found) { from <= found <= text.size }
  claim every start in from..(result else text.size) {
    is_in_blind_spot(text, start, @exact.bytes) or not begins_copy(text, start, @exact.bytes)
  }

  proof needle_is_at_copies(self, searched)
  if @is_long { return searched.find_decoded(@needle, from) }
  from + try searched.text.bytes[from..].find_bytes(@needle)
}

// Returns whether a copy begins at `at` that a search has to stop for.
fn Pattern.stops_at(self, text: [u8], at: Size) -> Bool {
  proved require at <= text.size and not @words.is_empty()

  claim if result {
    begins_copy(text, at, @exact.bytes)
  } else {
    not begins_widest_copy(text, at, @exact.bytes)
  }

  // A value such as `+ 44 7700` has a copy from each byte of a long run, all inside the first one.
  // Following each of them would take the square of the run's size.
  proof runs_extend_back(self, text, at)
  extends_back = @is_long and @words.get(@inner_start) == ' ' and follows_gap(text, at)
  not extends_back and @spelling_end(text, at) is not none
}

// The text up to `at` spells the first `done` bytes of a value's words.
data Reading { at: Int, done: Int }

// Returns where the longest spelling of the value that begins at `start` ends. There may be
// several, since `%25` may be a percent sign's escape or three bytes of the value.
//
// The loop ends because each pass uses up one reading, and only adds a few that are further along
// the text, whose end none can pass. That isn't proved.
fn Pattern.spelling_end(self, text: [u8], start: Size) -> Int? {
  require start <= text.size

  claim every end in 0..=text.size {
    if @spells(text, start, end, 0) { result is some(furthest) and end <= furthest }
  }

  claim if result is some(end) { @spells(text, start, end, 0) }

  var at: Int = start, done = 0, untried = List<Reading>(), furthest: Int? = none
  loop {
    // Every reading that's being followed is a true one.
    invariant @is_true_reading(text, start, at, done)
    invariant every other in untried { @is_true_reading(text, start, other.at, other.done) }

    // So is the furthest that has finished, and none that could end further is lost.
    invariant if furthest is some(found) { @spells(text, start, found, 0) }
    invariant every end in 0..=text.size {
      if @spells(text, start, end, 0) {
        (furthest is some(found) and end <= found)
          or @spells(text, at, end, done)
          or any other in untried { @spells(text, other.at, end, other.done) }
      }
    }

    if done == @words.size {
      furthest = max(furthest else at, at)
    } else if text.size - at >= @words.size - done {
      // Each byte of the words takes at least one of the text, so a reading that has less text left
      // can't finish, and is dropped. Following those made a text that just echoes a value slow.
      (byte, wanted) = (text[at], fold(@words[done]))
      repeats = wanted == ' ' and @takes_more(text, at, done)
      if escape_at(text, at) is some(escaped) and fold(escaped) == wanted and @is_long {
        add_reading(edit untried, Reading { at: at + 3, done: done + 1 })
        if repeats { add_reading(edit untried, Reading { at: at + 3, done }) }
      }

      if fold(byte) == wanted and (@is_long or is_exactly(byte, @words[done])) {
        if repeats { add_reading(edit untried, Reading { at: at + 1, done }) }
        at += 1
        done += 1
        if untried.is_empty() { continue }
        add_reading(edit untried, Reading { at, done })
      }
    }

    next = untried.pop() else return furthest
    at = next.at
    done = next.done
  }
}

// The reading that's furthest behind goes last and is tried next, so that two which meet are only
// followed once. Otherwise `%20 %20 %20 …` would have exponentially many.
fn add_reading(edit untried: List<Reading>, reading: Reading) {
  claim untried.has(reading) and every other in old untried { untried.has(other) }
  claim every other in untried { other == reading or (old untried).has(other) }

  place = untried.partition_point(other => (other.at, other.done) > (reading.at, reading.done))
  if untried.get(place) != reading { untried.insert(place, reading) }
}

fn is_exactly(byte: u8, wanted: u8) -> Bool {
  byte == wanted or (wanted == ' ' and white_space.has(byte))
}

// Returns whether the space or plus sign that's spelled at `at` may take what follows too.
fn Pattern.takes_more(self, text: [u8], at: Size, done: Size) -> Bool {
  proved require done < @words.size and is_gap(@words[done])

  claim result == may_repeat(text, at, @words, done, @is_long)

  // A short value's plus sign only matches itself, but its space matches any run of white space.
  byte = @words[done]
  if not @is_long { return byte == ' ' }

  // A plus sign at an end would swallow those beside the copy, as in `call+%2B447700900123`.
  if not (@inner_start <= done < @inner_end) { return false }

  // A run only needs its last byte to repeat. If the others did too, they'd match the same texts,
  // but in many more ways.
  if done + 1 < @inner_end and fold(@words[done + 1]) == ' ' { return false }

  // A space matches any run, and so does the plus sign that ends a run, as in `C++developer`.
  if byte == ' ' or fold(@words[done - 1]) == ' ' { return true }

  // A lone plus sign may have become a space, and then a longer run of white space. It takes
  // nothing else, since `ann++shop` isn't `ann+shop`.
  at + 1 < text.size and white_space.has(text[at]) and white_space.has(text[at + 1])
}

internal spec fn holds_copy(text: [u8], value: [u8]) -> Bool {
  any start in 0..text.size {
    any end in 0..=text.size { is_copy(text, start, end, value) }
  }
}

// `found` is where the longest copy that begins at `start` ends, or none if no copy begins there.
internal spec fn is_longest_copy(found: Int?, text: [u8], start: Int, value: [u8]) -> Bool {
  (if found is some(longest) { is_copy(text, start, longest, value) } else { true })
    and every end in 0..=text.size {
      if is_copy(text, start, end, value) { found is some(longest) and end <= longest }
    }
}

// The stretch of the text from `start` to `end` is a copy of the value.
internal spec fn is_copy(text: [u8], start: Int, end: Int, value: [u8]) -> Bool {
  claim if result { 0 <= start < end <= text.size }

  words = evened(value, 0, value.size)
  words.size > 0 and spells(text, start, end, words, 0, is_long_value(value))
}

// It has six bytes or more, apart from any white space at its ends.
internal spec fn is_long_value(value: [u8]) -> Bool {
  any first in 0..value.size {
    any last in first + 5..value.size { not is_white(value[first]) and not is_white(value[last]) }
  }
}

// The stretch from `at` to `end` spells all but the first `done` bytes of a value's words. Each is
// written as one byte or one escape, or as several if it may repeat.
spec fn spells(text: [u8], at: Int, end: Int, words: [u8], done: Int, is_long: Bool) -> Bool {
  claim if result { 0 <= at and at + words.size - done <= end <= text.size }
  decreases text.size - at

  if not (0 <= at <= end <= text.size and 0 <= done <= words.size) { return false }
  if done == words.size { return at == end }
  repeats = may_repeat(text, at, words, done, is_long)
  (is_written_plainly(text, at, words[done], is_long)
      and (spells(text, at + 1, end, words, done + 1, is_long)
        or (repeats and spells(text, at + 1, end, words, done, is_long))))
    or (is_long
      and is_written_escaped(text, at, words[done])
      and (spells(text, at + 3, end, words, done + 1, is_long)
        or (repeats and spells(text, at + 3, end, words, done, is_long))))
}

spec fn is_written_plainly(text: [u8], at: Int, byte: u8, is_long: Bool) -> Bool {
  0 <= at < text.size
    and if is_long {
      is_alike(text[at], byte)
    } else {
      text[at] == byte or (byte == ' ' and is_white(text[at]))
    }
}

spec fn is_written_escaped(text: [u8], at: Int, byte: u8) -> Bool {
  is_escape(text, at) and is_alike(escaped_byte(text, at), byte)
}

// A run of spaces and plus signs in a long value matches any that's at least as long, so its last
// byte repeats. But a plus sign by itself only repeats over white space, and one at an end never.
spec fn may_repeat(text: [u8], at: Int, words: [u8], done: Int, is_long: Bool) -> Bool {
  0 <= done < words.size
    and if is_long {
      is_inner_gap(words, done)
        and not is_inner_gap(words, done + 1)
        and (words[done] == ' '
          or (done > 0 and is_gap(words[done - 1]))
          or (0 <= at < text.size - 1 and is_white(text[at]) and is_white(text[at + 1])))
    } else {
      words[done] == ' '
    }
}

spec fn is_inner_gap(words: [u8], at: Int) -> Bool {
  0 <= at < words.size
    and is_gap(words[at])
    and (any before in 0..at + 1 { words[before] != '+' })
    and (any after in at..words.size { words[after] != '+' })
}

// They're equal, or one letter in its two cases, or each is a plus sign or white space.
spec fn is_alike(a: Int, b: Int) -> Bool {
  a == b or ('A' <= min(a, b) <= 'Z' and max(a, b) == min(a, b) + 32) or (is_gap(a) and is_gap(b))
}
