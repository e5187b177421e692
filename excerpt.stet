// Decides what's written for an excerpt. That's done in two steps, since a search can be slow and
// mustn't hold a secret:
//
// 1. `cut_at_copies` finds the copies that aren't inside a longer one, and evens out the white
//    space in the parts around them. Or it finds that the excerpt has to be replaced whole.
// 2. `Cut.with_masks` joins those parts, with a mask in place of each copy.
//
// `is_excerpt` is the rule that the two steps follow.

part proofs/excerpt

import ./keyring { Secret }
import ./mask { are_masks, is_any_mask, is_mask, mask_for }
import ./personal { Personal, holds_any_copy }
import ./searched { Searched }
import ./spacing {
  even_out, evened, is_one_line, is_single_spaced, is_white_at, is_word, white_space,
}
import ./spelling {
  Scan, copy_in_part, evening_makes_no_copy, is_copy, is_long_value, white_byte_is_no_copy,
}

// Each copy is of one of the `values`, and has a part before it and a part after it.
internal type Cut { values: List<Personal>, copies: List<Stretch>, parts: List<Text> }

// The text from `start` to `end` is a copy of the value that has `value_index` in a list of values.
internal data Stretch { start: Int, end: Int, value_index: Int }

// Returns none if the excerpt has to be replaced whole.
internal fn cut_at_copies(text: Str, sought: [Personal]) -> Cut? {
  claim (result is none) == must_go_whole(text.bytes, sought)
  claim if result is some(cut) { is_cut(cut, text, sought) }

  searched = Searched.new(text)
  values = sought.filter(value => value.occurs_in(searched))
  prove identical(values, found_in(text.bytes, sought))
  proof only_found_values_count(text.bytes, sought)
  copies = try remaining_copies(searched, values)
  proof parts_are_inside(copies, text.bytes, values)
  parts = List.filled_by(
    copies.size + 1,
    at => even_out(text, part_start(text, copies, at), part_end(text, copies, at)),
  )

  Cut { values, copies, parts }
}

internal fn Cut.with_masks(self, session: Personal, secret: Secret?) -> Text {
  proved require @can_be_joined()

  claim @is_joined_as(result, session, secret)

  join_parts(@parts, @copies, @values.map(value => mask_for(value, session, secret)))
}

// Returns the copies that aren't inside a longer one, in order. It's none if two overlap, since one
// would have to be cut, or if one is short, since the letters around it would give it away.
fn remaining_copies(searched: Searched, values: [Personal]) -> List<Stretch>? {
  spec text = searched.text.bytes

  claim (result is none) == must_go_whole(text, values)
  claim if result is some(copies) { are_remaining(copies, text, values) }

  var copies = List<Stretch>(), covered = 0
  var scans = values.map(value => value.scan(searched)), soonest = 0
  for start in 0..searched.text.size {
    invariant are_replaceable(copies, text, values) and cover(copies, text, start, values)
    invariant if copies.last() is some(last) {
      covered == last.end and last.start < start
    } else {
      covered == 0
    }

    // No scan has skipped a copy, apart from one that's inside an earlier one.
    invariant are_scans(scans, text, start, values) and end_by(covered, text, start, values)
    invariant every scan in scans { soonest <= scan.next() }

    // Asking each value at each start would be too slow for a text that names thousands.
    if start < soonest {
      proof nothing_is_due(scans, text, start, covered, values)
      continue
    }

    longest = longest_copy(searched, start, covered, values, edit scans)
    soonest = searched.text.size
    for at, scan in scans {
      invariant every done in 0..at { soonest <= scans[done].next() }

      soonest = min(soonest, scan.next())
    }

    found = longest else continue

    // A copy that held this one would begin no later, so it would have been found by now.
    prove remains(text, start, found.end, values)
    if start < covered or values[found.value_index].is_short() { return none }
    copies.push(found)
    covered = found.end
  }

  proof nothing_goes_whole(copies, text, values)
  copies
}

// Returns the longest copy that begins at `start`, if it ends after `covered`. Of the values that
// have that copy, it takes a short one, or else one that equals it, or else the first.
fn longest_copy(
  searched: Searched,
  start: Size,
  covered: Int,
  values: [Personal],
  edit scans: [Scan],
) -> Stretch? {
  spec text = searched.text.bytes

  proved require start < text.size and are_scans(scans, text, start, values)
  proved require end_by(covered, text, start, values)

  claim are_scans(scans, text, start + 1, values)
  claim if result is some(found) {
    found.start == start and found.end > covered and is_chosen(found, text, values)
  }

  claim every end in 0..=text.size {
    if is_any_copy(text, start, end, values) { end <= (result?.end else covered) }
  }

  var best: Stretch? = none
  for index in 0..scans.size {
    invariant every at in 0..index {
      every end in 0..=text.size {
        if is_copy(text, start, end, values[at].contents()) { end <= (best?.end else covered) }
      }
    }

    invariant if best is some(found) {
      found.start == start and found.end > covered and is_chosen(found, text, values[..index])
    }

    // Few values are due at any one start, so the others aren't even looked up.
    if scans[index].next() > start {
      proof value_is_not_due(scans[index], text, start, covered, values, index)
      continue
    }

    value = values[index]
    end = value.copy_end(searched, start, edit scans[index]) else continue
    is_better = match best {
      none => end > covered
      some(earlier) if end != earlier.end => end > earlier.end
      some(earlier) => not values[earlier.value_index].is_short()
        and (value.is_short() or value.equals(searched.text.bytes[start..end]))
    }

    if is_better { best = Stretch { start, end, value_index: index } }
  }

  best
}

// The copies cut a text into parts, and part `at` comes before copy `at`. A copy begins or ends
// with white space where that spells a plus sign. The part beside it takes one byte of that, which
// is enough to keep the words apart.
fn part_start(text: [u8], copies: [Stretch], at: Int) -> Int {
  before = copies.get(at - 1) else return 0
  if white_space.has(text[before.end - 1]) { before.end - 1 } else { before.end }
}

fn part_end(text: [u8], copies: [Stretch], at: Int) -> Int {
  after = copies.get(at) else return text.size
  if white_space.has(text[after.start]) { after.start + 1 } else { after.start }
}

// Returns the parts, with a copy's mask between each and the next.
fn join_parts(parts: [Text], copies: [Stretch], masks: [Text]) -> Text {
  proved require parts.size == copies.size + 1
    and every found in copies { 0 <= found.value_index < masks.size }

  claim result.bytes == joined(parts, copies, masks)
  claim if (every mask in masks { is_word(mask.bytes) })
      and (every part in parts { is_single_spaced(part.bytes) })
      and parts[0].bytes.first() != ' '
      and parts[copies.size].bytes.last() != ' ' {
    is_one_line(result.bytes)
  }

  var written = copy parts[0]
  for at, found in copies {
    invariant if (every mask in masks { is_word(mask.bytes) })
        and (every part in parts { is_single_spaced(part.bytes) })
        and parts[0].bytes.first() != ' ' {
      is_single_spaced(written.bytes)
        and written.bytes.first() != ' '
        and (written.bytes.last() == ' ') == (parts[at].bytes.last() == ' ')
    }

    written.add(masks[found.value_index])
    written.add(parts[at + 1])
  }

  written
}

// An excerpt has a mask in place of each copy, unless the rules have it replaced whole.
internal spec fn is_excerpt(
  written: Str,
  given: Str,
  sought: [Personal],
  session: Personal,
  secret: Secret?,
) -> Bool {
  if must_go_whole(given.bytes, sought) {
    is_mask(written, given.bytes, session, secret)
  } else {
    is_in_place(written, given, sought, session, secret)
  }
}

// Each copy has its mask, and the parts around those are evened out.
spec fn is_in_place(
  written: Str,
  given: Str,
  sought: [Personal],
  session: Personal,
  secret: Secret?,
) -> Bool {
  found = found_in(given.bytes, sought)
  any copies: List<Stretch>, parts: List<Text>, masks: List<Text> {
    are_remaining(copies, given.bytes, found)
      and are_masks(masks, found, session, secret)
      and parts.size == copies.size + 1
      and written.bytes == joined(parts, copies, masks)
      and every at, part in parts { part.bytes == even_part(given.bytes, copies, at) }
  }
}

// `written` is made of masks and evened parts of the given text, and what's between two masks holds
// no copy.
internal spec fn is_scrubbed(written: Str, given: Str, sought: [Personal]) -> Bool {
  any copies: List<Stretch>, parts: List<Text>, masks: List<Text> {
    are_apart(copies, given.size)
      and masks.all(text => is_any_mask(text))
      and every found in copies { 0 <= found.value_index < masks.size }
      and parts.size == copies.size + 1
      and written.bytes == joined(parts, copies, masks)
      and every at, part in parts {
        part.bytes == even_part(given.bytes, copies, at) and not holds_any_copy(part.bytes, sought)
      }
  }
}

internal spec fn is_cut(cut: Cut, given: Str, sought: [Personal]) -> Bool {
  identical(cut.values, found_in(given.bytes, sought))
    and are_remaining(cut.copies, given.bytes, cut.values)
    and cut.can_be_joined()
    and every at, part in cut.parts { part.bytes == even_part(given.bytes, cut.copies, at) }
}

internal spec fn Cut.is_joined_as(self, written: Str, session: Personal, secret: Secret?) -> Bool {
  is_one_line(written.bytes) and any masks: List<Text> {
    are_masks(masks, @values, session, secret) and written.bytes == joined(@parts, @copies, masks)
  }
}

spec fn found_in(text: [u8], sought: [Personal]) -> [Personal] {
  sought.filter(value => value.is_found_in(text))
}

// A copy that isn't inside a longer one is of a value under six bytes, or overlaps another such.
internal spec fn must_go_whole(text: [u8], values: [Personal]) -> Bool {
  any start in 0..text.size {
    any end in 0..=text.size {
      remains(text, start, end, values)
        and (is_short_copy(text, start, end, values) or is_overlapped(text, start, end, values))
    }
  }
}

spec fn is_short_copy(text: [u8], start: Int, end: Int, values: [Personal]) -> Bool {
  any value in values {
    not is_long_value(value.contents()) and is_copy(text, start, end, value.contents())
  }
}

spec fn is_overlapped(text: [u8], start: Int, end: Int, values: [Personal]) -> Bool {
  any other_start in start + 1..end {
    any other_end in 0..=text.size { remains(text, other_start, other_end, values) }
  }
}

internal spec fn are_remaining(copies: [Stretch], text: [u8], values: [Personal]) -> Bool {
  are_replaceable(copies, text, values) and cover(copies, text, text.size, values)
}

spec fn are_replaceable(copies: [Stretch], text: [u8], values: [Personal]) -> Bool {
  are_apart(copies, text.size) and every found in copies {
    remains(text, found.start, found.end, values)
      and is_taken(found, text, values)
      and not is_short_copy(text, found.start, found.end, values)
  }
}

spec fn are_apart(copies: [Stretch], size: Int) -> Bool {
  every at, found in copies {
    0 <= found.start < found.end <= size
      and every earlier in 0..at { copies[earlier].end <= found.start }
  }
}

// Every copy that begins before `limit` is inside one of these.
spec fn cover(copies: [Stretch], text: [u8], limit: Int, values: [Personal]) -> Bool {
  every start in 0..limit {
    every end in 0..=text.size {
      if is_any_copy(text, start, end, values) {
        any found in copies { found.start <= start and end <= found.end }
      }
    }
  }
}

// What's between two copies, or between one and an end of the text, once it's evened out. White
// space at a copy's end counts as outside it.
internal spec fn even_part(text: [u8], copies: [Stretch], at: Int) -> [u8] {
  evened(text, part_from(text, copies, at), part_to(text, copies, at))
}

internal spec fn part_from(text: [u8], copies: [Stretch], at: Int) -> Int {
  end = copies.get(at - 1)?.end else 0
  if is_white_at(text, end - 1) { end - 1 } else { end }
}

internal spec fn part_to(text: [u8], copies: [Stretch], at: Int) -> Int {
  start = copies.get(at)?.start else text.size
  if is_white_at(text, start) { start + 1 } else { start }
}

// The first part, and then for each copy its mask and the next part.
spec fn joined(parts: [Text], copies: [Stretch], masks: [Text]) -> [u8] {
  part = (parts.get(copies.size) else "").bytes
  last = copies.last() else return part
  joined(parts, copies[..copies.size - 1], masks)
    + (masks.get(last.value_index) else "").bytes
    + part
}

spec fn is_any_copy(text: [u8], start: Int, end: Int, values: [Personal]) -> Bool {
  any value in values { is_copy(text, start, end, value.contents()) }
}

// It's a copy, and isn't inside a longer one.
spec fn remains(text: [u8], start: Int, end: Int, values: [Personal]) -> Bool {
  is_any_copy(text, start, end, values) and every outer_start in 0..=start {
    every outer_end in end..=text.size {
      if is_any_copy(text, outer_start, outer_end, values) {
        outer_start == start and outer_end == end
      }
    }
  }
}

// The stretch is a copy of its value. It equals that, or else it equals none and that's the first.
spec fn is_taken(found: Stretch, text: [u8], values: [Personal]) -> Bool {
  0 <= found.value_index < values.size
    and is_copy(text, found.start, found.end, values[found.value_index].contents())
    and (values[found.value_index].contents() == text[found.start..found.end]
      or every index, value in values {
        if is_copy(text, found.start, found.end, value.contents()) {
          index >= found.value_index and value.contents() != text[found.start..found.end]
        }
      })
}
