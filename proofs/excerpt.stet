// Why the search misses no copy, and why none is left between an excerpt's masks.

part of excerpt

internal spec fn Cut.can_be_joined(self) -> Bool {
  @parts.size == @copies.size + 1
    and (every found in @copies { 0 <= found.value_index < @values.size })
    and (every part in @parts { is_single_spaced(part.bytes) })
    and @parts[0].bytes.first() != ' '
    and @parts[@copies.size].bytes.last() != ' '
}

spec fn are_scans(scans: [Scan], text: [u8], start: Int, values: [Personal]) -> Bool {
  scans.size == values.size
    and every at, scan in scans { scan.is_for(text, values[at].contents(), start) }
}

spec fn is_chosen(found: Stretch, text: [u8], values: [Personal]) -> Bool {
  0 <= found.value_index < values.size
    and is_copy(text, found.start, found.end, values[found.value_index].contents())
    and if is_long_value(values[found.value_index].contents()) {
      is_taken(found, text, values) and not is_short_copy(text, found.start, found.end, values)
    }
}

// Every copy that begins before `limit` ends by `covered`.
spec fn end_by(covered: Int, text: [u8], limit: Int, values: [Personal]) -> Bool {
  every start in 0..limit {
    every end in 0..=text.size {
      if is_any_copy(text, start, end, values) { end <= covered }
    }
  }
}

proof fn value_is_not_due(
  scan: Scan,
  text: [u8],
  start: Int,
  covered: Int,
  values: [Personal],
  index: Int,
) {
  require 0 <= index < values.size and end_by(covered, text, start, values)
  require scan.is_for(text, values[index].contents(), start) and scan.next() > start

  claim every end in 0..=text.size {
    if is_copy(text, start, end, values[index].contents()) { end <= covered }
  }
}

proof fn nothing_is_due(scans: [Scan], text: [u8], start: Int, covered: Int, values: [Personal]) {
  require are_scans(scans, text, start, values) and end_by(covered, text, start, values)
  require every scan in scans { scan.next() > start }

  claim end_by(covered, text, start + 1, values)
}

spec fn have_same_copies(text: [u8], values: [Personal], others: [Personal]) -> Bool {
  every start in 0..text.size {
    every end in 0..=text.size {
      is_any_copy(text, start, end, values) == is_any_copy(text, start, end, others)
        and is_short_copy(text, start, end, values) == is_short_copy(text, start, end, others)
    }
  }
}

// A value that isn't in the text has no say in whether it's replaced whole.
proof fn only_found_values_count(text: [u8], sought: [Personal]) {
  spec found = found_in(text, sought)

  claim must_go_whole(text, found) == must_go_whole(text, sought)

  going_whole_depends_on_copies(text, found, sought)

  // The two lists have the same copies, so that also holds the other way around.
  going_whole_depends_on_copies(text, sought, found)
}

proof fn going_whole_depends_on_copies(text: [u8], values: [Personal], others: [Personal]) {
  require have_same_copies(text, values, others)

  claim if must_go_whole(text, values) { must_go_whole(text, others) }

  prove every start in 0..text.size {
    every end in 0..=text.size {
      if remains(text, start, end, values) { remains(text, start, end, others) }
    }
  }
}

proof fn nothing_goes_whole(copies: [Stretch], text: [u8], values: [Personal]) {
  require are_remaining(copies, text, values)

  claim not must_go_whole(text, values)
}

// The stretch from `from` to `to` has at most one byte of each of the copies, which is white space.
spec fn is_between(copies: [Stretch], text: [u8], from: Int, to: Int) -> Bool {
  0 <= from <= to <= text.size and every found in copies {
    found.end <= from
      or to <= found.start
      or (found.end == from + 1 and is_white_at(text, from))
      or (found.start == to - 1 and is_white_at(text, to - 1))
  }
}

proof fn part_is_clean(
  copies: [Stretch],
  text: [u8],
  values: [Personal],
  from: Int,
  to: Int,
  value: Personal,
) {
  require is_between(copies, text, from, to) and cover(copies, text, text.size, values)
  require not value.is_found_in(text) or any each in values { identical(each, value) }

  claim not value.is_found_in(text[from..to])

  prove every start in 0..to - from {
    every end in 0..=to - from {
      if is_copy(text[from..to], start, end, value.contents()) { false }
    }
  } by {
    copy_in_part(text, from, to, start, end, value.contents())
    white_byte_is_no_copy(text, from + start, value.contents())
  }
}

// No part holds a copy, even once it's been evened out.
proof fn part_has_no_copy(copies: [Stretch], text: [u8], values: [Personal], at: Int) {
  spec found = values.filter(value => value.is_found_in(text))
  spec (from, to) = (part_from(text, copies, at), part_to(text, copies, at))

  require are_remaining(copies, text, found) and 0 <= at <= copies.size

  claim every value in values { not value.is_found_in(even_part(text, copies, at)) } by {
    part_is_clean(copies, text, found, from, to, value)
    evening_makes_no_copy(text, from, to, value.contents())
  }
}

// Only the first part begins the text, and only the last ends it.
internal proof fn parts_are_inside(copies: [Stretch], text: [u8], values: [Personal]) {
  require are_remaining(copies, text, values)

  claim every at in 0..=copies.size {
    0 <= part_from(text, copies, at) <= part_to(text, copies, at) <= text.size
      and (at == 0 or part_from(text, copies, at) > 0)
      and (at == copies.size or part_to(text, copies, at) < text.size)
  } by {
    if at > 0 {
      white_byte_is_no_copy(
        text,
        copies[at - 1].start,
        values[copies[at - 1].value_index].contents(),
      )
    }

    if at < copies.size {
      white_byte_is_no_copy(text, copies[at].start, values[copies[at].value_index].contents())
    }
  }
}

// Cutting an excerpt and then joining it does what the rules say.
internal proof fn joining_follows_rules(
  written: Str,
  given: Str,
  cut: Cut,
  sought: [Personal],
  session: Personal,
  secret: Secret?,
) {
  require not must_go_whole(given.bytes, sought) and is_cut(cut, given, sought)
  require cut.is_joined_as(written, session, secret)

  claim is_excerpt(written, given, sought, session, secret) and is_scrubbed(written, given, sought)
  claim if not holds_any_copy(given.bytes, sought) {
    written.bytes == evened(given.bytes, 0, given.size)
  }

  prove if not holds_any_copy(given.bytes, sought) { found_in(given.bytes, sought).is_empty() }
  prove every at, part in cut.parts { not holds_any_copy(part.bytes, sought) } by {
    part_has_no_copy(cut.copies, given.bytes, sought, at)
  }
}
