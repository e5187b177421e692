// Why no copy is left between an excerpt's masks.

part of excerpt

spec fn are_scans(scans: [Scan], searched: Searched, start: Int, values: [Personal]) -> Bool {
  scans.size == values.size
}

proof fn part_is_clean(
  copies: [Stretch],
  text: [u8],
  values: [Personal],
  from: Int,
  to: Int,
  value: Personal,
) {
  require 0 <= from <= to <= text.size and cover(copies, text, text.size, values)
  require every found in copies { found.end <= from or to <= found.start }
  require not value.is_found_in(text) or any each in values { identical(each, value) }

  claim not value.is_found_in(text[from..to])

  prove every start in 0..to - from {
    every end in 0..=to - from {
      if is_copy(text[from..to], start, end, value.contents()) { false }
    }
  } by {
    copy_in_part(text, from, to, start, end, value.contents())
  }
}

// Nor is there one in a part that's been evened out.
internal proof fn part_has_no_copy(copies: [Stretch], text: [u8], values: [Personal], at: Int) {
  spec found = values.filter(value => value.is_found_in(text))

  require are_remaining(copies, text, found) and 0 <= at <= copies.size

  claim every value in values { not value.is_found_in(even_part(text, copies, at)) }
}
