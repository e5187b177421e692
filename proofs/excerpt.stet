// Why no copy is left between an excerpt's masks.

part of excerpt

spec fn are_scans(scans: [Scan], searched: Searched, start: Int, values: [Personal]) -> Bool {
  scans.size == values.size and every at, scan in scans {
    scan.start == start and scan.is_for(searched, values[at].contents())
  }
}

proof fn part_is_clean(
  copies: [Stretch],
  text: [u8],
  values: [Personal],
  from: Int,
  to: Int,
  value: Personal,
) {
  require 0 <= from <= to <= text.size and cover(copies, text, text.size, values)
  require every found in copies { found.end <= from or to <= found.start }
  require not value.is_found_in(text) or any each in values { identical(each, value) }

  claim not value.is_found_in(text[from..to])

  prove every start in 0..to - from {
    every end in 0..=to - from {
      if is_copy(text[from..to], start, end, value.contents()) { false }
    }
  } by {
    copy_in_part(text, from, to, start, end, value.contents())
  }
}

// Replacing the copies of the values that are in a text leaves no copy of any value.
internal proof fn replacing_keeps_no_copy(
  written: [u8],
  text: [u8],
  values: [Personal],
  masks: [Text],
) {
  spec found = values.filter(value => value.is_found_in(text))

  require is_replaced(written, text, found, masks)

  claim keeps_no_copy(written, text, values, masks)

  prove every copies: List<Stretch> {
    if cover(copies, text, text.size, found) { leave_no_copy(copies, text, values) }
  } by {
    prove every from in 0..=text.size {
      every to in from..=text.size {
        if every each in copies { each.end <= from or to <= each.start } {
          every value in values { not value.is_found_in(text[from..to]) }
        }
      }
    } by {
      prove every value in values { not value.is_found_in(text[from..to]) } by {
        part_is_clean(copies, text, found, from, to, value)
      }
    }
  }
}
