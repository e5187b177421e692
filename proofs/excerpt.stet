// Why no copy is left between an excerpt's masks.

part of excerpt

spec fn are_scans(scans: [Scan], searched: Searched, start: Int, values: [Personal]) -> Bool {
  scans.size == values.size
}

proof fn part_is_clean(
  copies: [Stretch],
  text: [u8],
  values: [Personal],
  from: Int,
  to: Int,
  value: Personal,
) {
  require 0 <= from <= to <= text.size and cover(copies, text, text.size, values)
  require every found in copies { found.end <= from or to <= found.start }
  require not value.is_found_in(text) or any each in values { identical(each, value) }

  claim not value.is_found_in(text[from..to])

  prove every start in 0..to - from {
    every end in 0..=to - from {
      if is_copy(text[from..to], start, end, value.contents()) { false }
    }
  } by {
    copy_in_part(text, from, to, start, end, value.contents())
  }
}

// Replacing the copies of the values that are in a text leaves no copy of any value.
internal proof fn replacing_keeps_no_copy(
  written: [u8],
  text: [u8],
  values: [Personal],
  masks: [Text],
) {
  spec found = values.filter(value => value.is_found_in(text))

  require is_replaced(written, text, found, masks)

  claim keeps_no_copy(written, text, values, masks)

  prove every copies: List<Stretch> {
    if cover(copies, text, text.size, found) { leave_no_copy(copies, text, values) }
  } by {
    prove every from in 0..=text.size {
      every to in from..=text.size {
        if every each in copies { each.end <= from or to <= each.start } {
          every value in values { not value.is_found_in(text[from..to]) }
        }
      }
    } by {
      prove every value in values { not value.is_found_in(text[from..to]) } by {
        part_is_clean(copies, text, found, from, to, value)
      }
    }
  }
}

// Nor is there one in a part that evening out leaves as it was.
internal proof fn part_has_no_copy(copies: [Stretch], text: [u8], values: [Personal], at: Int) {
  spec found = values.filter(value => value.is_found_in(text))
  spec (from, to) = (part_start(copies, at), part_end(copies, at, text.size))

  require are_remaining(copies, text, found) and 0 <= at <= copies.size

  claim every value in values { not value.is_found_in(text[from..to]) }

  prove every value in values { not value.is_found_in(text[from..to]) } by {
    part_is_clean(copies, text, found, from, to, value)
  }
}

// `written` is single spaced, and has a space at an end only where the text has.
spec fn keeps_spacing(written: [u8], text: [u8]) -> Bool {
  is_single_spaced(written)
    and (if written.first() == ' ' { text.first() == ' ' })
    and (if written.last() == ' ' { text.last() == ' ' })
}

proof fn splicing_keeps_spacing(text: [u8], end: Int, copies: [Stretch], masks: [Text]) {
  require is_single_spaced(text) and 0 <= end <= text.size and are_apart(copies, end)
  require every found in copies { 0 <= found.position < masks.size }
  require every mask in masks { is_word(mask.bytes) }

  claim keeps_spacing(spliced(text, end, copies, masks), text[..end])

  if copies.last() is some(last) {
    splicing_keeps_spacing(text, last.start, copies[..copies.size - 1], masks)
  }
}

internal proof fn replacing_keeps_spacing(
  written: [u8],
  text: [u8],
  values: [Personal],
  masks: [Text],
) {
  require is_replaced(written, text, values, masks) and masks.size == values.size
  require is_single_spaced(text) and every mask in masks { is_word(mask.bytes) }

  claim keeps_spacing(written, text)

  prove every copies: List<Stretch> {
    if are_replaceable(copies, text, values) {
      keeps_spacing(spliced(text, text.size, copies, masks), text)
    }
  } by {
    if are_replaceable(copies, text, values) {
      splicing_keeps_spacing(text, text.size, copies, masks)
    }
  }
}

internal proof fn nothing_replaced(text: [u8], values: [Personal], masks: [Text]) {
  require values.is_empty()

  claim is_replaced(text, text, values, masks) and not must_go_whole(text, values)
}
