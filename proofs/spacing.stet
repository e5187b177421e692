// What evening out does to each byte of a text.

part of spacing

proof fn first_space_is_no_word(text: [u8]) {
  claim if text.first() == ' ' { words_in(text[1..]) == words_in(text) }

  if text.size > 1 { first_space_is_no_word(text[..text.size - 1]) }
}

// Where a byte of a part is, once that's been squeezed.
internal spec fn place_of(part: [u8], at: Int) -> Int {
  claim result >= 0

  if at <= 0 { return 0 }
  place_of(part, at - 1) + if is_white_at(part, at - 1) and is_white_at(part, at) { 0 } else { 1 }
}

internal proof fn squeezing_keeps_places(part: [u8], end: Int) {
  spec even = squeezed(part[..end])

  require 0 <= end <= part.size

  claim even.size == if end == 0 { 0 } else { place_of(part, end - 1) + 1 }
  claim every at in 0..end {
    place_of(part, at) < even.size
      and even[place_of(part, at)] == if is_white(part[at]) { ' ' } else { part[at] }
  }

  claim every place in 0..even.size {
    any at in 0..end { place_of(part, at) == place }
  }

  decreases end

  if end > 0 { squeezing_keeps_places(part, end - 1) }
}

internal proof fn words_are_even(value: [u8]) {
  spec words = evened(value, 0, value.size)

  claim is_one_line(words)
  claim every first in 0..value.size {
    every last in first + 1..value.size {
      if not is_white(value[first]) and not is_white(value[last]) { words.size > 1 }
    }
  }

  squeezing_keeps_places(value, value.size)
  prove value[..value.size] == value
  prove every first in 0..value.size {
    every last in first + 1..value.size {
      if not is_white(value[first]) { place_of(value, first) < place_of(value, last) }
    }
  } by {
    places_rise(value, first + 1, last)
  }
}

proof fn places_rise(part: [u8], from: Int, to: Int) {
  require from <= to

  claim place_of(part, from) <= place_of(part, to)
  decreases to - from

  if from < to { places_rise(part, from, to - 1) }
}

internal proof fn evening_keeps_ends(text: [u8], from: Int, to: Int) {
  spec even = evened(text, from, to)

  require 0 <= from <= to <= text.size

  claim if 0 < from < to and is_white(text[from]) {
    even.first() == ' ' or (to == text.size and even.is_empty())
  }

  claim if from < to < text.size and is_white(text[to - 1]) {
    even.last() == ' ' or (from == 0 and even.is_empty())
  }

  part = text[from..to]
  squeezing_keeps_places(part, part.size)
}
