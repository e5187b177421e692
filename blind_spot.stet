// Finds the copies that a search of the decoded text would miss.
//
// A long value's needle is looked for in the decoded text, where each `%XX` has become one byte.
// But a `%` may also stand for itself. So a copy may take some of an escape's three bytes as
// they're written, and then the decoded text needn't have its needle. That happens in two ways:
//
// - The copy takes the escape's `%`, as that of `100%25 wool` does in `100%25 wool`. The value then
//   has a `%` of its own, and the copy may begin anywhere.
// - The copy begins at one of the escape's digits, as that of `31415926` does in `%31415926%`. The
//   value then begins with a hex digit.
//
// The starts where either may have happened are the value's blind spot, and each of them is tried
// without the needle. A short value has none, since its needle is looked for in the text itself.

part of spelling

type BlindSpot = nowhere | at_digits | everywhere

// Returns the blind spot that a value has in a text with escapes.
fn blind_spot_of(words: [u8], is_long: Bool) -> BlindSpot {
  claim is_blind_spot_of(result, words, is_long)

  if not is_long { return :nowhere }
  if words.has('%') { return :everywhere }
  if words.first()?.to_digit(16) is none { :nowhere } else { :at_digits }
}

fn Pattern.blind_spot_in(self, searched: Searched) -> BlindSpot {
  if searched.escapes.is_empty() { :nowhere } else { @blind_spot }
}

// Returns where the next copy in the blind spot begins, or the text's size if there's none. A line
// may ask this of each value for each text, so the calls' own cost matters.
inline fn Pattern.next_in_blind_spot(self, searched: Searched, from: Size) -> Size {
  spec value = @exact.bytes

  claim result == searched.text.size or begins_copy(searched.text.bytes, result, value)
  claim skips_none_in_blind_spot(searched.text.bytes, value, from, result)

  match @blind_spot_in(searched) {
    :nowhere => searched.text.size
    :at_digits => @next_at_digit(searched, from)
    :everywhere => @next_anywhere(searched.text.bytes, from)
  }
}

inline fn Pattern.next_at_digit(self, searched: Searched, from: Size) -> Size {
  spec value = @exact.bytes

  proved require @blind_spot is :at_digits

  claim result == searched.text.size or begins_copy(searched.text.bytes, result, value)
  claim skips_no_digit(searched.text.bytes, value, from, result)

  (text, escapes) = (searched.text.bytes, searched.escapes[..])
  first = fold(@words[0])
  for place in escapes.partition_point(at => at + 2 < from)..escapes.size {
    invariant skips_no_digit(text, value, from, escapes.get(place) else text.size)

    escape = escapes[place]
    for at in max(escape + 1, from)..escape + 3 {
      invariant skips_no_digit(text, value, from, at)

      if fold(text[at]) == first and @spelling_end(text, at) is not none { return at }
    }
  }

  text.size
}

fn Pattern.next_anywhere(self, text: [u8], from: Size) -> Size {
  proved require not @words.is_empty()

  claim result == text.size or begins_copy(text, result, @exact.bytes)
  claim every start in from..result { not begins_widest_copy(text, start, @exact.bytes) }

  for at in from..text.size {
    if @stops_at(text, at) { return at }
  }

  text.size
}
