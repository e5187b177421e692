// Replaces the copies in an excerpt, and leaves the words around them.

import ./personal { Personal }
import ./spelling { Scan, Searched }

// The text from `start` to `end` is a copy of the value at `position` in a list.
internal data Stretch { start: Int, end: Int, position: Int }

// Returns the text with each copy replaced by its value's mask, or none if it has to be replaced
// whole.
internal fn replace_copies(searched: Searched, values: [Personal], masks: [Text]) -> Text? {
  require masks.size == values.size

  splice(searched.text, try remaining_copies(searched, values), masks)
}

// Returns the copies that aren't inside a longer one, in order. It's none if two overlap, since one
// would have to be cut, or if one is short, since the letters around it would give it away.
fn remaining_copies(searched: Searched, values: [Personal]) -> List<Stretch>? {
  var copies = List<Stretch>(), covered = 0, scans = List.filled(values.size, Scan.new())
  for start in 0..searched.text.size {
    found = longest_copy(searched, start, values, edit scans) else continue
    if found.end <= covered { continue }
    if start < covered or values[found.position].is_short() { return none }
    copies.push(found)
    covered = found.end
  }

  copies
}

// Of the values that have the longest copy, it takes one that equals it, or else the first.
fn longest_copy(
  searched: Searched,
  start: Size,
  values: [Personal],
  edit scans: [Scan],
) -> Stretch? {
  var best: Stretch? = none
  for position, value in values {
    end = value.copy_end(searched, edit scans[position]) else continue
    is_better = match best {
      some(earlier) =>
        end > earlier.end or (end == earlier.end and value.equals(searched.text.bytes[start..end]))
      none => true
    }

    if is_better { best = Stretch { start, end, position } }
  }

  best
}

fn splice(text: Str, copies: [Stretch], masks: [Text]) -> Text {
  var spliced = "", done = 0
  for found in copies {
    spliced.add(text[done..found.start])
    spliced.add(masks[found.position])
    done = found.end
  }

  spliced + text[done..]
}
