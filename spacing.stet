// Evens out an excerpt's white space, so that it reads as one line of plain words.

// Returns the part of the text from `from` to `to`, with one space for each run of white space. A
// run at either end of the whole text is dropped.
internal fn even_out(text: Str, from: Int, to: Int) -> Text {
  require 0 <= from <= to <= text.size

  var even = squeeze(text.bytes[from..to])
  if from == 0 and even.first() == ' ' { _ = even.remove(0) }
  if to == text.size and even.last() == ' ' { _ = even.pop() }
  even.into_text() else panic("a part begins and ends between characters")
}

fn squeeze(part: [u8]) -> List<u8> {
  var even = List<u8>()
  even.reserve(part.size)
  for byte in part {
    if byte is not ' ' | '\t' | '\r' | '\n' {
      even.push(byte)
    } else if even.last() != ' ' {
      even.push(' ')
    }
  }

  even
}
