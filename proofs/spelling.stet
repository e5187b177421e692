// Why the search finds the same copies as trying each start would.

part of spelling

// Cutting a text makes no new copy.
internal proof fn copy_in_part(text: [u8], from: Int, to: Int, start: Int, end: Int, value: [u8]) {
  require 0 <= from <= to <= text.size and is_copy(text[from..to], start, end, value)

  claim is_copy(text, from + start, from + end, value)
}
