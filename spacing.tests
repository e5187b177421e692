fn all_evened(text: Str) -> Text { even_out(text, 0, text.size) }

test all_evened {
  "tried to\r\n\treach" => "tried to reach"
  "a\tb\rc\nd e  f"     => "a b c d e f"
  "  timed out \n"      => "timed out"
  "é\n\në"              => "é ë"
  "\r\n\t\t"            => ""
  ""                    => ""
}

test "no other character is white space" {
  code = each(0..0x3001)
  if code is 9 | 10 | 13 | 32 { return }
  other = Char.of(u32(code)) else panic("these are all characters")
  text = "{other}a{other}{other}b{other}"
  expect all_evened(text) == text
}

test "a part keeps a space at an end that isn't the text's" {
  text = "\ta\n\nb\n\nc\t"
  expect even_out(text, 0, 4) == "a "
  expect even_out(text, 2, 7) == " b "
  expect even_out(text, 5, 9) == " c"
  expect even_out(text, 2, 4) == " "
  expect even_out(text, 0, 1) == "" and even_out(text, 8, 9) == ""
}
