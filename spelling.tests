fn is_in(text: Str, value: Str) -> Bool { Pattern.new(value).occurs_in(Searched.new(text)) }

test is_in {
  "to ANN@Example.com.", "ann@example.com"     => true
  "ann%40example.com", "ann@example.com"       => true
  "%41nn%40example%2Eco%6d", "ann@example.com" => true
  "ann%2540example.com", "ann@example.com"     => false
  "ann at example.com", "ann@example.com"      => false
  "ann@example.co", "ann@example.com"          => false
  "ann`example.com", "ann@example.com"         => false
  "ann@example.co%6", "ann@example.com"        => false
  "1+Elm%2BRow", "1 Elm Row"                   => true
  " 44%20123", "+44+123"                       => true
  "zo%c3%AB smith", "Zoë Smith"                => true
  "ZOË SMITH", "Zoë Smith"                     => false

  // A percent sign may stand for itself, in the text or in the value.
  "LIKE '%31415926%'", "31415926"              => true
  "%231415926", "31415926"                     => true
  "100%25 wool", "100% wool"                   => true
  "100%25 wool", "100%25 wool"                 => true
  "100%2525+wool", "100%25 wool"               => true
  "100% wool", "100%25 wool"                   => false
  "a%20b%40c.d", "a%20b@c.d"                   => true
  "sale%41", "sale%4"                          => true

  // Six bytes is the least that's found in another spelling.
  "LONDON", "London"                           => true
  "ZOë+B", "Zoë B"                             => true
  "LEEDS", "Leeds"                             => false
  "Leed%73", "Leeds"                           => false
  "in Leeds", "Leeds"                          => true
  "error", "OR"                                => false
  "a+b", "a b"                                 => false
  "anything", ""                               => false

  // White space at the ends doesn't count toward the six, and that between the words does.
  "LEEDS", " Leeds\n"                          => false
  "(Leeds)", " Leeds\n"                        => true
  "A LI", "A   Li"                             => true
  "A\r\nLi", "A Li"                            => true
  "A%20Li", "A Li"                             => false
  "ALi", "A Li"                                => false
  " \n\n\n\n\n\n ", "\n\n\n\n\n\n"             => false
  "(Leeds)", "Leeds\u{c}"                      => false

  // A run may be spelled in several ways at once, and may be followed by what looks like more.
  "1%0D%0A+Elm \t%2BRow", "1 Elm Row"          => true
  "a%20%20%20b@c.d", "a\n%20b@c.d"             => true
  "a%20b@c.d", "a\n%20b@c.d"                   => false

  // A plus sign may have become white space, but can't be lost.
  "ann\r\nshop@c.d", "ann+shop@c.d"            => true
  "ann++shop@c.d", "ann+shop@c.d"              => false
  "C   developer", "C++ developer"             => true
  "C developer", "C++ developer"               => false
  "to=447700900123", "+447700900123"           => false
  "+447700900123", "+44 7700 900123"           => false
}

test "a byte is only spelled by itself, its other case, or among plus signs and white space" {
  (wanted, written) = (u8(each(0..128)), u8(each(0..128)))
  is_same = wanted == written
    or (wanted.is_letter() and (wanted ^ written) == 32)
    or ([wanted, written].all(byte => byte is '+' | ' ' | '\t' | '\r' | '\n'))
  for spelled in ["{Char(written)}", "%{written.hex(2)}"] {
    expect is_in("-----{spelled}-----", "-----{Char(wanted)}-----") == is_same
  }
}

test "a value that can be read in very many ways doesn't stall the search" {
  expect is_in("{"%20 ".repeat(120)}b", "{"%20 ".repeat(60)}b")
  expect not is_in("%20 ".repeat(120), "{"%20 ".repeat(60)}b")
  expect is_in("%20 ".repeat(10_000), "%20 ".repeat(10_000))
  expect not is_in("a{"  +".repeat(60)}b", "a{"+".repeat(181)}b")
}
