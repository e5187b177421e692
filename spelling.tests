fn is_in(text: Str, value: Str) -> Bool { Pattern.new(value).occurs_in(Searched.new(text)) }

test is_in {
  "to ANN@Example.com.", "ann@example.com"     => true
  "ann%40example.com", "ann@example.com"       => true
  "%41nn%40example%2Eco%6d", "ann@example.com" => true
  "ann%2540example.com", "ann@example.com"     => false
  "ann at example.com", "ann@example.com"      => false
  "ann@example.co", "ann@example.com"          => false
  "ann`example.com", "ann@example.com"         => false
  "ann@example.co%6", "ann@example.com"        => false
  "1+Elm%2BRow", "1 Elm Row"                   => true
  " 44%20123", "+44+123"                       => true
  "zo%c3%AB smith", "Zoë Smith"                => true
  "ZOË SMITH", "Zoë Smith"                     => false

  // A percent sign may stand for itself, in the text or in the value.
  "LIKE '%31415926%'", "31415926"              => true
  "%231415926", "31415926"                     => true
  "100%25 wool", "100% wool"                   => true
  "100%25 wool", "100%25 wool"                 => true
  "100%2525+wool", "100%25 wool"               => true
  "100% wool", "100%25 wool"                   => false
  "a%20b%40c.d", "a%20b@c.d"                   => true
  "sale%41", "sale%4"                          => true

  // Six bytes is the least that's found in another spelling.
  "LONDON", "London"                           => true
  "ZOë+B", "Zoë B"                             => true
  "LEEDS", "Leeds"                             => false
  "Leed%73", "Leeds"                           => false
  "in Leeds", "Leeds"                          => true
  "error", "OR"                                => false
  "a+b", "a b"                                 => false
  "anything", ""                               => false
}

test "a byte is only spelled by itself, its other case, or a plus sign for a space" {
  (wanted, written) = (u8(each(0..128)), u8(each(0..128)))
  is_same = wanted == written
    or (wanted.is_letter() and (wanted ^ written) == 32)
    or (wanted is ' ' | '+' and written is ' ' | '+')
  for spelled in ["{Char(written)}", "%{written.hex(2)}"] {
    expect is_in("-----{spelled}-----", "-----{Char(wanted)}-----") == is_same
  }
}
