// The form in which names are compared. A declared name and a field's name are both put in it by
// the same code, so that the two can't be read differently.

// Each part is in lower case with a dot on each side, so that only whole parts match. For
// `To.2.Name`, `whole` is `.to.2.name.` and `words` is `.to.name.`. Neither has a list's positions.
internal data NamePath { whole: Text, words: Text }

// Names are trimmed because they often come from a setting such as "email, address", and a stray
// space would quietly leave one unprotected.
internal fn NamePath.of(name: Str) -> NamePath {
  claim result.is_of(name)

  lower = name.trim().lower_ascii()
  NamePath { whole: ".{lower}.", words: words_of(lower) + "." }
}

// Returns the path of a field that's nested in a group or a list called `name`.
internal fn NamePath.inside(self, name: Str) -> NamePath {
  claim result.is_nesting(name, self)

  lower = name.trim().lower_ascii()
  NamePath { whole: ".{lower}{@whole}", words: words_of(lower) + @words }
}

// A name that has no words would be in every path's `words`, so it's only looked for in `whole`.
internal fn NamePath.has(self, other: NamePath) -> Bool {
  @whole.contains(other.whole) or (other.words != "." and @words.contains(other.words))
}

// Returns the parts that aren't numbers or blank, each after a dot.
fn words_of(name: Str) -> Text {
  var words = ""
  for part in name.split('.') {
    word = part.trim()
    if word.bytes.any(byte => not byte.is_digit()) {
      words.push('.')
      words.add(word)
    }
  }

  words
}

test words_of {
  "to.0.name"    => ".to.name"
  " to.12.cc.3 " => ".to.cc"
  "line2.2nd"    => ".line2.2nd"
  "a..b"         => ".a.b"
  "to . 1 . cc." => ".to.cc"
  "7"            => ""
}

internal spec fn NamePath.is_of(self, name: Str) -> Bool {
  lower = name.trim().lower_ascii()
  @whole.bytes == ['.'] + lower.bytes + ['.'] and @words.bytes == words_of(lower).bytes + ['.']
}

internal spec fn NamePath.is_nesting(self, name: Str, inner: NamePath) -> Bool {
  lower = name.trim().lower_ascii()
  @whole.bytes == ['.'] + lower.bytes + inner.whole.bytes
    and @words.bytes == words_of(lower).bytes + inner.words.bytes
}

// The name is in the path with a dot on each side, or else its words are, if it has any.
internal spec fn NamePath.has_name(self, name: Str) -> Bool {
  lower = name.trim().lower_ascii()
  @whole.bytes.contains(['.'] + lower.bytes + ['.'])
    or (words_of(lower) != "" and @words.bytes.contains(words_of(lower).bytes + ['.']))
}
