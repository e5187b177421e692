// Finds the fields that are declared personal but arrive unwrapped.

import ./line { Entry }

// Each declared name is kept between dots, as in an entry's path, so that only whole names match.
internal type Declared { patterns: List<Text> }

// Names are trimmed because they often come from a setting such as "email, address", and a stray
// space would quietly leave one unprotected.
internal fn Declared.new(names: [Str]) -> Declared {
  claim result.is_for(names)

  as_given = names.map(name => pattern_of(name))

  // A name that's copied from a line may have list positions, which a path never has.
  unnumbered = names.map(name => pattern_of(without_positions(name)))
  Declared { patterns: as_given + unnumbered.filter(pattern => not as_given.has(pattern)) }
}

fn pattern_of(name: Str) -> Text { ".{name.trim().lower_ascii()}." }

// A name that's nothing but numbers is left as it is.
fn without_positions(name: Str) -> Text {
  parts = name.trim().split('.').filter(part => not is_position(part))
  if parts.is_empty() { name } else { parts.join(".") }
}

fn is_position(part: Str) -> Bool {
  not part.is_empty() and part.bytes.all(byte => byte.is_digit())
}

test without_positions {
  "to.0.name"    => "to.name"
  " to.12.cc.3 " => "to.cc"
  "line2.2nd"    => "line2.2nd"
  "a..b"         => "a..b"
  "7"            => "7"
}

// A declared name covers a field at any depth, and all that's nested in it.
internal fn Declared.covers(self, entry: Entry) -> Bool {
  @patterns.any(pattern => entry.path.contains(pattern))
}

internal fn Declared.find_unwrapped(self, entries: [Entry]) -> Int? {
  claim (result is none) == @accepts(entries)
  claim if result is some(at) {
    0 <= at < entries.size and @covers(entries[at]) and entries[at].value is :plain(_)
  }

  entries.find_where(entry => entry.value is :plain(_) and @covers(entry))
}

internal spec fn Declared.accepts(self, entries: [Entry]) -> Bool {
  every entry in entries {
    if @covers(entry) { entry.value is :wrapped(_) }
  }
}

// It covers what each of the names declares, however many there are, and nothing else.
internal spec fn Declared.is_for(self, names: [Str]) -> Bool {
  every entry: Entry {
    @covers(entry) == any name in names {
      declares(name, entry.path) or declares(without_positions(name), entry.path)
    }
  }
}

// The name is in the path, in lower case, with a dot on each side.
internal spec fn declares(name: Str, path: Str) -> Bool {
  path.bytes.contains(['.'] + name.trim().lower_ascii().bytes + ['.'])
}
