// Finds the fields that are declared personal but arrive unwrapped.

import ./line { Entry }

// Each declared name is kept between dots, as in an entry's path, so that only whole names match.
internal type Declared { patterns: List<Text> }

// Names are trimmed because they often come from a setting such as "email, address", and a stray
// space would quietly leave one unprotected.
internal fn Declared.new(names: [Str]) -> Declared {
  claim result.is_for(names)

  Declared { patterns: names.map(name => ".{name.trim().lower_ascii()}.") }
}

// A declared name covers a field at any depth, and all that's nested in it.
internal fn Declared.covers(self, entry: Entry) -> Bool {
  @patterns.any(pattern => entry.path.contains(pattern))
}

internal fn Declared.find_unwrapped(self, entries: [Entry]) -> Int? {
  claim (result is none) == @accepts(entries)
  claim if result is some(at) {
    0 <= at < entries.size and @covers(entries[at]) and entries[at].value is :plain(_)
  }

  entries.find_where(entry => entry.value is :plain(_) and @covers(entry))
}

internal spec fn Declared.accepts(self, entries: [Entry]) -> Bool {
  every entry in entries {
    if @covers(entry) { entry.value is :wrapped(_) }
  }
}

// It covers what each of the names declares, however many there are, and nothing else.
internal spec fn Declared.is_for(self, names: [Str]) -> Bool {
  every entry: Entry {
    @covers(entry) == any name in names { declares(name, entry.path) }
  }
}

// The name is in the path, in lower case, with a dot on each side.
internal spec fn declares(name: Str, path: Str) -> Bool {
  path.bytes.contains(['.'] + name.trim().lower_ascii().bytes + ['.'])
}
