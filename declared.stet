// Finds the fields that are declared personal but arrive unwrapped.

import ./entry { Entry }
import ./line { prefixed_names }
import ./name_path { NamePath }

// These mark a list, a pattern, a quotation or an escape. Taken literally, a name that has one
// would miss the fields that it was meant for.
const punctuation = ascii_set(`,;|*?[]"'\`)

// Returns the position of the first name that can't be declared.
internal fn find_invalid(names: [Str]) -> Int? {
  names.find_where(name => name.trim().bytes.any(byte => is_control(byte) or punctuation.has(byte)))
}

// Str.has_controls would also refuse the control characters outside ASCII.
fn is_control(byte: u8) -> Bool { byte < ' ' or byte == 0x7f }

// `prefixed` has `session` if `field_session` is declared, and so on.
internal type Declared { paths: List<NamePath>, prefixed: List<Text> }

internal fn Declared.new(names: [Str]) -> Declared {
  claim result.is_for(names)

  lower = names.map(name => name.trim().lower_ascii())
  Declared {
    paths: names.map(name => NamePath.of(name)),
    prefixed: prefixed_names.filter(name => lower.has("field_{name}")),
  }
}

// A declared name covers a field at any depth, and all that's nested in it. But a line only adds
// its prefix to an exact, whole name, so `prefixed` is compared with that and not with the path.
internal fn Declared.covers(self, entry: Entry) -> Bool {
  @paths.any(path => entry.path.has(path)) or @prefixed.any(name => name == entry.name)
}

internal fn Declared.find_unwrapped(self, entries: [Entry]) -> Int? {
  claim (result is none) == @accepts(entries)
  claim if result is some(at) {
    0 <= at < entries.size and @covers(entries[at]) and entries[at].value is :plain(_)
  }

  entries.find_where(entry => entry.value is :plain(_) and @covers(entry))
}

internal spec fn Declared.accepts(self, entries: [Entry]) -> Bool {
  every entry in entries {
    if @covers(entry) { entry.value is :wrapped(_) }
  }
}

// It covers what each of the names declares, however many there are, and nothing else.
internal spec fn Declared.is_for(self, names: [Str]) -> Bool {
  every entry: Entry {
    @covers(entry) == any name in names {
      entry.path.has_name(name) or is_prefixed_form(name, entry.name)
    }
  }
}

// The declared name is what a plain or JSON line may write in place of this field's name.
spec fn is_prefixed_form(name: Str, field_name: Str) -> Bool {
  field_name is "at" | "period" | "session" | "time" | "level" | "msg"
    and name.trim().lower_ascii().bytes == "field_".bytes + field_name.bytes
}

// Inside its ends, it has no control character, and nothing that marks a list, a pattern, a
// quotation or an escape.
internal spec fn is_single_name(name: Str) -> Bool {
  every byte in name.trim().bytes {
    byte is not 0..=31 | 127 | ',' | ';' | '|' | '*' | '?' | '[' | ']' | '"' | '\'' | '\\'
  }
}
