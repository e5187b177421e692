// Makes the fields of a log line. Each name is a Literal, so it comes from the source code and
// can't carry anyone's data.

pub module

import ./entry { Entry, Value }
import ./line { as_line }
import ./name_path { NamePath }
import ./pseudolog { Personal }

// A Field can hold several entries, so that one can be nested in another.
pub type Field { entries: List<Entry> }

// A field that's written as a pseudonym.
pub fn personal(name: Literal, take value: Personal) -> Field {
  claim result.is_single(name)
    and result.entries[0].value is :wrapped(kept)
    and identical(kept, old value)

  single(name, :wrapped(value))
}

pub fn text(name: Literal, take value: Text) -> Field {
  claim result.is_single(name)
    and result.entries[0].value is :plain(:text(kept))
    and kept == old value

  single(name, :plain(:text(value)))
}

// Text from another system, such as an error. It's written with a pseudonym in place of each copy
// of a wrapped or guarded value, where an ordinary text would be replaced whole. Each run of white
// space is written as one space, or dropped at either end.
pub fn excerpt(name: Literal, take value: Text) -> Field {
  claim result.is_single(name)
    and result.entries[0].value is :plain(:excerpt(kept))
    and kept == old value

  single(name, :plain(:excerpt(value)))
}

pub fn number(name: Literal, value: Int) -> Field {
  claim result.is_single(name)
    and result.entries[0].value is :plain(:number(kept))
    and kept == value

  single(name, :plain(:number(value)))
}

// Nests fields under a name. They're written with dots, as in `shipping.address`.
pub fn group(name: Literal, fields: [Field]) -> Field {
  claim nests(result.entries, name, all_entries(fields))
  claim prefixes(result.entries, as_line(name), all_entries(fields))

  Field { entries: nest(name, "{name}", fields) }
}

// Nests a group for each item. They're written with positions, as in `recipients.0.email`.
pub fn list(name: Literal, items: [List<Field>]) -> Field {
  claim nests(result.entries, name, items.flat_map(fields => all_entries(fields)))
  claim every entry in result.entries {
    any position, fields in items {
      any inner in all_entries(fields) {
        entry.name == dotted(numbered(name, position), inner.name)
      }
    }
  }

  var entries = List<Entry>()
  for position, fields in items { entries.append(nest(name, numbered(name, position), fields)) }
  Field { entries }
}

internal fn entries_of(fields: [Field]) -> List<Entry> {
  claim identical(result, all_entries(fields))

  fields.flat_map(each => each.entries)
}

fn nest(name: Str, prefix: LogLine, fields: [Field]) -> List<Entry> {
  claim nests(result, name, all_entries(fields)) and prefixes(result, prefix, all_entries(fields))

  entries_of(fields).map(entry => Entry {
    name: dotted(prefix, entry.name),
    path: entry.path.inside(name),
    value: entry.value,
  })
}

fn dotted(outer: LogLine, inner: LogLine) -> LogLine { "{outer}.{inner}" }
fn numbered(name: Literal, position: Int) -> LogLine { "{name}.{position}" }

fn single(name: Literal, take value: Value) -> Field {
  Field { entries: [Entry { name: "{name}", path: NamePath.of(name), value }] }
}

// Every entry of every field, in order.
internal spec fn all_entries(fields: [Field]) -> [Entry] { fields.flat_map(each => each.entries) }

spec fn Field.is_single(self, name: Literal) -> Bool {
  @entries.size == 1 and @entries[0].name == as_line(name) and @entries[0].path.is_of(name)
}

// Nesting keeps each value, in order, and puts `name` in front of its path.
spec fn nests(outer: [Entry], name: Str, inner: [Entry]) -> Bool {
  outer.size == inner.size and every at, entry in outer {
    identical(entry.value, inner[at].value) and entry.path.is_nesting(name, inner[at].path)
  }
}

// Each name is made of `prefix` and the name that it had, so no value can get into one.
spec fn prefixes(outer: [Entry], prefix: LogLine, inner: [Entry]) -> Bool {
  outer.size == inner.size
    and every at, entry in outer { entry.name == dotted(prefix, inner[at].name) }
}
