// Makes the fields of a log line. Each name is a Literal, so it comes from the source code and
// can't carry anyone's data.

pub module

import ./line { Entry, Value }
import ./pseudolog { Personal }

// A Field can hold several entries, so that one can be nested in another.
pub type Field { entries: List<Entry> }

// A field that's written as a pseudonym.
pub fn personal(name: Literal, take value: Personal) -> Field { single(name, :wrapped(value)) }

pub fn text(name: Literal, take value: Text) -> Field { single(name, :plain(:text(value))) }

pub fn number(name: Literal, value: Int) -> Field { single(name, :plain(:number(value))) }

// Nests fields under a name. They're written with dots, as in `shipping.address`.
pub fn group(name: Literal, fields: [Field]) -> Field {
  Field { entries: nest(name, "{name}", fields) }
}

// Nests a group for each item. They're written with positions, as in `recipients.0.email`.
pub fn list(name: Literal, items: [List<Field>]) -> Field {
  var entries = List<Entry>()
  for position, fields in items { entries.append(nest(name, "{name}.{position}", fields)) }
  Field { entries }
}

internal fn entries_of(fields: [Field]) -> List<Entry> { fields.flat_map(each => each.entries) }

fn nest(name: Str, prefix: LogLine, fields: [Field]) -> List<Entry> {
  entries_of(fields).map(entry => Entry {
    name: "{prefix}.{entry.name}",
    path: ".{name.lower_ascii()}{entry.path}",
    value: entry.value,
  })
}

fn single(name: Literal, take value: Value) -> Field {
  Field { entries: [Entry { name: "{name}", path: ".{name.lower_ascii()}.", value }] }
}
