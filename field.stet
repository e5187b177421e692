// Makes the fields of a log line. Each name is a Literal, so it comes from the source code and
// can't carry anyone's data.

pub module

import ./line { Entry, Value }
import ./pseudolog { Personal }

// A Field can hold several entries, so that one can be nested in another.
pub type Field { internal readonly entries: List<Entry> }

// A field that's written as a pseudonym.
pub fn personal(name: Literal, take value: Personal) -> Field { single(name, :wrapped(value)) }

pub fn text(name: Literal, take value: Text) -> Field { single(name, :plain(:text(value))) }

pub fn number(name: Literal, value: Int) -> Field { single(name, :plain(:number(value))) }

fn single(name: Literal, take value: Value) -> Field {
  Field { entries: [Entry { name: "{name}", value }] }
}
