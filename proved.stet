// Laws about several calls. This file is only here for its proofs, and users can't import it.

import ./declared { Declared }
import ./field { Field, all_entries }
import ./keyring { Keyring, Secret, period_of }

pub data Call { time: Moment, is_line: Bool }

// Returns the secrets that two lines get, with any other lines and sweeps between them.
pub fn secrets_of_two_lines(
  edit ring: Keyring,
  first: Moment,
  between: [Call],
  second: Moment,
) -> (Secret?, Secret?) uses Random {
  spec rotation = old ring.rotation
  spec period = period_of(first, rotation)

  // One period has one secret, which it only loses once the clock has passed its end.
  claim if period_of(second, rotation) == period {
    if every call in between { period_of(call.time, rotation) <= period } {
      identical(result.1, result.0)
    } else {
      result.1 is none
    }
  }

  first_secret = ring.secret_for(first)
  for at, call in between {
    invariant ring.rotation == rotation and ring.drawn.has(period)
    invariant if every done in between[..at] { period_of(done.time, rotation) <= period } {
      identical(ring.secrets.get(period), first_secret)
    } else {
      not ring.secrets.has(period)
    }

    if call.is_line { _ = ring.secret_for(call.time) } else { ring.forget_ended(call.time) }
  }

  (first_secret, ring.secret_for(second))
}

// A plain value under a name that was declared is never accepted, in whatever case it's spelled,
// and whatever spaces are around it in either place.
pub proof fn declared_text_is_refused(
  names: [Str],
  declared: Declared,
  name: Literal,
  value: Text,
) {
  require declared.is_for(names)
  require any given in names { given.trim().lower_ascii() == name.trim().lower_ascii() }

  claim not declared.accepts(all_entries([field.text(name, value)]))
}

// One of the fields is unwrapped, and has one of the names in its path. That leaves out `session`
// under a declared `field_session`, which loses the prefix when it's nested.
spec fn has_unwrapped(fields: [Field], names: [Str]) -> Bool {
  any entry in all_entries(fields) {
    entry.value is :plain(_) and any name in names { entry.path.has_name(name) }
  }
}

// Putting such a field in a group doesn't get it past the logger.
pub proof fn a_group_hides_nothing(
  names: [Str],
  declared: Declared,
  name: Literal,
  fields: [Field],
) {
  require declared.is_for(names) and has_unwrapped(fields, names)

  claim not declared.accepts(all_entries([field.group(name, fields)]))
}

// Nor does putting it in any item of a list.
pub proof fn a_list_hides_nothing(
  names: [Str],
  declared: Declared,
  name: Literal,
  items: [List<Field>],
  at: Int,
) {
  require declared.is_for(names) and 0 <= at < items.size and has_unwrapped(items[at], names)

  claim not declared.accepts(all_entries([field.list(name, items)]))
}

// Nor does putting other fields around it.
pub proof fn neighbors_hide_nothing(declared: Declared, fields: [Field], at: Int) {
  require 0 <= at < fields.size and not declared.accepts(all_entries([fields[at]]))

  claim not declared.accepts(all_entries(fields))
}
