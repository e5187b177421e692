// The laws behind README.md's promises, under its headings. A promise about one call is a claim on
// that call, and each heading here names those. Every other claim is a step toward one of these, as
// is each lemma in proofs/. Users can't import this file.

import ./declared { Declared }
import ./excerpt { Stretch, are_remaining, even_part, part_from, part_to, parts_are_inside }
import ./field { Field, all_entries }
import ./keyring { Keyring, Secret, period_of }
import ./personal { Personal, framed, has_letters_of }
import ./spacing { evened, evening_keeps_ends, is_white_at }
import ./spelling {
  copy_in_part, evening_makes_no_copy, holds_copy, is_copy, is_long_value, words_spell_themselves,
}

// Wrapped values. See also the claims on `line.write`, `pseudolog.guard`, `Personal.pseudonym` and
// `Personal.occurs_in`. `spelling.is_copy` says what a copy is.

// A value is found wherever a text has its words in order, with any white space between them and
// whatever white space the value has itself.
pub proof fn respacing_hides_nothing(text: [u8], from: Int, to: Int, value: [u8]) {
  spec words = evened(value, 0, value.size)

  require 0 <= from <= to <= text.size
  require words.size > 0 and evened(text[from..to], 0, to - from) == words

  claim holds_copy(text, value)

  quoted = text[from..to]
  words_spell_themselves(words, 0, is_long_value(value))
  evening_makes_no_copy(quoted, 0, quoted.size, value)
  prove every start in 0..quoted.size {
    every end in 0..=quoted.size {
      if is_copy(quoted, start, end, value) { holds_copy(text, value) }
    }
  } by {
    copy_in_part(text, from, to, start, end, value)
  }
}

// A pseudonym depends on nothing but the value's text, the session's text and the secret.
pub proof fn equal_values_match(
  first: Personal,
  first_session: Personal,
  second: Personal,
  second_session: Personal,
  secret: Secret,
) {
  require first.contents() == second.contents()
    and first_session.contents() == second_session.contents()

  claim first.pseudonym(first_session, secret) == second.pseudonym(second_session, secret)
}

// No two pairs of a session and a value are hashed as the same bytes.
pub proof fn framing_loses_nothing(session: Str, value: Str, other_session: Str, other_value: Str) {
  require framed(session.bytes, value.bytes) == framed(other_session.bytes, other_value.bytes)

  claim session == other_session and value == other_value
}

// No two hashes have the same letters. So two customers only share a pseudonym if SipHash collides.
pub proof fn letters_lose_nothing(text: Str, hash: u64, other: u64) {
  require has_letters_of(text.bytes, hash) and has_letters_of(text.bytes, other)

  claim hash == other

  prove every digit in 0..16 {
    ((hash >> (4 * digit)) & 15) == ((other >> (4 * digit)) & 15)
  }
}

// Excerpts. See also the claims on `line.write` and `spacing.even_out`. `excerpt.is_excerpt` says
// how one is written.

// Where white space stood at a copy's edge, inside it or out, its mask has a space beside it. The
// one exception is a mask that begins or ends what's written.
pub proof fn copies_stay_apart(copies: [Stretch], text: [u8], values: [Personal], at: Int) {
  spec (before, after) = (even_part(text, copies, at), even_part(text, copies, at + 1))

  require are_remaining(copies, text, values) and 0 <= at < copies.size

  claim if is_white_at(text, copies[at].start - 1) or is_white_at(text, copies[at].start) {
    before.last() == ' ' or (at == 0 and before.is_empty())
  }

  claim if is_white_at(text, copies[at].end - 1) or is_white_at(text, copies[at].end) {
    after.first() == ' ' or (at == copies.size - 1 and after.is_empty())
  }

  parts_are_inside(copies, text, values)
  evening_keeps_ends(text, part_from(text, copies, at), part_to(text, copies, at))
  evening_keeps_ends(text, part_from(text, copies, at + 1), part_to(text, copies, at + 1))
}

// Periods. See also the claims on `keyring.period_of`, `Keyring.secret_for`, `State`, `State.stamp`
// and `State.forget_ended`.

pub data Call { time: Moment, is_line: Bool }

// Returns the secrets that two lines get, with any other lines and sweeps between them.
pub fn secrets_of_two_lines(
  edit ring: Keyring,
  first: Moment,
  between: [Call],
  second: Moment,
) -> (Secret?, Secret?) uses Random {
  spec rotation = old ring.rotation
  spec period = period_of(first, rotation)

  // One period has one secret, which it only loses once the clock has passed its end.
  claim if period_of(second, rotation) == period {
    if every call in between { period_of(call.time, rotation) <= period } {
      identical(result.1, result.0)
    } else {
      result.1 is none
    }
  }

  first_secret = ring.secret_for(first)
  for at, call in between {
    invariant ring.rotation == rotation and ring.drawn.has(period)
    invariant if every done in between[..at] { period_of(done.time, rotation) <= period } {
      identical(ring.secrets.get(period), first_secret)
    } else {
      not ring.secrets.has(period)
    }

    if call.is_line { _ = ring.secret_for(call.time) } else { ring.forget_ended(call.time) }
  }

  (first_secret, ring.secret_for(second))
}

// Refusals. See also the claims on `pseudolog.new`, `pseudolog.log` and the four calls for its
// levels.

// A plain value under a name that was declared is never accepted, in whatever case it's spelled,
// and whatever spaces are around it in either place.
pub proof fn declared_text_is_refused(
  names: [Str],
  declared: Declared,
  name: Literal,
  value: Text,
) {
  require declared.is_for(names)
  require any given in names { given.trim().lower_ascii() == name.trim().lower_ascii() }

  claim not declared.accepts(all_entries([field.text(name, value)]))
}

// One of the fields is unwrapped, and has one of the names in its path. That leaves out `session`
// under a declared `field_session`, which loses the prefix when it's nested.
spec fn has_unwrapped(fields: [Field], names: [Str]) -> Bool {
  any entry in all_entries(fields) {
    entry.value is :plain(_) and any name in names { entry.path.has_name(name) }
  }
}

// Putting such a field in a group doesn't get it past the logger.
pub proof fn a_group_hides_nothing(
  names: [Str],
  declared: Declared,
  name: Literal,
  fields: [Field],
) {
  require declared.is_for(names) and has_unwrapped(fields, names)

  claim not declared.accepts(all_entries([field.group(name, fields)]))
}

// Nor does putting it in any item of a list.
pub proof fn a_list_hides_nothing(
  names: [Str],
  declared: Declared,
  name: Literal,
  items: [List<Field>],
  at: Int,
) {
  require declared.is_for(names) and 0 <= at < items.size and has_unwrapped(items[at], names)

  claim not declared.accepts(all_entries([field.list(name, items)]))
}

// Nor does putting other fields around it.
pub proof fn neighbors_hide_nothing(declared: Declared, fields: [Field], at: Int) {
  require 0 <= at < fields.size and not declared.accepts(all_entries([fields[at]]))

  claim not declared.accepts(all_entries(fields))
}

// Names. These promises are all about one call, so see the claims on the functions in field.stet,
// on `pseudolog.log` and on `line.write`.
