// A mask is whatever is written in a value's place. It's the value's pseudonym, or the word
// `withheld` if the clock has gone back to a period whose secret is forgotten.

import ./keyring { Secret }
import ./personal { Personal, is_pseudonym, is_pseudonym_of }

internal fn mask_for(value: Personal, session: Personal, secret: Secret?) -> Text {
  claim is_mask(result, value.contents(), session, secret)

  if secret is some(current) { value.pseudonym(session, current) } else { "withheld" }
}

internal spec fn is_mask(text: Str, value: [u8], session: Personal, secret: Secret?) -> Bool {
  match secret {
    some(current) =>
      is_pseudonym(text) and is_pseudonym_of(text.bytes, value, session.contents(), current)
    none => text == "withheld"
  }
}

internal spec fn are_masks(
  masks: [Text],
  values: [Personal],
  session: Personal,
  secret: Secret?,
) -> Bool {
  masks.size == values.size
    and every at, value in values { is_mask(masks[at], value.contents(), session, secret) }
}

// It has the form of a mask, whichever value that's for.
internal spec fn is_any_mask(text: Str) -> Bool { is_pseudonym(text) or text == "withheld" }
