// The only module that can open a wrapped value, so keep it small.

import ./keyring { Secret }
import ./searched { Searched }
import ./spelling { Pattern, Scan, holds_copy, is_long_value, is_longest_copy }

// A seal may cross any port, because a program's own queues and session stores are ports.
sealed Hidden from host to host

// A personal value, which can be stored, copied and passed on, but not read, printed or compared.
// `guarded` only counts where it's given as a line's session.
pub type Personal {
  hidden: Frozen<Hidden<Pattern>>,
  internal readonly guarded: List<Personal> = [],
}

internal fn Personal.wrap(take text: Text) -> Personal {
  claim result.contents() == old text.bytes and result.guarded.is_empty()

  Personal { hidden: Frozen.of(Hidden(Pattern.new(text))) }
}

// What a value guards is left behind, or sessions could nest without limit.
internal fn Personal.guard(edit self, values: [Personal]) {
  claim @is_guarding(old self, values)

  @guarded.append(values.map(value => Personal { hidden: value.hidden }))
}

// It has the same id as `earlier`, and guards what that did and then the values, in order.
internal spec fn Personal.is_guarding(self, earlier: Personal, values: [Personal]) -> Bool {
  expected = earlier.guarded + values
  @contents() == earlier.contents()
    and @guarded.size == expected.size
    and every at, value in expected { @guarded[at].contents() == value.contents() }
}

fn Personal.bytes(self) -> [u8] { reveal @hidden.exact.bytes }

// What was wrapped. Only claims can call this.
internal spec fn Personal.contents(self) -> [u8] { @bytes() }

// These five stay inside the package, since a caller could use them to guess a value.
internal fn Personal.occurs_in(self, searched: Searched) -> Bool {
  claim result == @is_found_in(searched.text.bytes)

  reveal @hidden.occurs_in(searched)
}

internal fn Personal.scan(self, searched: Searched) -> Scan {
  claim result.is_for(searched.text.bytes, @contents(), 0)

  reveal @hidden.scan(searched)
}

internal fn Personal.copy_end(self, searched: Searched, start: Size, edit scan: Scan) -> Int? {
  proved require start < searched.text.size and scan.is_for(searched.text.bytes, @contents(), start)

  claim scan.is_for(searched.text.bytes, @contents(), start + 1)
  claim is_longest_copy(result, searched.text.bytes, start, @contents())

  reveal @hidden.copy_end(searched, start, edit scan)
}

internal fn Personal.is_short(self) -> Bool {
  claim result == not is_long_value(@contents())

  not reveal @hidden.is_long
}

internal fn Personal.equals(self, bytes: [u8]) -> Bool { @bytes() == bytes }

internal spec fn Personal.is_found_in(self, text: [u8]) -> Bool { holds_copy(text, @contents()) }

// The text holds a copy of at least one of the values.
internal spec fn holds_any_copy(text: [u8], sought: [Personal]) -> Bool {
  any value in sought { value.is_found_in(text) }
}

// Returns "p_" and 16 letters, which hold the whole of a 64-bit keyed hash.
internal fn Personal.pseudonym(self, session: Personal, secret: Secret) -> Text {
  claim is_pseudonym(result)
  claim is_pseudonym_of(result.bytes, @contents(), session.contents(), secret)

  in_letters(secret.hash(hash_input(session.bytes(), @bytes())))
}

// The session's size comes first, or "ab" in session "1" would hash as "b" does in session "1a".
fn hash_input(session: [u8], value: [u8]) -> List<u8> {
  claim result == framed(session, value)

  var input = List<u8>()
  input.put_le64(u64(session.size))
  input.extend(session)
  input.extend(value)
  input
}

// There are no digits or vowels, so a pseudonym can't hold an account number or a name by chance.
const letters = "bcdfghjkmnpqrstv"

fn in_letters(hash: u64) -> Text {
  claim is_pseudonym(result) and has_letters_of(result, hash)

  var text = "p_"
  for digit in 0..16 { text.push(letters[Int((hash >> (4 * digit)) & 15)]) }

  text
}

internal spec fn is_pseudonym(text: Str) -> Bool {
  text.size == 18
    and text[0] == 'p'
    and text[1] == '_'
    and every at in 2..18 { is_consonant(text[at]) }
}

spec fn is_consonant(byte: u8) -> Bool { byte is 'b'..='z' and byte is not 'e' | 'i' | 'o' | 'u' }

internal spec fn is_pseudonym_of(text: [u8], value: [u8], session: [u8], secret: Secret) -> Bool {
  has_letters_of(text, secret.siphash_2_4(framed(session, value)))
}

// What's hashed: the session's size in eight bytes, and then all of the session and the value.
internal spec fn framed(session: [u8], value: [u8]) -> [u8] {
  u64.wrap(session.size).le_bytes()[..] + session + value
}

// Each letter stands for four bits of the hash, starting with the lowest.
internal spec fn has_letters_of(text: [u8], hash: u64) -> Bool {
  text.size == 18
    and every digit in 0..16 { text[2 + digit] == letters[Int((hash >> (4 * digit)) & 15)] }
}
