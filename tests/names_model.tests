// Compares refusals with a plain reading of the rule for declared names, on generated nestings.

import clock { FakeClock }
import pseudolog { Field, Logger, Unwrapped, wrap }
import system { FakeLog }
import pseudolog/field
import ./helpers { id, line_of }

with Log = FakeLog.new(), Clock = FakeClock { frozen: true }

// There are few words, so that names often match, and they overlap in spelling.
table Word   | spelling: Literal | parts: List<Text> {
  mail       | "mail"            | ["mail"]
  email      | "email"           | ["email"]
  shouted    | "EMAIL"           | ["email"]
  user       | "User"            | ["user"]
  user_email | "user.Email"      | ["user", "email"]
  spaced     | " email "         | ["email"]
  loose      | "user . mail."    | ["user", "mail", ""]
  numbered   | "user.2.mail"     | ["user", "2", "mail"]
  one        | "1"               | ["1"]
  two        | "2"               | ["2"]
  time       | "time"            | ["time"]
  field_time | "Field_time"      | ["field_time"]
}

type Layer = group(Word) | list(Word)
type Layers = List<Layer> where it.size <= 4
type Name = List<Word> where 1 <= it.size <= 2
type Names = List<Name> where it.size <= 6

// A value under `word`, inside `layers`, of which the innermost is first.
data Leaf { word: Word, layers: Layers, is_wrapped: Bool }
type Leaves = List<Leaf> where it.size <= 4

fn to_field(leaf: Leaf) -> Field {
  var made = if leaf.is_wrapped {
    field.personal(leaf.word.spelling, wrap("ann@example.com"))
  } else {
    field.text(leaf.word.spelling, "unwrapped")
  }

  for layer in leaf.layers {
    made = match layer {
      :group(word) => field.group(word.spelling, [made])
      :list(word) => field.list(word.spelling, [[], [made]])
    }
  }

  made
}

// The parts of a leaf's name, apart from its lists' positions.
fn parts_of(leaf: Leaf) -> List<Text> {
  var parts = copy leaf.word.parts
  for layer in leaf.layers {
    match layer {
      :group(word) | :list(word) => parts = word.parts + parts
    }
  }

  parts
}

fn is_word(part: Str) -> Bool { part is not "" | "1" | "2" }

fn has_in_a_row(parts: [Text], wanted: [Text]) -> Bool {
  for start in 0..parts.size {
    if parts[start..].first_items(wanted.size) == wanted { return true }
  }

  false
}

fn is_declared(leaf: Leaf, name: Name) -> Bool {
  if name == [:field_time] and leaf.word == :time and leaf.layers.is_empty() { return true }
  wanted = name.flat_map(word => word.parts)
  if not wanted.any(is_word) { return has_in_a_row(parts_of(leaf), wanted) }
  has_in_a_row(parts_of(leaf).filter(is_word), wanted.filter(is_word))
}

test "a line is refused just when a declared field is unwrapped" (names: Names, leaves: Leaves) {
  given = names.map(name => " " + name.map(word => word.spelling[..]).join("."))
  fields = leaves.map(leaf => to_field(leaf))
  with Logger = pseudolog.new(1h, given.map(name => name[..])) {
    if leaves.any(leaf => not leaf.is_wrapped and names.any(name => is_declared(leaf, name))) {
      expect pseudolog.info(wrap(id), "seen", fields) fails Unwrapped { .. }
      expect Log.lines.is_empty()
    } else {
      line = line_of(:plain, wrap(id), fields)
      expect line.count(`="p_`) == 1 + leaves.count(leaf => leaf.is_wrapped)
      expect line.count(`="unwrapped"`) == leaves.count(leaf => not leaf.is_wrapped)
    }
  }
}

// A name that has no word can't tell a list's position from its other numbers, as NOTES.md says.
test "declaring the name that a value was written under stops it being written" (leaf: Leaf) {
  if not parts_of(leaf).any(is_word) { return }
  fields = [to_field(Leaf { ..leaf, is_wrapped: false })]
  line = with Logger = pseudolog.new(1h, []) { line_of(:plain, wrap(id), fields) }
  after_session = line.cut_text(`session="`).1?.cut_text(`" `).1
  name = after_session?.strip_suffix(`="unwrapped"`) else panic("the line has no such field")
  with Logger = pseudolog.new(1h, [name]) {
    expect pseudolog.info(wrap(id), "seen", fields) fails Unwrapped { name }
  }
}
