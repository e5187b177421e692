// Compares refusals with a plain reading of the rule for declared names, on generated nestings.

import pseudolog { Field, Logger, Unwrapped, wrap }
import system { FakeLog }
import pseudolog/field

with Log = FakeLog.new()

// There are few words, so that names often match, and they overlap in spelling.
table Word   | spelling: Literal | parts: List<Text> {
  mail       | "mail"            | ["mail"]
  email      | "email"           | ["email"]
  shouted    | "EMAIL"           | ["email"]
  user       | "User"            | ["user"]
  user_email | "user.Email"      | ["user", "email"]
}

type Layer = group(Word) | list(Word)
type Layers = List<Layer> where it.size <= 4
type Name = List<Word> where 1 <= it.size <= 2
type Names = List<Name> where it.size <= 6

// A value under `word`, inside `layers`, of which the innermost is first.
data Leaf { word: Word, layers: Layers, is_wrapped: Bool }
type Leaves = List<Leaf> where it.size <= 4

fn to_field(leaf: Leaf) -> Field {
  var made = if leaf.is_wrapped {
    field.personal(leaf.word.spelling, wrap("ann@example.com"))
  } else {
    field.text(leaf.word.spelling, "unwrapped")
  }

  for layer in leaf.layers {
    made = match layer {
      :group(word) => field.group(word.spelling, [made])
      :list(word) => field.list(word.spelling, [[], [made]])
    }
  }

  made
}

fn is_declared(leaf: Leaf, name: Name) -> Bool {
  var parts = copy leaf.word.parts
  for layer in leaf.layers {
    match layer {
      :group(word) | :list(word) => parts = word.parts + parts
    }
  }

  wanted = name.flat_map(word => word.parts)
  for start in 0..parts.size {
    if parts[start..].first_items(wanted.size) == wanted[..] { return true }
  }

  false
}

test "a line is refused just when a declared field is unwrapped" (names: Names, leaves: Leaves) {
  given = names.map(name => " " + name.map(word => word.spelling[..]).join("."))
  fields = leaves.map(leaf => to_field(leaf))
  with Logger = pseudolog.new(1h, given.map(name => name[..])) {
    if leaves.any(leaf => not leaf.is_wrapped and names.any(name => is_declared(leaf, name))) {
      expect pseudolog.info(wrap("session-1"), "seen", fields) fails Unwrapped { .. }
      expect Log.lines.is_empty()
    } else {
      pseudolog.info(wrap("session-1"), "seen", fields)
      expect Log.lines.size == 1
      expect Log.lines[0].count(`="p_`) == 1 + leaves.count(leaf => leaf.is_wrapped)
      expect Log.lines[0].count(`="unwrapped"`) == leaves.count(leaf => not leaf.is_wrapped)
    }
  }
}
