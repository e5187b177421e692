// Compares refusals with a plain reading of the rule for declared names, on generated nestings.

import logging
import pseudolog { Field, InvalidName, Logger, Unwrapped, wrap }
import system { FakeLog }
import unicode
import pseudolog/field

with Log = FakeLog.new()

// There are few words, so that names often match, and they overlap in spelling.
table Word   | spelling: Literal | parts: List<Text> {
  mail       | "mail"            | ["mail"]
  email      | "email"           | ["email"]
  shouted    | "EMAIL"           | ["email"]
  user       | "User"            | ["user"]
  user_email | "user.Email"      | ["user", "email"]
  spaced     | " email "         | ["email"]
  loose      | "user . mail."    | ["user", "mail", ""]
  numbered   | "user.2.mail"     | ["user", "2", "mail"]
  one        | "1"               | ["1"]
  two        | "2"               | ["2"]
  time       | "time"            | ["time"]
  field_time | "Field_time"      | ["field_time"]
}

type Layer = group(Word) | list(Word)
type Layers = List<Layer> where it.size <= 4
type Name = List<Word> where 1 <= it.size <= 2
type Names = List<Name> where it.size <= 6

// A value under `word`, inside `layers`, of which the innermost is first.
data Leaf { word: Word, layers: Layers, is_wrapped: Bool }
type Leaves = List<Leaf> where it.size <= 4

fn to_field(leaf: Leaf) -> Field {
  var made = if leaf.is_wrapped {
    field.personal(leaf.word.spelling, wrap("ann@example.com"))
  } else {
    field.text(leaf.word.spelling, "unwrapped")
  }

  for layer in leaf.layers {
    made = match layer {
      :group(word) => field.group(word.spelling, [made])
      :list(word) => field.list(word.spelling, [[], [made]])
    }
  }

  made
}

// The parts of a leaf's name, apart from its lists' positions.
fn parts_of(leaf: Leaf) -> List<Text> {
  var parts = copy leaf.word.parts
  for layer in leaf.layers {
    match layer {
      :group(word) | :list(word) => parts = word.parts + parts
    }
  }

  parts
}

fn is_word(part: Str) -> Bool { part is not "" | "1" | "2" }

fn has_in_a_row(parts: [Text], wanted: [Text]) -> Bool {
  for start in 0..parts.size {
    if parts[start..].first_items(wanted.size) == wanted { return true }
  }

  false
}

fn is_declared(leaf: Leaf, name: Name) -> Bool {
  if name == [:field_time] and leaf.word == :time and leaf.layers.is_empty() { return true }
  wanted = name.flat_map(word => word.parts)
  if not wanted.any(is_word) { return has_in_a_row(parts_of(leaf), wanted) }
  has_in_a_row(parts_of(leaf).filter(is_word), wanted.filter(is_word))
}

test "a line is refused just when a declared field is unwrapped" (names: Names, leaves: Leaves) {
  given = names.map(name => " " + name.map(word => word.spelling[..]).join("."))
  fields = leaves.map(leaf => to_field(leaf))
  with Logger = pseudolog.new(1h, given.map(name => name[..])) {
    if leaves.any(leaf => not leaf.is_wrapped and names.any(name => is_declared(leaf, name))) {
      expect pseudolog.info(wrap("session-1"), "seen", fields) fails Unwrapped { .. }
      expect Log.lines.is_empty()
    } else {
      pseudolog.info(wrap("session-1"), "seen", fields)
      expect Log.lines.size == 1
      expect Log.lines[0].count(`="p_`) == 1 + leaves.count(leaf => leaf.is_wrapped)
      expect Log.lines[0].count(`="unwrapped"`) == leaves.count(leaf => not leaf.is_wrapped)
    }
  }
}

// A name that has no word can't tell a list's position from its other numbers, as NOTES.md says.
test "declaring the name that a value was written under stops it being written" (leaf: Leaf) {
  if not parts_of(leaf).any(is_word) { return }
  fields = [to_field(Leaf { ..leaf, is_wrapped: false })]
  with Logger = pseudolog.new(1h, []) { pseudolog.info(wrap("session-1"), "seen", fields) }
  after_session = Log.lines[0].cut_text(`session="`).1?.cut_text(`" `).1
  name = after_session?.strip_suffix(`="unwrapped"`) else panic("the line has no such field")
  with Logger = pseudolog.new(1h, [name]) {
    expect pseudolog.info(wrap("session-1"), "seen", fields) fails Unwrapped { name }
  }
}

// This goes past ASCII, to the control characters that aren't in it.
test "each character is accepted or refused in a declared name, wherever it is" {
  code = each(0..256)
  character = Char.of(u32(code)) else panic("it's below the surrogates")
  (before, after) = each(("to", "name"), ("", "name"), ("to", ""), ("", ""))
  name = "{before}{character}{after}"
  is_trimmed = (before == "" or after == "") and "\t\n\u{c}\r".contains("{character}")
  is_control = code < 32 or code == 127
  if (is_control and not is_trimmed) or `,;|*?[]"'\`.contains("{character}") {
    expect pseudolog.new(1h, ["email", name]) fails InvalidName { name }
  } else {
    expect pseudolog.new(1h, ["email", name]) succeeds
  }
}

type Format = plain | json

fn log_as(format: Format, fields: [Field]) {
  match format {
    :plain => pseudolog.info(wrap("session-1"), "seen", fields)
    :json => with Log = logging.JsonLogger.new() {
      pseudolog.info(wrap("session-1"), "seen", fields)
    }
  }
}

// Returns what a line shows as the name of a field whose value is "unwrapped".
fn name_in_line(format: Format, unwrapped: Field) -> Text {
  with Logger = pseudolog.new(1h, []) { log_as(format, [unwrapped]) }
  line = Log.lines.pop() else panic("nothing was logged")
  name = match format {
    :plain => line.cut_text(`session="`).1?.cut_text(`" `).1?.strip_suffix(`="unwrapped"`)
    :json => line.cut_text(`"session":"`).1?.cut_text(`","`).1?.strip_suffix(`":"unwrapped"}`)
  }

  name else panic("the line has no such field")
}

// A name that's copied from a line either stops the logger from starting, or protects its field.
fn expect_copy_protects(format: Format, unwrapped: Field) {
  name = name_in_line(format, unwrapped)
  if not name.chars.any(character => unicode.is_letter(character)) { return }
  logger = pseudolog.new(1h, [name]) catch InvalidName(_) { return }
  with Logger = logger { expect log_as(format, [unwrapped]) fails Unwrapped { .. } }
  expect Log.lines.is_empty()
}

// A line writes most of these differently from the code, with an escape or a prefix.
fn awkward_name() -> Literal {
  each(
    "adrèsse",
    "a\tb",
    "\temail",
    "email\n",
    "email\u{b}",
    "a\u{7f}b",
    "a\u{85}b",
    "a\u{2028}b",
    `a\b`,
    `"email"`,
    `"session"`,
    `"a`,
    "a,b",
    "a=b",
    "home address",
    "at",
    "period",
    "session",
    "time",
    "level",
    "msg",
  )
}

test "a name that's copied from a line never silently misses its field" {
  inner = field.text(awkward_name(), "unwrapped")
  expect_copy_protects(each(Format.all), match each(0..3) {
    0 => inner
    1 => field.group(awkward_name(), [inner])
    else => field.list(awkward_name(), [[inner]])
  })
}

type Nesting = group(Literal) | list(Literal)
type Nestings = List<Nesting> where it.size <= 3

test "nor does a copy of any other name, at any depth" (
  format: Format,
  name: Literal,
  nestings: Nestings,
) {
  var made = field.text(name, "unwrapped")
  for nesting in nestings {
    made = match nesting {
      :group(outer) => field.group(outer, [made])
      :list(outer) => field.list(outer, [[made]])
    }
  }

  expect_copy_protects(format, made)
}

fn prefixed_name() -> Literal { each("at", "period", "session", "time", "level", "msg") }

fn is_refused(format: Format, declared: Str, unwrapped: Field) -> Bool {
  with Logger = pseudolog.new(1h, [declared]) {
    log_as(format, [unwrapped]) catch Unwrapped(_) { return true }
  }

  false
}

test "each prefixed name, in any case, covers its own field and none of the other five" {
  (meant, name) = (prefixed_name(), prefixed_name())
  declared = each("field_{meant}", " Field_{meant.upper_ascii()}\n")
  expect is_refused(each(Format.all), declared, field.number(name, 5)) == (name == meant)
}

test "a prefixed name doesn't cover a nested field" {
  name = prefixed_name()
  unwrapped = each(
    field.group("buyer", [field.number(name, 5)]),
    field.group("", [field.number(name, 5)]),
    field.list("0", [[field.number(name, 5)]]),
    field.group(name, [field.number("id", 5)]),
    field.group(name, [field.number("", 5)]),
    field.list(name, [[field.number(name, 5)]]),
  )

  expect not is_refused(each(Format.all), "field_{name}", unwrapped)
}

test "the prefix means nothing unless both names are spelled exactly" {
  (declared, name): (Str, Literal) = each(
    ("field_session", "SESSION"),
    ("field_session", " session"),
    ("field_session", "session.0"),
    ("field_session", `"session"`),
    ("field_session.", "session"),
    ("field_session.0", "session"),
    ("buyer.field_session", "session"),
    ("field_field_session", "field_session"),
    ("field_email", "email"),
    ("session", "field_session"),
  )

  expect not is_refused(each(Format.all), declared, field.number(name, 5))
}
