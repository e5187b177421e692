// Which names can be declared, and which unwrapped fields they refuse.

import clock { FakeClock }
import logging
import pseudolog { Field, InvalidName, InvalidRotation, Logger, Unwrapped, debug, info, new, wrap }
import system { FakeLog }
import unicode
import pseudolog/field
import ./helpers { Format, id, line_of, pseudonym, signed_in, value_in }

with Log = FakeLog.new(),
  Clock = FakeClock { frozen: true },
  Logger = new(1h, ["email", " Address", "buyer.name"])

// Declaring a name.

test "a list or a pattern isn't accepted as a name" {
  name = each(
    "email,address",
    "email;address",
    "email|address",
    "address.*",
    "e?mail",
    "to[0].name",
    `"email"`,
    "'email'",
    `adr\u00e8sse`,
    "email\naddress",
  )

  expect new(1h, [name]) fails InvalidName { name }
}

// This goes past ASCII, to the control characters that aren't in it.
test "each character is accepted or refused in a declared name, wherever it is" {
  code = each(0..256)
  character = Char.of(u32(code)) else panic("it's below the surrogates")
  (before, after) = each(("to", "name"), ("", "name"), ("to", ""), ("", ""))
  name = "{before}{character}{after}"
  is_trimmed = (before == "" or after == "") and "\t\n\u{c}\r".contains("{character}")
  is_control = code < 32 or code == 127
  if (is_control and not is_trimmed) or `,;|*?[]"'\`.contains("{character}") {
    expect new(1h, ["email", name]) fails InvalidName { name }
  } else {
    expect new(1h, ["email", name]) succeeds
  }
}

test "the first bad name is reported, as it was given" {
  expect new(1h, ["email", " to.*.name ", "a,b"]) fails InvalidName { name: " to.*.name " }
  expect "{InvalidName { name: " to.*.name " }}"
    == "can't declare the name  to.*.name : give each name by itself, with dots and no patterns"
}

test "a bad rotation is reported before a bad name" {
  expect new(0s, ["a,b"]) fails InvalidRotation { rotation: 0s }
}

test "a name that has no refused character is accepted, and taken literally"
    with Logger = new(1h, ["email\r\n", "home address", "$name", "user:id", "adrèsse", ""]) {
  name: Literal = each("email", "home address", "$name", "user:id", "adrèsse")
  unwrapped = field.text(name, "ann@example.com")
  expect info(wrap(id), "seen", [unwrapped]) fails Unwrapped { name }
  expect Log.lines.is_empty()
  expect line_of(:plain, wrap(id), [field.text("note", "ann@example.com")])
    .ends_with(` note="ann@example.com"`)
}

test "a field may have a name that can't be declared" with Logger = new(1h, ["email"]) {
  expect line_of(:plain, wrap(id), [field.text("a,b", "ann@example.com")])
    .ends_with(` a,b="ann@example.com"`)
}

// Refusing a field.

test "a declared field that arrives unwrapped is refused, and nothing is written" {
  (unwrapped, name) = each(
    (field.text("email", "ann@example.com"), "email"),
    (field.text("email", ""), "email"),
    (field.number("EMAIL", 7), "EMAIL"),
    (field.text("user.email", "ann@example.com"), "user.email"),
    (field.group("user", [field.text("email", "ann@example.com")]), "user.email"),
    (field.group("address", [field.text("city", "Leeds")]), "address.city"),
    (field.list("address", [[field.text("line", "1 Elm Row")]]), "address.0.line"),
    (field.list("Buyer", [[], [field.text("name", "Ann")]]), "Buyer.1.name"),
  )

  fields = [field.number("cents", 1), unwrapped]
  expect info(wrap(id), "seen", fields) fails Unwrapped { name }
  expect Log.lines.is_empty()
}

test "a name that only resembles a declared one is accepted" {
  info(wrap(id), "seen", [
    field.number("emails_sent", 2),
    field.text("name", "checkout"),
    field.group("buyer", [field.text("plan", "team")]),
    field.group("address", [field.personal("city", wrap("Leeds"))]),
  ])

  expect Log.lines.size == 1
}

test "each of a thousand declared names is refused" {
  at = each(0, 1, 2, 3, 4, 500, 999)
  var names = List.filled_by(999, n => "other{n}")
  names.insert(at, "phone")
  with Logger = new(1h, names.map(name => name[..])) {
    expect info(wrap(id), "seen", [field.text("phone", "555")]) fails Unwrapped { .. }
  }
}

test "a field is refused even at a level that's turned off" {
  with Log = logging.JsonLogger.new(min_level: :info) {
    expect debug(wrap(id), "seen", [field.text("email", "a@b.c")]) fails Unwrapped { .. }
  }
}

test "an excerpt under a declared name is refused, even at a level that's turned off" {
  fields = [field.excerpt("email", each("ann@example.com", "hello"))]
  expect info(signed_in(), "seen", fields) fails Unwrapped { name: "email" }
  with Log = logging.JsonLogger.new(min_level: :info) {
    expect debug(signed_in(), "seen", fields) fails Unwrapped { name: "email" }
  }

  expect Log.lines.is_empty()
}

test "a blank excerpt under a declared name is refused" {
  fields = [field.excerpt("email", "\n")]
  expect info(signed_in(), "seen", fields) fails Unwrapped { name: "email" }
  expect Log.lines.is_empty()
}

test "a declared position covers the others, even if they're spelled out in a name"
    with Logger = new(1h, ["to.0.name"]) {
  unwrapped = each(
    field.text("to.1.name", "Ann"),
    field.group("to", [field.group("1", [field.text("name", "Ann")])]),
  )

  expect info(wrap(id), "seen", [unwrapped]) fails Unwrapped { name: "to.1.name" }
}

// Declaring a name that was copied from a line.

test "a declared name that's copied from a line covers every position of its list"
    with Logger = new(1h, ["to.0.name", "line.1", "7"]) {
  (unwrapped, name) = each(
    (field.list("to", [[field.text("name", "Ann")]]), "to.0.name"),
    (field.list("to", [[], [field.text("name", "Ann")]]), "to.1.name"),
    (field.text("to.0.name", "Ann"), "to.0.name"),
    (field.list("line", [[field.text("street", "Elm Row")]]), "line.0.street"),
    (field.text("7", "Ann"), "7"),
  )

  expect info(wrap(id), "seen", [unwrapped]) fails Unwrapped { name }
  info(wrap(id), "seen", [field.list("to", [[field.text("plan", "team")]])])
  expect Log.lines.size == 1
}

test "a name is refused when it's declared just as a line writes it" {
  (unwrapped, name) = each(
    (field.list("orders", [[field.text("line.1.street", "Elm Row")]]), "orders.0.line.1.street"),
    (field.list("line.1", [[field.text("street", "Elm Row")]]), "line.1.0.street"),
    (field.text("email ", "ann@example.com"), "email "),
  )

  with Logger = new(1h, [name]) {
    expect info(wrap(id), "seen", [unwrapped]) fails Unwrapped { name }
  }
}

// Returns what a line shows as the name of a field whose value is "unwrapped".
fn name_in_line(format: Format, unwrapped: Field) -> Text {
  line = with Logger = new(1h, []) { line_of(format, wrap(id), [unwrapped]) }
  name = match format {
    :plain => line.cut_text(`session="`).1?.cut_text(`" `).1?.strip_suffix(`="unwrapped"`)
    :json => line.cut_text(`"session":"`).1?.cut_text(`","`).1?.strip_suffix(`":"unwrapped"}`)
  }

  name else panic("the line has no such field")
}

// A name that's copied from a line either stops the logger from starting, or protects its field.
fn expect_copy_protects(format: Format, unwrapped: Field) {
  name = name_in_line(format, unwrapped)
  if not name.chars.any(character => unicode.is_letter(character)) { return }
  logger = new(1h, [name]) catch InvalidName(_) { return }
  with Logger = logger {
    expect line_of(format, wrap(id), [unwrapped]) fails Unwrapped { .. }
  }

  expect Log.lines.is_empty()
}

// A line writes most of these differently from the code, with an escape or a prefix.
fn awkward_name() -> Literal {
  each(
    "adrèsse",
    "a\tb",
    "\temail",
    "email\n",
    "email\u{b}",
    "a\u{7f}b",
    "a\u{85}b",
    "a\u{2028}b",
    `a\b`,
    `"email"`,
    `"session"`,
    `"a`,
    "a,b",
    "a=b",
    "home address",
    "at",
    "period",
    "session",
    "time",
    "level",
    "msg",
  )
}

test "an awkward name that's copied from a line never silently misses its field" {
  inner = field.text(awkward_name(), "unwrapped")
  expect_copy_protects(each(Format.all), match each(0..3) {
    0 => inner
    1 => field.group(awkward_name(), [inner])
    else => field.list(awkward_name(), [[inner]])
  })
}

type Nesting = group(Literal) | list(Literal)
type Nestings = List<Nesting> where it.size <= 3

test "no name that's copied from a line silently misses its field, at any depth" (
  format: Format,
  name: Literal,
  nestings: Nestings,
) {
  var made = field.text(name, "unwrapped")
  for nesting in nestings {
    made = match nesting {
      :group(outer) => field.group(outer, [made])
      :list(outer) => field.list(outer, [[made]])
    }
  }

  expect_copy_protects(format, made)
}

// Declaring a name that a line writes with `field_` in front.

test "a name that has the line's prefix covers the field that gets it"
    with Logger = new(1h, ["field_session"]) {
  name: Literal = each("session", "field_session")
  unwrapped = field.text(name, "ann@example.com")
  expect info(wrap(id), "seen", [unwrapped]) fails Unwrapped { name }
  expect Log.lines.is_empty()
  line = line_of(:plain, wrap(id), [field.personal("session", wrap("ann@example.com"))])
  expect value_in(line, "field_session") == pseudonym("ann@example.com")
}

test "a name that has the line's prefix doesn't cover a field that doesn't get it"
    with Logger = new(1h, ["field_session"]) {
  (unwrapped, name) = each(
    (field.group("buyer", [field.text("session", "ann@example.com")]), "buyer.session"),
    (field.group("session", [field.text("id", "ann@example.com")]), "session.id"),
    (field.text("Session", "ann@example.com"), "Session"),
  )

  expect line_of(:plain, wrap(id), [unwrapped]).ends_with(" {name}=\"ann@example.com\"")
}

test "a name that has the JSON log's prefix covers its field in any log, at any level"
    with Logger = new(1h, ["FIELD_TIME"]) {
  (session, fields) = (wrap(id), [field.number("time", 5)])
  expect info(session, "seen", fields) fails Unwrapped { name: "time" }
  with Log = logging.JsonLogger.new(min_level: :info) {
    expect info(session, "seen", fields) fails Unwrapped { name: "time" }
    expect debug(session, "seen", fields) fails Unwrapped { name: "time" }
  }

  expect Log.lines.is_empty()
  expect line_of(:plain, session, [field.number("level", 5)]).ends_with(" level=5")
}

fn prefixed_name() -> Literal { each("at", "period", "session", "time", "level", "msg") }

fn is_refused(format: Format, declared: Str, unwrapped: Field) -> Bool {
  with Logger = new(1h, [declared]) {
    _ = line_of(format, wrap(id), [unwrapped]) catch Unwrapped(_) { return true }
  }

  false
}

test "each prefixed name, in any case, covers its own field and none of the other five" {
  (meant, name) = (prefixed_name(), prefixed_name())
  declared = each("field_{meant}", " Field_{meant.upper_ascii()}\n")
  expect is_refused(each(Format.all), declared, field.number(name, 5)) == (name == meant)
}

test "a prefixed name doesn't cover a nested field" {
  name = prefixed_name()
  unwrapped = each(
    field.group("buyer", [field.number(name, 5)]),
    field.group("", [field.number(name, 5)]),
    field.list("0", [[field.number(name, 5)]]),
    field.group(name, [field.number("id", 5)]),
    field.group(name, [field.number("", 5)]),
    field.list(name, [[field.number(name, 5)]]),
  )

  expect not is_refused(each(Format.all), "field_{name}", unwrapped)
}

test "the prefix means nothing unless both names are spelled exactly" {
  (declared, name): (Str, Literal) = each(
    ("field_session", "SESSION"),
    ("field_session", " session"),
    ("field_session", "session.0"),
    ("field_session", `"session"`),
    ("field_session.", "session"),
    ("field_session.0", "session"),
    ("buyer.field_session", "session"),
    ("field_field_session", "field_session"),
    ("field_email", "email"),
    ("session", "field_session"),
  )

  expect not is_refused(each(Format.all), declared, field.number(name, 5))
}
