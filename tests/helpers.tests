// The one way in which tests log a line, read a field back and get a value's pseudonym.

import clock { FakeClock }
import json
import logging
import pseudolog { Field, Personal, guard, wrap }
import system { FakeLog }
import pseudolog/field

// A file that calls these helpers has to provide the same two fakes, and a logger. The clock starts
// at 2027-03-01T09:00:00Z, which is the start of an hour.
with Log = FakeLog.new(), Clock = FakeClock { frozen: true }

// The session's id, wherever a test doesn't need another.
pub const id = "6f1c0a9e52d7"

pub const hour_ms = 3_600_000
pub const bounce = "550 no such mailbox ann@example.com"

pub type Format = plain | json

pub fn guarding(values: [Str]) -> Personal { guard(wrap(id), values.map(value => wrap(value))) }

// Returns a session that guards Ann's email and address, and then any other values.
pub fn signed_in(others: [Str] = []) -> Personal {
  guarding(["ann@example.com", "1 Elm Row"] + others)
}

// Logs one line, and takes it back out of the log.
pub fn line_of(format: Format, session: Personal, fields: [Field]) -> Text {
  earlier = Log.lines.size
  match format {
    :plain => pseudolog.info(session, "seen", fields)
    :json => with Log = logging.JsonLogger.new() { pseudolog.info(session, "seen", fields) }
  }

  expect Log.lines.size == earlier + 1
  Log.lines.remove(earlier)
}

// Reads a text or a number from a line in either format. A plain line's escapes aren't decoded.
pub fn value_in(line: Str, name: Str) -> Text {
  if line.starts_with("\{") {
    parsed = json.parse_with(line, json.Options { allow_duplicates: true })
    return match parsed.member(name) {
      :text(value) | :number(value) => value
      else => panic("the line has no {name}")
    }
  }

  after = line.cut_text(" {name}=").1 else panic("the line has no {name}")
  after.strip_prefix(`"`)?.cut('"').0 else after.cut(' ').0
}

// Returns what's written for the field `reply`. A plain line has to agree with a JSON one, unless
// it needs escapes.
pub fn reply_of(session: Personal, fields: [Field]) -> Text {
  reply = value_in(line_of(:json, session, fields), "reply")
  if not reply.has_controls() and not reply.has('\\') and not reply.has('"') {
    expect value_in(line_of(:plain, session, fields), "reply") == reply
  }

  reply
}

// Returns what the value is written as when it's a wrapped field.
pub fn pseudonym(value: Str, session_id: Str = id) -> Text {
  reply_of(wrap(session_id), [field.personal("reply", wrap(value))])
}

pub fn as_text(session: Personal, text: Str) -> Text {
  reply_of(session, [field.text("reply", text)])
}

pub fn as_excerpt(session: Personal, text: Str) -> Text {
  reply_of(session, [field.excerpt("reply", text)])
}

// This needs a logger whose rotation is an hour.
pub fn go_back_to_a_forgotten_period() {
  _ = pseudonym("now")
  Clock.ms += hour_ms
  _ = pseudonym("later")
  Clock.ms -= hour_ms
}
