// Builds a line's log record, and hands it to the standard log.

import system { LogField, LogLevel, LogRecord, LogValue }
import ./entry { Entry, Plain }
import ./excerpt { is_excerpt, is_scrubbed }
import ./finding { Finding, are_findings, masked_values, sought_values }
import ./keyring { Secret }
import ./mask { is_any_mask, is_mask, mask_for }
import ./personal { Personal, holds_any_copy }
import ./spacing { evened, is_one_line }

// When a line was logged. There's no secret if the clock has gone back to a forgotten period.
internal data Stamp { time: Moment, period: Int, secret: Secret? }

// The fields that begin each line.
const own_names: List<Text> = ["at", "period", "session"]

// The names that a line may write with `field_` in front. The JSON log does that to the last three.
internal const prefixed_names: List<Text> = own_names + ["time", "level", "msg"]

// Writes one record. `findings` is what `finding.search` returned for the session and the entries.
internal fn write(
  level: LogLevel,
  message: Literal,
  take stamp: Stamp,
  session: Personal,
  entries: [Entry],
  findings: [Finding],
) uses Log {
  proved require are_findings(findings, session, entries)

  claim Log.record.calls.size == 1
  claim never uses Log except [Log.record]
  claim before Log.record(record) { record.level == level and record.message == as_line(message) }
  claim before Log.record(record) { begins_with_own_fields(record.fields, old stamp) }
  claim before Log.record(record) { follows_rules(record.fields, session, entries, old stamp) }
  claim before Log.record(record) { shows_no_copy(record.fields, session, entries) }
  claim before Log.record(record) { keeps_what_has_no_copy(record.fields, session, entries) }
  claim before Log.record(record) { has_one_line_excerpts(record.fields, entries) }

  head = Head.new(stamp, session)
  names = entries.map(entry => written_name(entry.name))
  values = masked_values(entries, findings, session, stamp.secret)

  // The log may block for any length of time, and mustn't keep the secret alive while it does.
  drop(stamp)

  fields = log_fields(head, names, values)

  // By default, a record would cut each text at 1,000 bytes.
  Log.record(LogRecord("{message}", level, fields, :event, max_text_bytes: 1 << 56))
}

// The values of the fields that begin each line.
data Head { time: Text, period: Int, session: Text }

// A session can outlast a period, so its real id would link its pseudonyms across periods.
fn Head.new(stamp: Stamp, session: Personal) -> Head {
  Head {
    time: "{stamp.time}",
    period: stamp.period,
    session: mask_for(session, session, stamp.secret),
  }
}

fn log_fields(head: Head, names: [LogLine], values: [Plain]) -> List<LogField> {
  require names.size == values.size

  var fields: List<LogField> = [
    LogField.text("at", head.time),
    LogField.number("period", head.period),
    LogField.text("session", head.session),
  ]

  spec own = fields
  for at, value in values {
    invariant fields.size == 3 + at and every done in 0..3 { identical(fields[done], own[done]) }
    invariant every done in 0..at {
      fields[3 + done].name == names[done] and is_unchanged(fields[3 + done].value, values[done])
    }

    fields.push(log_field(names[at], value))
  }

  fields
}

// The standard log gives a field called time, level or msg the same prefix.
fn written_name(name: LogLine) -> LogLine {
  claim not is_own_name(result)
  claim if not is_own_name(name.unquoted()) { result == name }

  if own_names.has(name.unquoted()) { "field_{name}" } else { name }
}

fn log_field(name: LogLine, value: Plain) -> LogField {
  claim result.name == name and is_unchanged(result.value, value)

  match value {
    :text(text) | :excerpt(text) => LogField.text(name, text)
    :number(number) => LogField.number(name, number)
  }
}

// A line begins with its time, its period and its session, and no other field has their names.
spec fn begins_with_own_fields(fields: [LogField], stamp: Stamp) -> Bool {
  fields.size >= 3
    and fields[0].value is :text(time_text)
    and time_text == "{stamp.time}"
    and fields[1].value is :number(period_number)
    and period_number == stamp.period
    and every at, field in fields {
      (field.name == "at") == (at == 0)
        and (field.name == "period") == (at == 1)
        and (field.name == "session") == (at == 2)
    }
}

// The session is masked, and the caller's fields follow in order, each with its value or a mask.
spec fn follows_rules(
  fields: [LogField],
  session: Personal,
  entries: [Entry],
  stamp: Stamp,
) -> Bool {
  (sought, secret) = (sought_values(session, entries), stamp.secret)
  fields.size == 3 + entries.size
    and every at, entry in entries { fields[3 + at].name == written_name(entry.name) }
    and is_mask_of(fields[2].value, session.contents(), session, secret)
    and every at, entry in entries {
      written = fields[3 + at].value
      match entry.value {
        :wrapped(value) => is_mask_of(written, value.contents(), session, secret)
        :plain(:excerpt(given)) =>
          written is :text(text) and is_excerpt(text, given, sought, session, secret)
        :plain(plain) => if holds_any_copy(plain.as_read(), sought) {
          is_mask_of(written, plain.as_read(), session, secret)
        } else {
          is_unchanged(written, plain)
        }
      }
    }
}

// Whoever reads the log finds no sought value in the session or in any of the caller's fields, nor
// between an excerpt's masks.
spec fn shows_no_copy(fields: [LogField], session: Personal, entries: [Entry]) -> Bool {
  sought = sought_values(session, entries)
  fields.size == 3 + entries.size and every at in 2..fields.size {
    match fields[at].value {
      :text(text) | :line(text) => is_any_mask(text)
        or not holds_any_copy(text.bytes, sought)
        or (at >= 3
          and entries[at - 3].value is :plain(:excerpt(given))
          and is_scrubbed(text, given, sought))
      :number(number) => not holds_any_copy(signed_decimal(number), sought)
    }
  }
}

// What holds no copy is never changed, apart from an excerpt's white space.
spec fn keeps_what_has_no_copy(fields: [LogField], session: Personal, entries: [Entry]) -> Bool {
  sought = sought_values(session, entries)
  fields.size == 3 + entries.size and every at, entry in entries {
    if entry.value is :plain(plain) and not holds_any_copy(plain.as_read(), sought) {
      written = fields[3 + at].value
      if plain is :excerpt(given) {
        written is :text(text) and text.bytes == evened(given.bytes, 0, given.size)
      } else {
        is_unchanged(written, plain)
      }
    }
  }
}

// Every excerpt is one line of plain words.
spec fn has_one_line_excerpts(fields: [LogField], entries: [Entry]) -> Bool {
  fields.size == 3 + entries.size and every at, entry in entries {
    if entry.value is :plain(:excerpt(_)) {
      fields[3 + at].value is :text(text) and is_one_line(text.bytes)
    }
  }
}

spec fn is_mask_of(written: LogValue, value: [u8], session: Personal, secret: Secret?) -> Bool {
  written is :text(text) and is_mask(text, value, session, secret)
}

spec fn is_unchanged(written: LogValue, plain: Plain) -> Bool {
  match plain {
    :text(given) | :excerpt(given) => written is :text(text) and text == given
    :number(given) => written is :number(number) and number == given
  }
}

// Only claims call this. It's ordinary code because a spec function can't make a LogLine.
internal fn as_line(text: Literal) -> LogLine { "{text}" }

spec fn is_own_name(name: Str) -> Bool { name == "at" or name == "period" or name == "session" }
