// Turns a line's entries into a log record, with a pseudonym in place of each wrapped value.

part proofs/line

import system { LogField, LogLevel, LogRecord, LogValue }
import ./excerpt {
  Cut, cut_at_copies, is_cut, is_excerpt, is_scrubbed, joining_follows_rules, must_go_whole,
}
import ./keyring { Secret }
import ./mask { is_any_mask, is_mask, mask_for }
import ./name_path { NamePath }
import ./personal { Personal, has_copy }
import ./searched { Searched }
import ./spacing { evened, is_one_line }

internal type Plain = text(Text) | number(Int) | excerpt(Text)
internal type Value = wrapped(Personal) | plain(Plain)

// `name` is what's written, such as `Copies.0.to`. `path` is what's matched against the names that
// are declared personal.
internal data Entry { name: LogLine, path: NamePath, value: Value }

// When a line was logged. There's no secret if the clock has gone back to a forgotten period.
internal data Stamp { time: Moment, period: Int, secret: Secret? }

// The fields that begin each line.
const own_names: List<Text> = ["at", "period", "session"]

// The names that a line may write with `field_` in front. The JSON log does that to the last three.
internal const prefixed_names: List<Text> = own_names + ["time", "level", "msg"]

// What the search decided for one value. An excerpt that isn't replaced whole is cut at its copies.
internal type Finding = kept | whole | cut(Cut)

// This can take seconds, so it comes before the line is given a secret that it would keep alive.
internal fn search(session: Personal, entries: [Entry]) -> List<Finding> {
  claim are_findings(result, session, entries)

  wrapped =
    entries.filter_map(entry => if entry.value is :wrapped(value) { some(value) } else { none })
  sought = [session] + session.guarded + wrapped
  entries.map(entry => finding_for(entry.value, sought))
}

internal fn write(
  level: LogLevel,
  message: Literal,
  take stamp: Stamp,
  session: Personal,
  entries: [Entry],
  findings: [Finding],
) uses Log {
  spec sought = sought_values(session, entries)
  spec given_stamp = old stamp

  proved require are_findings(findings, session, entries)

  claim Log.record.calls.size == 1
  claim never uses Log except [Log.record]
  claim before Log.record(record) { record.level == level and record.message == as_line(message) }

  // A line begins with its time, its period and its session, and no other field has their names.
  claim before Log.record(record) {
    record.fields.size >= 3
      and record.fields[0].value is :text(time_text)
      and time_text == "{given_stamp.time}"
      and record.fields[1].value is :number(period_number)
      and period_number == given_stamp.period
      and every at, field in record.fields {
        (field.name == "at") == (at == 0)
          and (field.name == "period") == (at == 1)
          and (field.name == "session") == (at == 2)
      }
  }

  // The caller's fields follow in order, each with its value or a mask of it.
  claim before Log.record(record) {
    record.fields.size == 3 + entries.size
      and every at, entry in entries { record.fields[3 + at].name == written_name(entry.name) }
      and is_mask_of(record.fields[2].value, session.contents(), session, given_stamp.secret)
      and every at, entry in entries {
        written = record.fields[3 + at].value
        match entry.value {
          :wrapped(value) => is_mask_of(written, value.contents(), session, given_stamp.secret)
          :plain(:excerpt(given)) =>
            written is :text(text) and is_excerpt(text, given, sought, session, given_stamp.secret)
          :plain(plain) => if has_copy(plain.as_read(), sought) {
            is_mask_of(written, plain.as_read(), session, given_stamp.secret)
          } else {
            is_unchanged(written, plain)
          }
        }
      }
  }

  // Whoever reads the log finds no wrapped or guarded value in the session or in any of the
  // caller's fields, nor between an excerpt's masks.
  claim before Log.record(record) {
    every at in 2..record.fields.size {
      match record.fields[at].value {
        :text(text) | :line(text) => is_any_mask(text)
          or not has_copy(text.bytes, sought)
          or (at >= 3
            and entries[at - 3].value is :plain(:excerpt(given))
            and is_scrubbed(text, given, sought))
        :number(number) => not has_copy(signed_decimal(number), sought)
      }
    }
  }

  // What holds no copy is never changed, apart from an excerpt's white space.
  claim before Log.record(record) {
    every at, entry in entries {
      if entry.value is :plain(plain) and not has_copy(plain.as_read(), sought) {
        written = record.fields[3 + at].value
        if plain is :excerpt(given) {
          written is :text(text) and text.bytes == evened(given.bytes, 0, given.size)
        } else {
          is_unchanged(written, plain)
        }
      }
    }
  }

  // Every excerpt is one line of plain words.
  claim before Log.record(record) {
    every at, entry in entries {
      if entry.value is :plain(:excerpt(_)) {
        record.fields[3 + at].value is :text(text) and is_one_line(text.bytes)
      }
    }
  }

  (time, period) = ("{stamp.time}", stamp.period)

  // A session can outlast a period, so its real id would link its pseudonyms across periods.
  masked_session = mask_for(session, session, stamp.secret)
  names = entries.map(entry => written_name(entry.name))
  values = List.filled_by(
    entries.size,
    at => written_value(entries[at].value, findings[at], session, stamp.secret),
  )

  prove every at, entry in entries {
    is_written(values[at], entry.value, sought, session, given_stamp.secret)
  } by {
    filling_follows_rules(
      values[at],
      entry.value,
      findings[at],
      sought,
      session,
      given_stamp.secret,
    )
  }

  // The log may block for any length of time, and mustn't keep the secret alive while it does.
  drop(stamp)

  var fields: List<LogField> = [
    LogField.text("at", time),
    LogField.number("period", period),
    LogField.text("session", masked_session),
  ]

  spec own = fields
  for at, value in values {
    invariant fields.size == 3 + at and every done in 0..3 { identical(fields[done], own[done]) }
    invariant every done in 0..at {
      fields[3 + done].name == names[done] and is_unchanged(fields[3 + done].value, values[done])
    }

    fields.push(log_field(names[at], value))
  }

  // By default, a record would cut each text at 1,000 bytes.
  Log.record(LogRecord("{message}", level, fields, :event, max_text_bytes: 1 << 56))
}

// The standard log gives a field called time, level or msg the same prefix.
fn written_name(name: LogLine) -> LogLine {
  claim not is_own_name(result)
  claim if not is_own_name(name.unquoted()) { result == name }

  if own_names.has(name.unquoted()) { "field_{name}" } else { name }
}

// An ordinary value that holds a copy is replaced whole. Replacing just the match could
// let a reader work it out from the text around it, so a caller has to ask for that with an
// excerpt. Refusing the line would let a customer stay out of the log by choosing a one-letter
// name.
fn finding_for(value: Value, sought: [Personal]) -> Finding {
  claim is_finding(result, value, sought)

  match value {
    :wrapped(_) => :whole
    :plain(:excerpt(text)) => :cut(cut_at_copies(text, sought) else return :whole)
    :plain(plain) => {
      text = plain.to_text()
      searched = Searched.new(text)
      if sought.any(each => each.occurs_in(searched)) { :whole } else { :kept }
    }
  }
}

fn written_value(value: Value, finding: Finding, session: Personal, secret: Secret?) -> Plain {
  proved require if finding is :cut(cut) { cut.can_be_joined() }

  claim is_filled(result, value, finding, session, secret)

  match value {
    :wrapped(wrapped) => :text(mask_for(wrapped, session, secret))
    :plain(plain) => match finding {
      :kept => plain
      :whole => :text(mask_for(Personal.wrap(plain.to_text()), session, secret))
      :cut(cut) => :text(cut.with_masks(session, secret))
    }
  }
}

fn Plain.to_text(self) -> Text {
  match self {
    :text(text) | :excerpt(text) => text
    :number(number) => "{number}"
  }
}

fn log_field(name: LogLine, value: Plain) -> LogField {
  claim result.name == name and is_unchanged(result.value, value)

  match value {
    :text(text) | :excerpt(text) => LogField.text(name, text)
    :number(number) => LogField.number(name, number)
  }
}

// A line's sought values are those that it's searched for: its session's id, the values that its
// session guards and its wrapped fields. A copy of several takes the first, unless it equals
// another.
spec fn sought_values(session: Personal, entries: [Entry]) -> [Personal] {
  [session]
    + session.guarded
    + entries.filter_map(entry => if entry.value is :wrapped(value) { some(value) } else { none })
}

internal spec fn are_findings(findings: [Finding], session: Personal, entries: [Entry]) -> Bool {
  findings.size == entries.size and every at, entry in entries {
    is_finding(findings[at], entry.value, sought_values(session, entries))
  }
}

spec fn is_finding(finding: Finding, value: Value, sought: [Personal]) -> Bool {
  match value {
    :wrapped(_) => finding is :whole
    :plain(:excerpt(given)) => if must_go_whole(given.bytes, sought) {
      finding is :whole
    } else {
      finding is :cut(cut) and is_cut(cut, given, sought)
    }
    :plain(plain) => if has_copy(plain.as_read(), sought) {
      finding is :whole
    } else {
      finding is :kept
    }
  }
}

spec fn is_mask_of(written: LogValue, value: [u8], session: Personal, secret: Secret?) -> Bool {
  written is :text(text) and is_mask(text, value, session, secret)
}

// What a reader of the log would see, if the value were written as it is.
spec fn Plain.as_read(self) -> [u8] {
  match self {
    :text(text) | :excerpt(text) => text.bytes
    :number(number) => signed_decimal(number)
  }
}

spec fn is_unchanged(written: LogValue, plain: Plain) -> Bool {
  match plain {
    :text(given) | :excerpt(given) => written is :text(text) and text == given
    :number(given) => written is :number(number) and number == given
  }
}

// Only claims call this. It's ordinary code because a spec function can't make a LogLine.
internal fn as_line(text: Literal) -> LogLine { "{text}" }

spec fn is_own_name(name: Str) -> Bool { name == "at" or name == "period" or name == "session" }
