// A structured logger that writes a short pseudonym in place of each personal value. A pseudonym
// stays the same for one session and one rotation period, and can't be linked to any other.

pub module

import system
import tasks
import ./declared { Declared, find_invalid, is_single_name }
import ./field
import ./finding
import ./keyring { Keyring, Rotation, period_of }
import ./line { Stamp }
import ./personal

// Every line goes through `log`, so a function that's added later can't skip its refusal.
claim never uses line.write except [log]

pub type Personal = personal.Personal
pub type Field = field.Field
pub type Level = system.LogLevel

// Call this where a personal value enters the program. There's no way to unwrap one.
pub fn wrap(take value: Text) -> Personal {
  claim result.contents() == old value.bytes and result.guarded.is_empty()

  Personal.wrap(value)
}

// Returns a session that also guards the values. Each line that's logged with it is searched for
// them, as it is for its own wrapped fields. The session that was given stays as it was.
pub fn guard(take session: Personal, values: [Personal]) -> Personal {
  claim result.is_guarding(old session, values)

  session.guard(values)
  session
}

// Provide this once, around all of the program's tasks and cores, so that they share its secrets.
pub locked port Logger = State

pub port type State { keyring: Keyring, declared: Frozen<Declared> }
  // Whatever the logger is asked, its settings stay, and no period gets a second secret.
  claim every method {
    identical(@declared, old @declared) and @keyring.follows(old @keyring)
  }

pub data InvalidRotation { rotation: Duration }

InvalidRotation is Shown {
  fn text(self) -> Text {
    "the rotation length must be above zero, but it's {@rotation}"
  }
}

// A declared name looks like a list, a pattern or a quotation. This has it as it was given.
pub data InvalidName { name: Text }

InvalidName is Shown {
  fn text(self) -> Text {
    "can't declare the name {@name}: give each name by itself, with dots and no patterns"
  }
}

// A field that's declared personal arrived unwrapped. This has its name, and never its value.
pub data Unwrapped { name: Text }

Unwrapped is Shown {
  fn text(self) -> Text {
    "the field {@name} is declared personal, but its value isn't wrapped"
  }
}

// Returns a provider for Logger, whose pseudonyms change every `rotation`. A field that has one of
// `personal_names`, or is nested in one that does, has to be wrapped.
pub fn new(rotation: Duration, personal_names: [Str]) -> State fails InvalidRotation | InvalidName {
  claim succeeds == (rotation > 0s and every name in personal_names { is_single_name(name) })
  claim (fails InvalidRotation(_)) == (rotation <= 0s)
  claim if fails InvalidName(invalid) {
    any at, name in personal_names {
      invalid.name == name
        and not is_single_name(name)
        and every earlier in 0..at { is_single_name(personal_names[earlier]) }
    }
  }

  claim if succeeds {
    result.keyring.rotation == rotation and result.keyring.drawn.is_empty()
  }

  claim if succeeds { result.declared.is_for(personal_names) }

  length = Rotation.of(rotation) else fail InvalidRotation { rotation }
  if find_invalid(personal_names) is some(at) { fail InvalidName { name: personal_names[at] } }
  State { keyring: Keyring.new(length), declared: Frozen.of(Declared.new(personal_names)) }
}

internal fn State.declared_names(self) -> Frozen<Declared> {
  claim identical(result, @declared)

  @declared
}

// The clock is read under the lock. Otherwise another core could begin the next period between the
// reading and the lookup, and this line would find its secret forgotten.
internal fn State.stamp(edit self) -> Stamp uses Clock, Random {
  claim last Clock.now returned now and result.time == now
  claim result.period == period_of(result.time, old @keyring.rotation)
  claim if result.secret is some(found) { found.period == result.period }
  claim identical(result.secret, @keyring.secrets.get(result.period))
  claim (result.secret is none)
    == ((old @keyring).drawn.has(result.period) and not (old @keyring).secrets.has(result.period))
  claim if (old @keyring).secrets.has(result.period) {
    identical(result.secret, (old @keyring).secrets.get(result.period))
  }

  claim every period, _ in @keyring.secrets { period >= result.period }
  claim @keyring.has_kept(old @keyring, result.time)

  // Only a line's own period is used up, and its first line draws its secret.
  claim every period: Int {
    @keyring.drawn.has(period) == (period == result.period or (old @keyring).drawn.has(period))
  }

  claim if not (old @keyring).drawn.has(result.period) {
    result.secret is some(found) and last Random.bytes returned fresh and found.has_key(fresh)
  }

  time = Clock.now()
  Stamp { time, period: period_of(time, @keyring.rotation), secret: @keyring.secret_for(time) }
}

// Forgets each secret as its period ends, until it's canceled. Without it, an ended period's secret
// stays in memory until the next line is logged. Give it a core of its own, as README.md does,
// since a task can't run while another on its core computes or is stuck in a write.
pub fn forget_on_schedule() uses Logger, tasks {
  // A sleep doesn't notice the clock being set, so this looks at the clock every second.
  while tasks.sleep(min(Logger.forget_ended(), 1s)) is :woke {}
}

// Returns how long the current period has left.
internal fn State.forget_ended(edit self) -> Duration uses Clock {
  claim last Clock.now returned time
    and @keyring.has_forgotten(time)
    and @keyring.has_kept(old @keyring, time)
  claim identical(@keyring.drawn, (old @keyring).drawn)
  claim last Clock.now returned time
    and time.micros() + result.micros()
      == (period_of(time, @keyring.rotation) + 1) * @keyring.rotation.micros()

  now = Clock.now()
  @keyring.forget_ended(now)
  @keyring.rotation - now.micros().floor_mod(@keyring.rotation.micros()) * 1us
}

// Writes one line to the standard log. `session` is the wrapped id of the customer's session, or
// what `guard` returned for it.
pub fn log(level: Level, session: Personal, message: Literal, fields: [Field] = []) fails Unwrapped
    uses Log, Logger {
  claim last Logger.declared_names returned declared
    and succeeds == declared.accepts(field.all_entries(fields))
  claim if fails { Log.record never called }
  claim if fails Unwrapped(refusal) {
    any entry in field.all_entries(fields) {
      entry.value is :plain(_) and refusal.name == entry.name.unquoted()
    }
  }

  claim if succeeds {
    Log.record.calls.size == 1 or Log.is_enabled(level: level) returned false
  }

  claim before line.write(how, what, stamp, whose, written, _) {
    last Logger.stamp returned latest
      and how == level
      and what == message
      and identical(stamp, latest)
      and identical(whose, session)
      and identical(written, field.all_entries(fields))
  }

  claim never uses Log except [Log.is_enabled, line.write]

  entries = field.entries_of(fields)

  // This is tested at every level, so that turning on debug lines can't make a program fail.
  if Logger.declared_names().find_unwrapped(entries) is some(at) {
    fail Unwrapped { name: entries[at].name.unquoted() }
  }

  if not Log.is_enabled(level) { return }
  findings = finding.search(session, entries)
  line.write(level, message, Logger.stamp(), session, entries, findings)
}

// These four each make one call of `log`, with all that they're given, and pass on its refusal.
pub fn debug(session: Personal, message: Literal, fields: [Field] = []) fails Unwrapped
    uses Log, Logger {
  claim log.calls.size == 1 and fails == (log failed _)
  claim before log(level, whose, what, given) {
    level == :debug and identical((whose, what, given), (session, message, fields))
  }

  claim never uses Log except [log]

  log(:debug, session, message, fields)
}

pub fn info(session: Personal, message: Literal, fields: [Field] = []) fails Unwrapped
    uses Log, Logger {
  claim log.calls.size == 1 and fails == (log failed _)
  claim before log(level, whose, what, given) {
    level == :info and identical((whose, what, given), (session, message, fields))
  }

  claim never uses Log except [log]

  log(:info, session, message, fields)
}

pub fn warn(session: Personal, message: Literal, fields: [Field] = []) fails Unwrapped
    uses Log, Logger {
  claim log.calls.size == 1 and fails == (log failed _)
  claim before log(level, whose, what, given) {
    level == :warn and identical((whose, what, given), (session, message, fields))
  }

  claim never uses Log except [log]

  log(:warn, session, message, fields)
}

pub fn error(session: Personal, message: Literal, fields: [Field] = []) fails Unwrapped
    uses Log, Logger {
  claim log.calls.size == 1 and fails == (log failed _)
  claim before log(level, whose, what, given) {
    level == :error and identical((whose, what, given), (session, message, fields))
  }

  claim never uses Log except [log]

  log(:error, session, message, fields)
}
