// A structured logger that writes a short pseudonym in place of each personal value. A pseudonym
// stays the same for one session and one rotation period, and can't be linked to any other.

pub module

import system
import ./field
import ./keyring { Keyring, Rotation, period_of }
import ./line { Stamp }
import ./personal

pub type Personal = personal.Personal
pub type Field = field.Field
pub type Level = system.LogLevel

// Call this where a personal value enters the program. There's no way to unwrap one.
pub fn wrap(take value: Text) -> Personal { Personal.wrap(value) }

// Provide this once, around all of the program's tasks and cores, so that they share its secrets.
pub locked port Logger = State

pub port type State { keyring: Keyring }

pub data InvalidRotation { rotation: Duration }

InvalidRotation is Shown {
  fn text(self) -> Text {
    "the rotation length must be above zero, but it's {@rotation}"
  }
}

// Returns a provider for Logger, whose pseudonyms change every `rotation`.
pub fn new(rotation: Duration) -> State fails InvalidRotation {
  claim fails == (rotation <= 0s)
  claim if succeeds { result.keyring.rotation == rotation }

  State { keyring: Keyring.new(Rotation.of(rotation) else fail InvalidRotation { rotation }) }
}

// The clock is read under the lock. Otherwise another core could begin the next period between the
// reading and the lookup, and this line would find its secret forgotten.
internal fn State.stamp(edit self) -> Stamp uses Clock, Random {
  claim last Clock.now returned now and result.time == now
  claim result.period == period_of(result.time, old @keyring.rotation)
  claim if result.secret is some(found) { found.period == result.period }

  time = Clock.now()
  Stamp { time, period: period_of(time, @keyring.rotation), secret: @keyring.secret_for(time) }
}

// Writes one line to the standard log. `session` is the wrapped id of the customer's session.
pub fn log(level: Level, session: Personal, message: Literal, fields: [Field] = [])
    uses Log, Logger {
  entries = field.entries_of(fields)
  if Log.is_enabled(level) { line.write(level, message, Logger.stamp(), session, entries) }
}

pub fn debug(session: Personal, message: Literal, fields: [Field] = []) uses Log, Logger {
  log(:debug, session, message, fields)
}

pub fn info(session: Personal, message: Literal, fields: [Field] = []) uses Log, Logger {
  log(:info, session, message, fields)
}

pub fn warn(session: Personal, message: Literal, fields: [Field] = []) uses Log, Logger {
  log(:warn, session, message, fields)
}

pub fn error(session: Personal, message: Literal, fields: [Field] = []) uses Log, Logger {
  log(:error, session, message, fields)
}
