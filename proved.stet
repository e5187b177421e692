// Laws about several calls. This file is only here for its proofs, and users can't import it.

import ./keyring { Keyring, Secret, period_of }

pub data Call { time: Moment, is_line: Bool }

// Returns the secrets that two lines get, with any other lines and sweeps between them.
pub fn secrets_of_two_lines(
  edit ring: Keyring,
  first: Moment,
  between: [Call],
  second: Moment,
) -> (Secret?, Secret?) uses Random {
  spec rotation = old ring.rotation
  spec period = period_of(first, rotation)

  // One period has one secret, which it only loses once the clock has passed its end.
  claim if period_of(second, rotation) == period {
    if every call in between { period_of(call.time, rotation) <= period } {
      identical(result.1, result.0)
    } else {
      result.1 is none
    }
  }

  first_secret = ring.secret_for(first)
  for at, call in between {
    invariant ring.rotation == rotation and ring.drawn.has(period)
    invariant if every done in between[..at] { period_of(done.time, rotation) <= period } {
      identical(ring.secrets.get(period), first_secret)
    } else {
      not ring.secrets.has(period)
    }

    if call.is_line { _ = ring.secret_for(call.time) } else { ring.forget_ended(call.time) }
  }

  (first_secret, ring.secret_for(second))
}
