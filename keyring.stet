// Divides time into periods, and keeps each period's secret until the period ends.

// A keyring is edited under a lock, where a panic would end the whole program.
must only panic explicitly

import siphash

pub type Rotation = Duration where it > 0s

// Periods are numbered from the start of 1970, and earlier ones are negative.
pub fn period_of(time: Moment, rotation: Rotation) -> Int {
  claim result * rotation.micros() <= time.micros() < (result + 1) * rotation.micros()

  time.micros().floor_div(rotation.micros())
}

// The key has its own allocation, which copies of the Secret share. So forgetting it frees it, and
// `must wipe memory` zeroes it. A Map would keep the bytes of an entry that's been removed.
pub type Secret { pub readonly period: Int, key: Frozen<[u8; 16]> }

fn Secret.draw(period: Int) -> Secret uses Random {
  claim result.period == period
  claim last Random.bytes returned drawn and result.key.value[..] == drawn[..]

  bytes = Random.bytes(16)
  var key: [u8; 16] = [0; 16]
  for i in 0..16 { key[i] = bytes[i] }
  Secret { period, key: Frozen.of(key) }
}

pub fn Secret.hash(self, bytes: [u8]) -> u64 {
  claim result == @siphash_2_4(bytes)

  siphash.siphash(@key.value, bytes)
}

// SipHash-2-4 as its paper defines it, under all 16 bytes of the key.
pub spec fn Secret.siphash_2_4(self, bytes: [u8]) -> u64 {
  siphash.siphash_spec(@key.value[..], bytes, 2, 4)
}

// There's normally one secret at most. But if the clock goes back, a later period hasn't ended, so
// its secret stays. `drawn` lists each period and not just the latest, so that a clock that was
// once set years ahead doesn't use up all the periods in between.
pub type Keyring {
  pub readonly rotation: Rotation,
  pub readonly secrets: Map<Int, Secret>,
  pub readonly drawn: Set<Int>,
}
  claim every period, held in @secrets { held.period == period and @drawn.has(period) }

pub fn Keyring.new(rotation: Rotation) -> Keyring {
  claim result.rotation == rotation and result.secrets.is_empty() and result.drawn.is_empty()

  Keyring { rotation, secrets: Map(), drawn: Set() }
}

pub fn Keyring.forget_ended(edit self, now: Moment) {
  claim @rotation == old @rotation and identical(@drawn, old @drawn)
  claim every period: Int {
    if period < period_of(now, @rotation) {
      not @secrets.has(period)
    } else {
      identical(@secrets.get(period), (old @secrets).get(period))
    }
  }

  current = period_of(now, @rotation)
  @secrets.retain((period, _) => period >= current)
}

// Returns the secret of the period that `now` is in, or none if that has been forgotten. A second
// secret for one period would give one person two pseudonyms.
pub fn Keyring.secret_for(edit self, now: Moment) -> Secret? uses Random {
  spec current = period_of(now, old @rotation)

  // A secret is only used inside its own period, and none outlasts it.
  claim if result is some(found) {
    found.period * @rotation.micros() <= now.micros() < (found.period + 1) * @rotation.micros()
  }

  claim @has_forgotten(now)

  // A period's first call draws its secret, and no other call does.
  claim if (old @drawn).has(current) {
    identical(result, (old @secrets).get(current)) and Random.bytes never called
  } else {
    result is some(found) and last Random.bytes returned fresh and found.key.value[..] == fresh[..]
  }

  claim @rotation == old @rotation and identical(result, @secrets.get(current))
  claim every period: Int {
    @drawn.has(period) == (period == current or (old @drawn).has(period))
  }

  claim every period: Int {
    if period < current {
      not @secrets.has(period)
    } else if period > current {
      identical(@secrets.get(period), (old @secrets).get(period))
    }
  }

  @forget_ended(now)
  period = period_of(now, @rotation)
  if @drawn.add(period) { @secrets[period] = Secret.draw(period) }
  @secrets.get(period)
}

// A period that had been drawn `earlier` still counts as drawn, and has the same secret or none.
pub spec fn Keyring.follows(self, earlier: Keyring) -> Bool {
  @rotation == earlier.rotation and every period in earlier.drawn {
    @drawn.has(period)
      and (not @secrets.has(period) or identical(@secrets.get(period), earlier.secrets.get(period)))
  }
}

// It holds no secret of a period that has ended by `now`.
pub spec fn Keyring.has_forgotten(self, now: Moment) -> Bool {
  every period, _ in @secrets { now.micros() < (period + 1) * @rotation.micros() }
}

// It still holds each secret from `earlier` whose period hasn't ended by `now`.
pub spec fn Keyring.has_kept(self, earlier: Keyring, now: Moment) -> Bool {
  every period, held in earlier.secrets {
    if period >= period_of(now, @rotation) { identical(@secrets.get(period), held) }
  }
}

pub spec fn Secret.has_key(self, bytes: [u8]) -> Bool { @key.value[..] == bytes }
