fn at(seconds: Int) -> Moment { Moment.from_seconds(seconds) }

test "a period is the timestamp divided by the rotation length, rounded down" {
  expect period_of(at(0), 1m) == 0
  expect period_of(at(60) - 1us, 1m) == 0
  expect period_of(at(60), 1m) == 1
  expect period_of(at(0) - 1us, 1m) == -1
  expect period_of(at(-60), 1m) == -1
  expect period_of(at(500_000_000_000), 1us) == 500_000_000_000_000_000
}

test "a secret lasts for its period, and the next period gets another" {
  var ring = Keyring.new(1m)
  first = ring.secret_for(at(60))
  expect first is not none and ring.secret_for(at(120) - 1us) == first
  second = ring.secret_for(at(120))
  expect second is not none and second?.key != first?.key
  expect ring.secrets.keys() == [2]
}

test "a forgotten secret isn't replaced when the clock goes back" {
  var ring = Keyring.new(1m)
  _ = ring.secret_for(at(119))
  second = ring.secret_for(at(120))
  expect ring.secret_for(at(119)) is none
  expect ring.secret_for(at(120)) == second
}

test "a clock that was years ahead only costs the period that it interrupted" {
  var ring = Keyring.new(1m)
  for seconds in [0, 4_000_000_000, 4_000_000_060] { _ = ring.secret_for(at(seconds)) }
  expect ring.secret_for(at(30)) is none
  expect ring.secret_for(at(60)) is not none
}

test "a secret is forgotten as its period ends, and not before" {
  var ring = Keyring.new(1m)
  _ = ring.secret_for(at(0))
  ring.forget_ended(at(60) - 1us)
  expect ring.secrets.size == 1
  ring.forget_ended(at(60))
  expect ring.secrets.is_empty()
}
