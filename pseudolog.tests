// Forgetting on schedule. These tests look inside the logger, which those in tests/ can't.

import clock { FakeClock }
import system { FakeLog }
import ./tests/helpers { hour_ms, id, pseudonym }

with Log = FakeLog.new(), Clock = FakeClock { frozen: true }, Logger = new(1h, [])

test "a secret is forgotten as its period ends, even if nothing more is logged"
    with Clock = FakeClock.new(), Logger = new(2500ms, []) {
  tasks.cancel_when(() => {
    _ = tasks.sleep(700ms)
    info(wrap(id), "seen")
    _ = tasks.sleep(1799ms)
    expect Logger.keyring.secrets.size == 1
    _ = tasks.sleep(2ms)
    expect Logger.keyring.secrets.is_empty()
  }, forget_on_schedule)
}

test "forgetting goes on period after period, and never takes a secret early"
    with Clock = FakeClock.new(), Logger = new(2500ms, []) {
  tasks.cancel_when(() => {
    _ = tasks.sleep(100ms)
    for _ in 0..20 {
      first = pseudonym("ann@example.com")
      _ = tasks.sleep(2399ms)
      expect first.starts_with("p_") and pseudonym("ann@example.com") == first
      _ = tasks.sleep(2ms)
      expect Logger.keyring.secrets.is_empty()
      _ = tasks.sleep(99ms)
    }
  }, forget_on_schedule)
}

test "a secret that was forgotten on schedule isn't replaced when the clock goes back" {
  _ = pseudonym("ann@example.com")
  Clock.ms += hour_ms
  _ = Logger.forget_ended()
  Clock.ms -= 1
  expect pseudonym("ann@example.com") == "withheld"
}

test "a secret is forgotten within a second if the clock is set past its period" {
  tasks.cancel_when(() => {
    info(wrap(id), "seen")
    _ = tasks.sleep(10ms)
    Clock.ms += hour_ms
    _ = tasks.sleep(1s)
    expect Logger.keyring.secrets.is_empty()
  }, forget_on_schedule)
}
