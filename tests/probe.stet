// A program for test/forgetting.py, which looks for secrets in its memory. Each line of input is a
// step, `log` or `sweep`, which it answers with `done`. Its arguments are the steps' times.

must wipe memory

import codec
import io
import pseudolog { wrap }
import tasks
import pseudolog/field

type ListedClock { seconds: List<Int> }

ListedClock is Clock {
  forward monotonic, monotonic_micros
  fn now(edit self) -> Moment { Moment.from_seconds(@seconds.remove(0)) }
}

// Prints each secret as it's drawn. That's in hex, which the search doesn't find.
data PrintedRandom {}

PrintedRandom is Random {
  forward below
  fn bytes(self, size: Int) -> List<u8> {
    drawn = Random.bytes(size)
    Console.print(codec.hex(drawn))
    drawn
  }
}

fn take_step(step: Str) {
  if step == "log" {
    pseudolog.info(wrap("session-1"), "seen", [field.personal("email", wrap("ann@example.com"))])
  } else {
    // The deadline ends it after its first look at the clock.
    tasks.limit_waits(0s, pseudolog.forget_on_schedule)
  }
}

fn main() {
  seconds = Env.args().map(arg => arg.to_int() else panic("a time is a number of seconds"))
  with Clock = ListedClock { seconds },
      Random = PrintedRandom {},
      pseudolog.Logger = pseudolog.new(10s, []) {
    while io.read_stdin_line(100) is some(step) {
      take_step(step.utf8_lossy())
      Console.print("done")
    }
  }
}
