#!/usr/bin/env python3
"""Looks in a running program's memory for the secrets of periods that have ended."""

import os
import random
import signal
import subprocess
import sys
import tempfile
import time

sys.dont_write_bytecode = True
from support.example import blocks_under, built, running, with_serve
from support.memory import is_in, memory_of, skip_without_proc

ROTATION = 10  # seconds, as in tests/probe.stet

# This takes the place of `serve` in README.md's setup, and calls that setup's `main`.
HOLDUPS = r"""
// The program draws the secret that this script looks for.
data KnownRandom {}

KnownRandom is Random {
  forward below
  fn bytes(self, size: Int) -> List<u8> { List.filled_by(size, at => u8.wrap(at * at * 37 + 101)) }
}

fn main() {
  with Random = KnownRandom {} { example_main() }
}

fn serve() {
  work = Env.get("WORK") else panic("WORK isn't set")
  emails = List.filled_by(100_000, n => pseudolog.wrap("user{n}@example.com"))
  session = pseudolog.guard(pseudolog.wrap("6f1c0a9e52d7"), emails)
  log_email()
  Console.print("logged")
  _ = Stdout.flush()
  end = Clock.monotonic() + 60s
  match work {
    "compute" => while Clock.monotonic() < end {}
    "write" => pseudolog.info(pseudolog.wrap("id"), "long", [field.text("n", "x".repeat(1 << 22))])
    "search" => pseudolog.info(session, "slow", List.filled(100_000, field.text("n", "it was sent")))
    "excerpt" => pseudolog.info(session, "slow", [field.excerpt("note", "user ".repeat(2_000_000))])
    else => while Clock.monotonic() < end { log_email() }
  }
}

fn log_email() {
  email = field.personal("email", pseudolog.wrap("ann@example.com"))
  pseudolog.info(pseudolog.wrap("6f1c0a9e52d7"), "seen", [email])
}
"""
SECRET = bytes((at * at * 37 + 101) % 256 for at in range(16))


def check_steps(program, steps):
    """After each step, memory has to hold just the secrets whose periods haven't ended."""
    pipe, nowhere = subprocess.PIPE, subprocess.DEVNULL
    command = [program] + [str(seconds) for _, seconds in steps]
    with subprocess.Popen(command, stdin=pipe, stdout=pipe, stderr=nowhere, text=True) as probe:
        secrets, live = {}, set()
        for at, (step, seconds) in enumerate(steps):
            period = seconds // ROTATION
            print(step, file=probe.stdin, flush=True)
            while (reply := probe.stdout.readline().strip()) != "done":
                assert reply, "the probe ended early"
                secrets[period] = bytes.fromhex(reply)
                live.add(period)
            live = {each for each in live if each >= period}

            memory = memory_of(probe.pid)
            found = {each for each, key in secrets.items() if is_in(memory, key)}
            if found != live:
                sys.exit(f"after {steps[:at + 1]}: found {sorted(found)}, not {sorted(live)}")
        assert secrets, "the probe drew no secret"


def check_clock_changes(program):
    check_steps(program, [("log", 0), ("sweep", 9), ("sweep", 10)])

    # Setting the clock back makes the logger hold many secrets, which then end a few at a time.
    backward = [("log", seconds) for seconds in range(200, 0, -10)]
    check_steps(program, backward + [("log", 55), ("sweep", 150), ("log", 300)])

    for seed in range(5):
        draw = random.Random(seed)
        steps = [(draw.choice(["log", "sweep"]), draw.randrange(120)) for _ in range(12)]
        check_steps(program, [("log", 60)] + steps + [("sweep", 120)])


def keeps_secret(program, work, rotation, seconds):
    """Returns whether the first line's secret is in memory that much later. The log isn't read."""
    with running(program, subprocess.PIPE, WORK=work, ROTATION=rotation) as process:
        assert process.stdout.readline() == "logged\n"
        time.sleep(seconds)
        assert process.poll() is None, f"{work} ended early"
        process.send_signal(signal.SIGSTOP)
        os.waitpid(process.pid, os.WUNTRACED)
        return is_in(memory_of(process.pid), SECRET)


def check_holdups(program):
    """Whatever holds the program up, a secret is gone within a second of its period's end."""
    assert keeps_secret(program, "compute", "1000000h", 0.1), "the search can't find a secret"
    holdups = ["compute", "log", "write", "search", "excerpt"]
    kept = [work for work in holdups if keeps_secret(program, work, "1s", 2)]
    assert not kept, f"an ended period's secret was kept by {kept}"


skip_without_proc()
with tempfile.TemporaryDirectory() as folder:
    subprocess.run(["stet", "build", "tests/probe.stet", "-o", f"{folder}/probe"], check=True)
    check_clock_changes(f"{folder}/probe")

setup = blocks_under("The safe setup")[0].replace("fn main()", "fn example_main()")
with built(with_serve(setup, HOLDUPS)) as program:
    check_holdups(program)
