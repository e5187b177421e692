#!/usr/bin/env python3
"""Looks in a running program's memory for the secrets of periods that have ended."""

import random
import subprocess
import sys
import tempfile

sys.dont_write_bytecode = True
from support.memory import is_in, memory_of, skip_without_proc

ROTATION = 10  # seconds, as in tests/probe.stet


def check(program, steps):
    """After each step, memory has to hold just the secrets whose periods haven't ended."""
    pipe, nowhere = subprocess.PIPE, subprocess.DEVNULL
    command = [program] + [str(seconds) for _, seconds in steps]
    with subprocess.Popen(command, stdin=pipe, stdout=pipe, stderr=nowhere, text=True) as probe:
        secrets, live = {}, set()
        for at, (step, seconds) in enumerate(steps):
            period = seconds // ROTATION
            print(step, file=probe.stdin, flush=True)
            while (reply := probe.stdout.readline().strip()) != "done":
                assert reply, "the probe ended early"
                secrets[period] = bytes.fromhex(reply)
                live.add(period)
            live = {each for each in live if each >= period}

            memory = memory_of(probe.pid)
            found = {each for each, key in secrets.items() if is_in(memory, key)}
            if found != live:
                sys.exit(f"after {steps[:at + 1]}: found {sorted(found)}, not {sorted(live)}")
        assert secrets, "the probe drew no secret"


skip_without_proc()
with tempfile.TemporaryDirectory() as work:
    program = f"{work}/probe"
    subprocess.run(["stet", "build", "tests/probe.stet", "-o", program], check=True)
    check(program, [("log", 0), ("sweep", 9), ("sweep", 10)])

    # Setting the clock back makes the logger hold many secrets, which then end a few at a time.
    backward = [("log", seconds) for seconds in range(200, 0, -10)]
    check(program, backward + [("log", 55), ("sweep", 150), ("log", 300)])

    for seed in range(5):
        draw = random.Random(seed)
        steps = [(draw.choice(["log", "sweep"]), draw.randrange(120)) for _ in range(12)]
        check(program, [("log", 60)] + steps + [("sweep", 120)])
