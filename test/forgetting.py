#!/usr/bin/env python3
"""Looks in a running program's memory for the secrets of periods that have ended."""

import os
import random
import subprocess
import sys
import tempfile

ROTATION = 10  # seconds, as in tests/probe.stet


def memory_of(pid):
    """Returns the writable pages that the process has touched. It reserves far more than that."""
    pages, size = [], os.sysconf("SC_PAGE_SIZE")
    with (
        open(f"/proc/{pid}/maps") as maps,
        open(f"/proc/{pid}/pagemap", "rb", 0) as pagemap,
        open(f"/proc/{pid}/mem", "rb", 0) as memory,
    ):
        for addresses, rights, *_ in map(str.split, maps):
            if not rights.startswith("rw"):
                continue
            first, end = (int(address, 16) // size for address in addresses.split("-"))
            entries = os.pread(pagemap.fileno(), 8 * (end - first), 8 * first)
            for page, entry in enumerate(memoryview(entries).cast("Q"), first):
                if entry >> 62:  # It's in memory or in swap.
                    pages.append(os.pread(memory.fileno(), size, page * size))
    return b"".join(pages)


def traces_of(key):
    """Returns each half of a key, as it is and as SipHash's first state holds it."""
    halves = [key[:8], key[8:]]
    starts = [b"somepseu", b"dorandom", b"lygenera", b"tedbytes"]
    mixed = [zip(half, reversed(start)) for half, start in zip(halves * 2, starts)]
    return halves + [bytes(a ^ b for a, b in pairs) for pairs in mixed]


def is_in(memory, key):
    return any(trace in memory for trace in traces_of(key))


def check(program, steps):
    """After each step, memory has to hold just the secrets whose periods haven't ended."""
    pipe, nowhere = subprocess.PIPE, subprocess.DEVNULL
    command = [program] + [str(seconds) for _, seconds in steps]
    with subprocess.Popen(command, stdin=pipe, stdout=pipe, stderr=nowhere, text=True) as probe:
        secrets, live = {}, set()
        for at, (step, seconds) in enumerate(steps):
            period = seconds // ROTATION
            print(step, file=probe.stdin, flush=True)
            while (reply := probe.stdout.readline().strip()) != "done":
                assert reply, "the probe ended early"
                secrets[period] = bytes.fromhex(reply)
                live.add(period)
            live = {each for each in live if each >= period}

            memory = memory_of(probe.pid)
            found = {each for each, key in secrets.items() if is_in(memory, key)}
            if found != live:
                sys.exit(f"after {steps[:at + 1]}: found {sorted(found)}, not {sorted(live)}")
        assert secrets, "the probe drew no secret"


if not os.path.exists("/proc/self/pagemap"):
    with open(os.environ["SKIP_FILE"], "w") as reason:
        reason.write("it reads a process's memory through Linux's /proc")
    sys.exit()

with tempfile.TemporaryDirectory() as work:
    program = f"{work}/probe"
    subprocess.run(["stet", "build", "tests/probe.stet", "-o", program], check=True)
    check(program, [("log", 0), ("sweep", 9), ("sweep", 10)])

    # Setting the clock back makes the logger hold many secrets, which then end a few at a time.
    backward = [("log", seconds) for seconds in range(200, 0, -10)]
    check(program, backward + [("log", 55), ("sweep", 150), ("log", 300)])

    for seed in range(5):
        draw = random.Random(seed)
        steps = [(draw.choice(["log", "sweep"]), draw.randrange(120)) for _ in range(12)]
        check(program, [("log", 60)] + steps + [("sweep", 120)])
