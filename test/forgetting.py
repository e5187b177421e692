#!/usr/bin/env python3
"""Looks in a running program's memory for the secrets of periods that have ended."""

import os
import subprocess
import sys
import tempfile

ROTATION = 10  # seconds, as in probe/main.stet


def memory_of(pid):
    """Returns each part of the process's writable memory that it has touched."""
    parts = []
    with open(f"/proc/{pid}/smaps") as maps, open(f"/proc/{pid}/mem", "rb", 0) as memory:
        for words in map(str.split, maps):
            if not words[0].endswith(":"):
                start, end = (int(address, 16) for address in words[0].split("-"))
                is_writable = words[1].startswith("rw")
            elif words[0] == "Rss:" and words[1] != "0" and is_writable:
                memory.seek(start)
                parts.append(memory.read(end - start))
    return parts


def check(program, steps):
    """After each step, memory must have the secrets of the periods that haven't ended, and no other."""
    pipe, nowhere = subprocess.PIPE, subprocess.DEVNULL
    command = [program] + [str(seconds) for _, seconds in steps]
    with subprocess.Popen(command, stdin=pipe, stdout=pipe, stderr=nowhere, text=True) as probe:
        secrets, live = {}, set()
        for at, (step, seconds) in enumerate(steps):
            period = seconds // ROTATION
            print(step, file=probe.stdin, flush=True)
            while (reply := probe.stdout.readline().strip()) != "done":
                assert reply, "the probe ended early"
                secrets[period] = bytes.fromhex(reply)
                live.add(period)
            live = {each for each in live if each >= period}

            memory = memory_of(probe.pid)
            found = {each for each, key in secrets.items() if any(key in part for part in memory)}
            if found != live:
                sys.exit(f"after {steps[:at + 1]}, memory has periods {found}, not {live or 'none'}")
        assert secrets, "the probe drew no secret"


if not os.path.exists("/proc/self/mem"):
    with open(os.environ["SKIP_FILE"], "w") as reason:
        reason.write("it reads a process's memory through Linux's /proc")
    sys.exit()

with tempfile.TemporaryDirectory() as work:
    program = f"{work}/probe"
    subprocess.run(["stet", "build", "test/probe/main.stet", "-o", program], check=True)
    check(program, [("log", 0), ("sweep", 9), ("sweep", 10)])
