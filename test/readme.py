#!/usr/bin/env python3
"""Builds each of README.md's examples just as it's shown, and runs it as its reader would."""

import re
import subprocess
import sys

sys.dont_write_bytecode = True
from support.example import blocks_under, built, lines_of_request


def without_chance(lines):
    """Blanks the times and periods, and numbers the pseudonyms so that equal ones stay equal."""
    lines = re.sub(r'\d{4}-[-\dT:.]+Z|(?<=period=)\d+|(?<="period":)\d+', "_", lines)
    pseudonyms = re.findall(r"p_[a-z]{16}", lines)
    return re.sub(r"p_[a-z]{16}", lambda found: f"p{pseudonyms.index(found[0])}", lines)


def check_output(heading):
    """An example that ends by itself writes the lines that are shown below it."""
    example, shown = blocks_under(heading)
    with built(example) as program:
        written = subprocess.run(program, capture_output=True, text=True, check=True, timeout=30)
    assert without_chance(written.stderr) == without_chance(shown), written.stderr


def check_server(heading):
    """A request to an example that serves writes one line, with a pseudonym for the email."""
    [example] = blocks_under(heading)
    with built(example) as program:
        [line] = map(dict, lines_of_request(program, "/sign-in"))
    assert line["msg"] == "signed in" and re.fullmatch(r"p_[a-z]{16}", line["email"]), line


check_output("A first program")
check_output("The safe setup")
check_server("On several cores")
