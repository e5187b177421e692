#!/usr/bin/env python3
"""Runs README.md's examples as they're shown, and then its setups around a more demanding server."""

import json
import re
import subprocess
import sys
import tempfile
import urllib.request

sys.dont_write_bytecode = True
from support.example import blocks_under, built, running, with_serve

# This takes the place of an example's `serve`.
SERVER = r"""
fn log_bounce() {
  emails = List.filled_by(1500, n => "user{n}@example.com")
  reply = emails.map(to => "550 <{to}> unknown\r\n").join("")
  fields = emails.map(to => field.personal("to", pseudolog.wrap(to)))
  session = pseudolog.wrap("6f1c0a9e52d7")
  pseudolog.info(session, "bounced", fields + [field.excerpt("reply", reply)])
}

fn log_email() {
  email = field.personal("email", pseudolog.wrap("ann@example.com"))
  pseudolog.info(pseudolog.wrap("6f1c0a9e52d7"), "seen", [email]) catch _ { panic("refused") }
}

fn serve() {
  port = settings.port("PORT") else 8080
  config = http.Config { request_ids: request_ids.Options {}, log_requests: true }
  http.serve("127.0.0.1", port, config, auth.no_sign_in, http.json_errors, router => {
    router.read("GET /bounce", (_: http.Anyone) => {
      log_bounce() catch _ { panic("refused") }
      http.text(200, "logged")
    })
    router.read("GET /twice", (_: http.Anyone) => {
      logging.add_request_field("customer", "42")
      log_email()
      _ = tasks.sleep(1100ms)
      log_email()
      http.text(200, "logged")
    })
  })
}
"""
IMPORTS = ["server/auth", "server/http", "server/request_ids", "server/verbs { Verbs }", "tasks"]


def without_chance(lines):
    """Blanks the times and periods, and numbers the pseudonyms so that equal ones stay equal."""
    lines = re.sub(r'\d{4}-[-\dT:.]+Z|(?<=period=)\d+|(?<="period":)\d+', "_", lines)
    pseudonyms = re.findall(r"p_[a-z]{16}", lines)
    return re.sub(r"p_[a-z]{16}", lambda found: f"p{pseudonyms.index(found[0])}", lines)


def check_output(heading):
    """An example that ends by itself writes the lines that are shown below it."""
    example, shown = blocks_under(heading)
    with built(example) as program:
        written = subprocess.run(program, capture_output=True, text=True, check=True, timeout=30)
    assert without_chance(written.stderr) == without_chance(shown), written.stderr


def lines_of_request(program, path):
    """Makes one request and stops the server, both cleanly. Returns the lines with pseudonyms."""
    with tempfile.TemporaryFile() as log, running(program, log) as server:
        port = server.stdout.readline().split()[1]
        urllib.request.urlopen(f"http://127.0.0.1:{port}{path}", timeout=30).close()
        server.terminate()
        assert server.wait(30) == 0
        log.seek(0)
        lines = [json.loads(line, object_pairs_hook=list) for line in log]
    return [line for line in lines if "session" in dict(line)]


def check_sign_in(program):
    [line] = map(dict, lines_of_request(program, "/sign-in"))
    assert line["msg"] == "signed in" and re.fullmatch(r"p_[a-z]{16}", line["email"]), line


def check_bounce(program):
    """A bounce for 1,500 recipients is written within a request's default limits."""
    [line] = lines_of_request(program, "/bounce")
    pseudonyms = [value for name, value in line if name == "to"]
    assert len(set(pseudonyms)) == 1500
    assert dict(line)["reply"] == " ".join(f"550 <{each}> unknown" for each in pseudonyms)


def check_two_periods(program):
    """A request that spans a rotation doesn't join its two lines."""
    before, after = map(dict, lines_of_request(program, "/twice"))
    assert before["email"] != after["email"] and before["session"] != after["session"]

    # The server was told to add all that it can, and none of that is beside a pseudonym.
    for line in before, after:
        assert list(line) == ["time", "level", "msg", "at", "period", "session", "email"], line
    assert [name for name in before if before[name] == after[name]] == ["level", "msg"]


check_output("A first program")
check_output("The safe setup")

one_core, several_cores = blocks_under("The safe setup")[0], blocks_under("On several cores")[0]
with built(several_cores) as program:
    check_sign_in(program)

for setup in one_core, several_cores:
    with built(with_serve(setup, SERVER, IMPORTS)) as program:
        check_bounce(program)
        check_two_periods(program)
