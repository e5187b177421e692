#!/usr/bin/env python3
"""Builds README.md's setup around other work, and runs it as its reader would."""

import contextlib
import json
import os
import re
import signal
import subprocess
import sys
import tempfile
import time
import urllib.request

sys.dont_write_bytecode = True
from support.memory import is_in, memory_of, skip_without_proc

# This takes the place of the example's `serve`, and calls the example's `main`.
WORK = r"""
// Unless it's a server, the program draws the secret that this script looks for.
data KnownRandom { is_known: Bool }

KnownRandom is Random {
  forward below
  fn bytes(self, size: Int) -> List<u8> {
    if not @is_known { return Random.bytes(size) }
    List.filled_by(size, at => u8.wrap(at * at * 37 + 101))
  }
}

fn main() {
  with Random = KnownRandom { is_known: Env.get("WORK") is not none } { example_main() }
}

fn serve() {
  work = Env.get("WORK") else return serve_http()
  emails = List.filled_by(100_000, n => pseudolog.wrap("user{n}@example.com"))
  session = pseudolog.guard(pseudolog.wrap("6f1c0a9e52d7"), emails)
  log_email()
  Console.print("logged")
  _ = Stdout.flush()
  end = Clock.monotonic() + 60s
  match work {
    "compute" => while Clock.monotonic() < end {}
    "write" => pseudolog.info(pseudolog.wrap("id"), "long", [field.text("n", "x".repeat(1 << 22))])
    "search" => pseudolog.info(session, "slow", List.filled(100_000, field.text("n", "it was sent")))
    "excerpt" => pseudolog.info(session, "slow", [field.excerpt("note", "user ".repeat(2_000_000))])
    else => while Clock.monotonic() < end { log_email() }
  }
}

fn log_bounce() {
  emails = List.filled_by(1500, n => "user{n}@example.com")
  reply = emails.map(to => "550 <{to}> unknown\r\n").join("")
  fields = emails.map(to => field.personal("to", pseudolog.wrap(to)))
  session = pseudolog.wrap("6f1c0a9e52d7")
  pseudolog.info(session, "bounced", fields + [field.excerpt("reply", reply)])
}

fn log_email() {
  email = field.personal("email", pseudolog.wrap("ann@example.com"))
  pseudolog.info(pseudolog.wrap("6f1c0a9e52d7"), "seen", [email]) catch _ { panic("refused") }
}

fn serve_http() {
  port = settings.port("PORT") else 0
  config = http.Config { request_ids: request_ids.Options {}, log_requests: true }
  http.serve("127.0.0.1", port, config, auth.no_sign_in, http.json_errors, router => {
    router.read("GET /bounce", (_: http.Anyone) => {
      log_bounce() catch _ { panic("refused") }
      http.text(200, "logged")
    })
    router.read("GET /twice", (_: http.Anyone) => {
      logging.add_request_field("customer", "42")
      log_email()
      _ = tasks.sleep(1100ms)
      log_email()
      http.text(200, "logged")
    })
  })
}
"""
SECRET = bytes((at * at * 37 + 101) % 256 for at in range(16))
IMPORTS = ["server/auth", "server/http", "server/request_ids", "server/verbs { Verbs }", "tasks"]


def build(folder):
    with open("README.md") as readme:
        example = re.search(r"```stet\n(.*?)```", readme.read(), re.S)[1]
    example = example.replace("fn main()", "fn example_main()")
    source, count = re.subn(r"^fn serve\(\) \{.*?^\}\n", lambda _: WORK, example, flags=re.S | re.M)
    assert count == 1, "the example has no `serve`"
    imports = "".join(f"import {module}\n" for module in IMPORTS)
    subprocess.run(["sh", "test/support/new_importer.sh", folder], check=True)
    with open(f"{folder}/src/main.stet", "w") as main:
        main.write(source.replace("import settings\n", f"import settings\n{imports}"))
    subprocess.run(["stet", "build", "src/main.stet", "-o", "program"], cwd=folder, check=True)
    return f"{folder}/program"


@contextlib.contextmanager
def running(program, log, **settings):
    environment = os.environ | {"ROTATION": "1s", "PORT": "0"} | settings
    streams = {"stdout": subprocess.PIPE, "stderr": log}
    with subprocess.Popen(program, env=environment, text=True, **streams) as process:
        try:
            yield process
        finally:
            process.kill()


def lines_of_request(program, path):
    """Makes one request, which has to succeed, and returns the lines that have pseudonyms."""
    with tempfile.TemporaryFile() as log, running(program, log) as server:
        port = server.stdout.readline().split()[1]
        urllib.request.urlopen(f"http://127.0.0.1:{port}{path}", timeout=30).close()
        server.terminate()
        assert server.wait(30) == 0
        log.seek(0)
        lines = [json.loads(line, object_pairs_hook=list) for line in log]
    return [line for line in lines if "session" in dict(line)]


def check_bounce(program):
    """A bounce for 1,500 recipients is written within a request's default limits."""
    [line] = lines_of_request(program, "/bounce")
    pseudonyms = [value for name, value in line if name == "to"]
    assert len(set(pseudonyms)) == 1500
    assert dict(line)["reply"] == " ".join(f"550 <{each}> unknown" for each in pseudonyms)


def check_two_periods(program):
    """A request that spans a rotation doesn't join its two lines."""
    before, after = map(dict, lines_of_request(program, "/twice"))
    assert before["email"] != after["email"] and before["session"] != after["session"]

    # The server was told to add all that it can, and none of that is beside a pseudonym.
    for line in before, after:
        assert list(line) == ["time", "level", "msg", "at", "period", "session", "email"], line
    assert [name for name in before if before[name] == after[name]] == ["level", "msg"]


def keeps_secret(program, work, rotation, seconds):
    """Returns whether the first line's secret is in memory that much later. The log isn't read."""
    with running(program, subprocess.PIPE, WORK=work, ROTATION=rotation) as process:
        assert process.stdout.readline() == "logged\n"
        time.sleep(seconds)
        assert process.poll() is None, f"{work} ended early"
        process.send_signal(signal.SIGSTOP)
        os.waitpid(process.pid, os.WUNTRACED)
        return is_in(memory_of(process.pid), SECRET)


def check_forgetting(program):
    """Whatever holds the program up, a secret is gone within a second of its period's end."""
    assert keeps_secret(program, "compute", "1000000h", 0.1), "the search can't find a secret"
    holdups = ["compute", "log", "write", "search", "excerpt"]
    kept = [work for work in holdups if keeps_secret(program, work, "1s", 2)]
    assert not kept, f"an ended period's secret was kept by {kept}"


with tempfile.TemporaryDirectory() as work:
    program = build(work)
    check_bounce(program)
    check_two_periods(program)
    skip_without_proc()
    check_forgetting(program)
