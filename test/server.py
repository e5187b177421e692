#!/usr/bin/env python3
"""Builds README.md's setups for one core and for several around a server, and reads its log."""

import sys

sys.dont_write_bytecode = True
from support.example import blocks_under, built, lines_of_request, with_serve

# This takes the place of an example's `serve`.
SERVER = r"""
fn log_bounce() {
  emails = List.filled_by(1500, n => "user{n}@example.com")
  reply = emails.map(to => "550 <{to}> unknown\r\n").join("")
  fields = emails.map(to => field.personal("to", pseudolog.wrap(to)))
  session = pseudolog.wrap("6f1c0a9e52d7")
  pseudolog.info(session, "bounced", fields + [field.excerpt("reply", reply)])
}

fn log_email() {
  email = field.personal("email", pseudolog.wrap("ann@example.com"))
  pseudolog.info(pseudolog.wrap("6f1c0a9e52d7"), "seen", [email]) catch _ { panic("refused") }
}

fn serve() {
  port = settings.port("PORT") else 8080
  config = http.Config { request_ids: request_ids.Options {}, log_requests: true }
  http.serve("127.0.0.1", port, config, auth.no_sign_in, http.json_errors, router => {
    router.read("GET /bounce", (_: http.Anyone) => {
      log_bounce() catch _ { panic("refused") }
      http.text(200, "logged")
    })
    router.read("GET /twice", (_: http.Anyone) => {
      logging.add_request_field("customer", "42")
      log_email()
      _ = tasks.sleep(1100ms)
      log_email()
      http.text(200, "logged")
    })
  })
}
"""
IMPORTS = ["server/auth", "server/http", "server/request_ids", "server/verbs { Verbs }", "tasks"]


def check_bounce(program):
    """A bounce for 1,500 recipients is written within a request's default limits."""
    [line] = lines_of_request(program, "/bounce")
    pseudonyms = [value for name, value in line if name == "to"]
    assert len(set(pseudonyms)) == 1500
    assert dict(line)["reply"] == " ".join(f"550 <{each}> unknown" for each in pseudonyms)


def check_two_periods(program):
    """A request that spans a rotation doesn't join its two lines."""
    before, after = map(dict, lines_of_request(program, "/twice"))
    assert before["email"] != after["email"] and before["session"] != after["session"]

    # The server was told to add all that it can, and none of that is beside a pseudonym.
    for line in before, after:
        assert list(line) == ["time", "level", "msg", "at", "period", "session", "email"], line
    assert [name for name in before if before[name] == after[name]] == ["level", "msg"]


for heading in "The safe setup", "On several cores":
    with built(with_serve(blocks_under(heading)[0], SERVER, IMPORTS)) as program:
        check_bounce(program)
        check_two_periods(program)
