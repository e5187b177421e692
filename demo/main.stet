// A shop that logs two customers' orders, and then one more after the pseudonyms have rotated.
// ROTATION sets the rotation length, which is one second here so that there's little to wait for.

must wipe memory

import cores
import logging
import pseudolog { Personal }
import runtime
import settings
import system
import tasks
import pseudolog/field

data Customer { session: Personal, email: Personal, address: Personal }

// Personal values are wrapped as they come in, so the rest of the program can't print them.
fn sign_in(session: Str, email: Str, address: Str) -> Customer {
  customer = Customer {
    session: pseudolog.wrap(session),
    email: pseudolog.wrap(email),
    address: pseudolog.wrap(address),
  }

  pseudolog.info(customer.session, "signed in", [field.personal("email", customer.email)])
  customer
}

fn check_out(customer: Customer, cents: Int) {
  pseudolog.info(customer.session, "order paid", [
    field.personal("email", customer.email),
    field.number("cents", cents),
    field.group("shipping", [
      field.personal("address", customer.address),
      field.text("method", "express"),
    ]),
  ])
}

fn run_shop(rotation: Duration) {
  ann = sign_in("6f1c0a9e52d7", "ann@example.com", "1 Elm Row")
  bob = sign_in("b83e47d1c905", "bob@example.com", "22 Oak Lane")
  check_out(ann, 2500)
  check_out(bob, 990)

  // This forgets to wrap the email, so it's refused.
  pseudolog.info(ann.session, "receipt sent", [field.text("email", "ann@example.com")]) catch e {
    logging.error("a line was refused", [("reason", "{e}")])
  }

  if tasks.sleep(rotation) is :woke { check_out(ann, 400) }
}

// In a server, `logging.JsonLogger` would add the request's number, which joins two periods.
data JsonLines {}

JsonLines is Log {
  fn is_enabled(self, level: logging.Level) -> Bool { level is not :debug }
  fn line(self, line: LogLine) { @record(logging.wrap_plain_line(line)) }
  fn record(self, record: system.LogRecord) {
    if logging.is_enabled(record, :info) { Log.line(record.json(Clock.now())) }
  }
}

data Finished {}

fn main() {
  rotation = settings.duration("ROTATION") else 1s
  runtime.use_json_log()
  with Log = JsonLines {}, pseudolog.Logger = pseudolog.new(rotation, ["email", "address"]) {
    // Secrets are forgotten on a thread of their own, which the program's work can't hold up.
    cores.each(2, core => {
      if core == 1 { return pseudolog.forget_on_schedule() }
      run_shop(rotation)
      fail Finished {}  // This stops the other thread.
    }) catch Finished(_) {}
  }
}
