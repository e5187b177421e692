#!/bin/sh
# Checks that a program which doesn't trust the package can import it and log with it.
. test/support/statements.sh

# A wrapped value can pass through the program's own ports.
run 'Inbox.put(email)
    pseudolog.info(session, "sent", [field.personal("to", Inbox.next() else panic("lost"))])'
grep -q '^info: sent .* to="p_[a-z]\{16\}"$' lines.log

# So can a session that guards one.
run 'Inbox.put(pseudolog.guard(session, [email]))
    pseudolog.info(Inbox.next() else panic("lost"), "sent", [field.text("to", "ann@example.com")])'
grep -q '^info: sent .* to="p_[a-z]\{16\}"$' lines.log
