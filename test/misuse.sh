#!/bin/sh
# Checks that a program which tries to get at a wrapped value, or to log it, doesn't build.
. test/support/statements.sh

# The statements have to be refused with this error.
refuse() {
  if build "$2" --dev; then echo "this was built: $2"; exit 1; fi
  grep -q "error: $1:" build.log || { echo "expected $1 for: $2"; cat build.log; exit 1; }
}

# Nothing outside the package can read a wrapped value or a secret.
refuse interpolation-type 'Log.line("{email}")'
refuse not-comparable 'Log.line("{email == session}")'
refuse private-field 'Log.line("{reveal email.hidden.size}")'
refuse not-public 'Log.line("{email.bytes()}")'
refuse not-public 'Log.line("{email.occurs_in("ann@example.com")}")'
refuse not-public 'Log.line("{email.equals("ann@example.com".bytes)}")'
refuse not-public 'Log.line("{email.is_short()}")'
refuse not-public '_ = email.scan("ann@example.com")'
refuse not-public '_ = pseudolog.Logger.stamp()'
refuse private-field 'Log.line("{pseudolog.new(1h, []).keyring.secrets.size}")'
refuse not-listed 'Log.line("{field.entries_of([field.personal("to", email)]).size}")'
refuse interpolation-type 'Log.line("{pseudolog.guard(session, [email])}")'
refuse not-comparable 'Log.line("{pseudolog.guard(session, [email]) == session}")'
refuse private-field 'Log.line("{pseudolog.guard(session, [email]).guarded.size}")'

# Nor can it guess one by putting it in a set, or by comparing what holds it.
refuse unmet-trait 'Log.line("{Set.of([email, session]).size}")'
refuse not-comparable 'Log.line("{field.personal("to", email) == field.personal("to", session)}")'

# Data can't get into a message or a field's name.
refuse type-mismatch 'pseudolog.info(session, "sent to {Env.args().size}")'
refuse type-mismatch 'pseudolog.info(session, "sent", [field.number("to {Env.args().size}", 1)])'
