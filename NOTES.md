# Notes

## Open questions
- Should the server's own lines be held to rule 3 too? Today they aren't changed, so its audit lines
  can name an account or a request in two periods, though never beside a pseudonym.

## Rules that must always hold
1. No line holds a copy of its session's id, of a value that its session guards, or of one of its
   wrapped fields, whatever name or nesting it arrives under.
2. Within one session and one period, equal values always get the same pseudonym.
3. Nothing that the logger adds to a line links a person across periods, not even the session. With
   README.md's setup, no added field identifies a customer or a request in two periods.
4. A timestamp's period is the timestamp divided by the rotation length, rounded down, and a period's
   secret is never used for a timestamp outside it.
5. Each period's secret is drawn fresh, and forgotten when the period ends. With README.md's setup,
   it's out of memory within a second, apart from the cases that README.md names.
6. A field that's declared personal and arrives unwrapped is refused, not written.
7. If a field's name is copied from a written line and declared, and it has a letter in it, then
   either the logger won't start, or that field is refused when it's unwrapped.
8. Apart from white space and what a pseudonym stands in for, an excerpt keeps all of its text, in
   order, and words that were apart stay apart. Unless it's replaced whole, each copy shows the
   pseudonym that its value has as a wrapped field in that session and period, and white space that
   stood between a copy and a word, or between two copies, is written as one space.
9. An ordinary field that holds no copy is written unchanged.
10. No excerpt is written with a tab, a carriage return, a line feed, two spaces in a row, or a
    space at either end.
11. Changing the kind or amount of white space between a value's words, or at its ends, never makes
    it readable on a line that wraps or guards it.

## Other rules
- Rule 1 leaves out a chance match with the message, a field's name, the time, a pseudonym,
  `withheld` or an escape such as `\u00eb`, even one that runs on into an excerpt's own words.
- A value's size, and the search for it, leave out the white space at its ends, so one that's empty
  or all white space has no copies. A run of white space inside it matches any run in the text.
- A copy of a value of six bytes or more is any stretch of text that spells it. ASCII case is
  ignored, `+` and white space are alike, and any byte may be its `%XX` escape, in either case. A
  copy of a shorter value has the exact bytes of its words, with real white space between them.
- A long value's own `+` isn't white space, so it can't be left out. At either end it matches one
  byte or escape, and elsewhere a run of white space too. Inside a value, `++` matches any run of
  two or more, and so does a `+` with white space beside it.
- Those allowances combine, so `%41` spells `a` and `%2B` spells a space. A `%` in the text may also
  stand for itself, and a copy may begin just after one, as in `LIKE '%31415926%'`. A value's own
  escapes aren't decoded, so `a%20b` in a value isn't spelled by `a b`.
- An ordinary text or number that holds a copy is replaced by the pseudonym of that whole text.
- In an excerpt, each copy is replaced in place by its value's pseudonym, and what's put in isn't
  searched again. A copy inside a longer one goes with the longer one. If two that remain overlap,
  or one is of a value under six bytes, the excerpt is replaced whole. Touching isn't overlapping.
- Between the copies of an excerpt as it was given, each run of spaces, tabs, carriage returns and
  line feeds is written as one space. A run at the excerpt's start or end is dropped, so one that's
  all white space is the empty text, unless it holds a copy of a value such as `++++++`.
- White space at a copy's end, where it spells a `+`, stays outside the pseudonym. It's still part
  of the copy in deciding which is longer, and whether two overlap.
- An excerpt that's replaced whole gets the pseudonym of its text as it was given.
- A stretch that's a copy of several values takes the one that it equals exactly, or else the first
  of the id, the guarded values in the order attached, and the line's wrapped fields in order.
- An excerpt is unwrapped, so it's refused under a declared name.
- Guarded values count as wrapped values of each line that's logged with their session, in every
  period, but aren't written. Guarding writes nothing, changes no pseudonym and leaves the earlier
  session as it was. The logger keeps no guarded value.
- A session that guards values is a `Personal`. As a wrapped field, or attached to another session,
  it stands for its id alone, and doesn't bring what it guards.
- A refusal fails the whole call, which writes nothing.
- A forgotten secret is only zeroed if the importer says `must wipe memory`. Importers aren't to
  grant the package anything more, such as `may reveal`.
- A line's timestamp is the wall clock's time once its search for copies is done. It's written as
  `at`, with its period as `period`. It isn't the `time` that the JSON logger adds.
- A rotation may have any length above zero, and a line any number of values.
- Periods count from the start of 1970 in UTC, so a rotation of 24 hours happens at midnight UTC.
- Values are equal if their bytes are, so `Ann@example.com` and `ann@example.com` differ, as do two
  that are only spaced differently.
- `new` fails with `InvalidName` if a name, once its ends are trimmed, has an ASCII control
  character or any of `, ; | * ? [ ] " ' \`. The failure holds the first such name, as it was given.
  A bad rotation is reported first. Every other name is accepted, even a blank one, and a field may
  have any name.
- A declared name matches whole parts of a field's dotted name, at any depth, ignoring ASCII case
  and list positions. It covers all that's nested in that field, and may have dots, as in
  `buyer.name`. Only ASCII case is ignored.
- Parts that are numbers or blank, and spaces around a part, are ignored in both names. So
  `to.0.name` covers `to.1.name`, and `to.0` covers all of `to`. A declared name that's only numbers
  matches those numbers where a field's name spells them out, and not a list's positions.
- An unwrapped declared field is refused even if its line's level is turned off.
- A field called `at`, `period` or `session` is written with the prefix `field_`. Names aren't
  quoted in a plain line, so there one with a space, such as `seen at`, can read as two.
- A declared `field_at`, `field_period`, `field_session`, `field_time`, `field_level` or
  `field_msg`, in any ASCII case, also covers the field that gets that prefix: one that isn't
  nested, and is called exactly `at`, `period`, `session`, `time`, `level` or `msg`. That holds for
  plain and JSON logs alike, and the refusal names the field as the code does.
- Rule 7 doesn't reach a name that the program's Log provider changes in another way, which the
  package can't see. With `JsonLogger.new(groups: ["http"])`, a field called `http` is written as
  `field_http`, and declaring that doesn't cover it.
- Fields are written whole and in the order given, even if two share a name. An empty group or list
  writes nothing.
- An empty wrapped value gets a pseudonym.
- If the clock goes back into a period whose secret was drawn and forgotten, the line is written
  with `withheld` in place of each pseudonym, in an excerpt too. No other period is `withheld`, even
  if the clock was set ahead of it.
