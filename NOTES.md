# Notes

## Open questions about the spec
- **How far does "no written line contains the bytes of a wrapped value" go?** It can't hold to the
  letter, since a customer called "e" is in the word "level". Here it covers the wrapped values of
  the line that's being written, and every ordinary value on that line. It leaves out a chance match
  with the message, a field's name, the time, a pseudonym or an escape such as `\u00eb`. It also
  leaves out a copy in another case, and a plain copy of a value that's only wrapped on another
  line, since finding that would mean keeping everyone's data.
- **Is the field refused, or its line?** The whole call fails and writes nothing, so that the
  mistake is noticed.
- **What if the clock goes back into a period whose secret is forgotten?** The old secret is gone,
  and a second one would give one person two pseudonyms. So the line is written with `withheld` in
  place of each pseudonym.
- **Should a forgotten secret be zeroed in every program?** Now that needs `must wipe memory` in the
  importer. Marking the key `secret` would do it without, but each importer would have to grant the
  package `may reveal`.
- **Which time is a line's timestamp?** Here it's `at`. The `time` that the JSON logger adds is read
  a moment later, so it can fall in the next period. To avoid that, the package would have to format
  its own lines.
- **Should `new` fail on a name that looks like a mistake?** Names are taken literally, so
  `address.*` and `email,address` protect nothing. Nor does `field_session` protect a field called
  `session`, or `émail` one called `Émail`.
- **How short may a rotation be?** Any length is accepted, but the logger keeps about 25 bytes for
  each period in which it wrote a line. That's 200 KB a year at one hour, and 800 MB at one second.
  Keeping only the latest would mean `withheld` on every line after a clock that ran ahead is set
  right, until it catches up.
- **How many wrapped values may a line have?** There's no limit, and the search for repeats takes
  17 ms for 1,000 of each kind of value, and 5 s for 20,000. extra/multi_search could do it in one
  pass, but takes up to a kilobyte for each wrapped byte, or else isn't proved.

## Rules that must always hold
1. A customer's wrapped value is never in a log line, whatever name or nesting it arrives under.
2. Within one session and one period, equal values always get the same pseudonym.
3. Nothing that the logger adds to a line links a person across periods, not even the session.
4. A timestamp's period is the timestamp divided by the rotation length, rounded down, and a period's
   secret is never used for a timestamp outside it.
5. Each period's secret is drawn fresh, and forgotten when the period ends.
6. A field that's declared personal and arrives unwrapped is refused, not written.

## Other rules
- A line's timestamp is the wall clock's time, which is written as `at`, with its period as
  `period`.
- Periods count from the start of 1970 in UTC, so a rotation of 24 hours happens at midnight UTC.
- Values are equal if their bytes are, so `Ann@example.com` and `ann@example.com` differ.
- A declared name matches whole parts of a field's dotted name, at any depth, ignoring ASCII case
  and list positions. It covers all that's nested in that field, and may have dots, as in
  `buyer.name`.
- Parts that are numbers or blank, and spaces around a part, are ignored in both names. So
  `to.0.name` covers `to.1.name`, and `to.0` covers all of `to`. A declared name that's only numbers
  matches those numbers where a field's name spells them out, and not a list's positions.
- An unwrapped declared field is refused even if its line's level is turned off.
- A field called `at`, `period` or `session` is written with the prefix `field_`. Names aren't
  quoted in a plain line, so there one with a space, such as `seen at`, can read as two.
- Fields are written whole and in the order given, even if two share a name. An empty group or list
  writes nothing.
- An empty wrapped value gets a pseudonym, and doesn't count as being contained in other values.
- If the clock is set ahead and then back, only periods whose secrets were drawn and forgotten are
  `withheld`.
- A wrapped value can cross any port, so code in another language that provides one can read it.
