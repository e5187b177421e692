# Notes

## Rules that must always hold
1. No line holds a copy of its session's id, of a value that its session guards, or of one of its
   wrapped fields, whatever name or nesting it arrives under, and whatever the kind or amount of
   white space between the value's words or at its ends. That leaves out a chance match with the
   message, a field's name, the time, a pseudonym, `withheld` or an escape such as `\u00eb`, even
   one that runs on into an excerpt's own words.
2. Within one session and one period, equal values always get the same pseudonym.
3. Nothing that the logger adds to a line links a person across periods, not even the session. With
   README.md's setup, no field that's added to a line of this package's identifies a customer or a
   request in two periods. A server's own lines are outside this rule.
4. A timestamp's period is the timestamp divided by the rotation length, rounded down, and a
   period's secret is never used for a timestamp outside it.
5. Each period's secret is drawn fresh, and forgotten when the period ends. With README.md's setup,
   it's out of memory within a second, apart from the cases that README.md names.
6. A field that's declared personal and arrives unwrapped is refused, not written. A name that has a
   letter in it can be declared by copying it from a written line: either the logger won't start, or
   that field is covered. That leaves out a name that the program's Log provider changes in a way
   that the package can't see, as `JsonLogger`'s `groups` do.
7. An excerpt is written with no tab, carriage return or line feed, no two spaces in a row and no
   space at either end. Apart from white space and what a pseudonym stands in for, it keeps all of
   its text, in order, and words that were apart stay apart. Unless it's replaced whole, each copy
   shows the pseudonym that its value has as a wrapped field in that session and period, and white
   space that stood between a copy and a word, or between two copies, is written as one space.
8. An ordinary field that holds no copy is written unchanged.

## Other rules
These add to SPEC.md and README.md. A long value is one of six bytes or more.

**Copies**
- The ways of spelling a long value combine, and an escape may be in either case, so `%41` spells
  `a` and `%2b` spells a space. A short value's words need real white space between them.
- A `%` in the text may also stand for itself, and a copy may begin just after one, as in
  `LIKE '%31415926%'`. A value's own escapes aren't decoded, so `a b` doesn't spell `a%20b`.
- A long value's own `+` isn't white space, so it can't be left out. At either end it matches one
  byte or escape, and elsewhere a run of white space too. Inside a value, `++` matches any run of
  two or more, and so does a `+` with white space beside it.

**Excerpts**
- What's put in place of a copy isn't searched again.
- Copies that only touch don't overlap. White space at a copy's end, where it spells a `+`, is part
  of the copy in deciding which is longer, and whether two overlap.
- An excerpt that's all white space isn't the empty text if it holds a copy of a value such as
  `++++++`.

**Guarding**
- Guarded values are searched for in every period, but aren't written. Guarding writes nothing and
  changes no pseudonym, and the logger keeps no guarded value.

**Declared names**
- A declared name covers all that's nested in its field, and may have dots, as in `buyer.name`.
- List positions, parts that are numbers or blank, and spaces around a part are ignored in both
  names, so `to.0` covers all of `to`. A declared name that's only numbers matches those numbers
  where a field's name spells them out, and not a list's positions.
- A declared name with the prefix `field_`, in any ASCII case, covers its field in plain and JSON
  logs alike, and the refusal names the field as the code does.
- An unwrapped declared field is refused even if its line's level is turned off.

**Lines**
- A line may have any number of values, and two fields may share a name. An empty wrapped value gets
  a pseudonym, and an empty group or list writes nothing.
- Names aren't quoted in a plain line, so there one with a space, such as `seen at`, can read as
  two.

**Periods**
- A line's timestamp, `at`, is the wall clock's time once its search for copies is done.
- Periods count from the start of 1970 in UTC, so a rotation of 24 hours happens at midnight UTC.
- Only a line that's written draws its period's secret. So a period is never `withheld` if it only
  had calls that were refused or turned off, or if the clock was set past it before it had any.
- Importers aren't to grant the package more than README.md does, such as `may reveal`.
