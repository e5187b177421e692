# Reviews

## 2027-01-07, at bebeb59

‹x› stands for the pseudonym of x, and `\n`, `\r` and `\t` for a line feed, a carriage return and a
tab.

### What was tried
All of it ran in optimized programs that import the package, and aren't committed.
- 20,000 drawn lines, with copies planted in other cases, escapes, white space and multi-byte
  characters. Each excerpt and ordinary text matched a separate model of NOTES.md's rules for
  copies, and none panicked.
- Plain and JSON lines, also under `ExtraFields`, with 100 KB texts, control characters, empty
  values and repeated names. Nothing was cut or lost.
- The README's example, times before 1970, a clock that jumps both ways, and rotations from 1 µs to
  the longest. Four cores logged 200,000 lines over 677 periods, and agreed in each.
- Times for one text against many, for values that nearly match, and for runs of `%25`.

### Bugs
No wrapped value was written where the rules say that it's found. Two lesser bugs:

1. **Words that were apart are run together when a guarded value begins with `+`.**
   - Input: guard the phone number `+447700900123`, and log the excerpt
     `invalid number\n447700900123 rejected`, from a gateway that drops the plus sign.
   - Right answer: `invalid number ‹+447700900123› rejected`. The ticket and rule 8 of NOTES.md say
     that words that were apart stay apart. The open question there is about a value that has white
     space at an end, and this one has none.
   - It wrote `invalid numberp_tvcngrgsrjtpfcjd rejected`, in plain and JSON lines alike, and does
     the same with a space for the `\n`. With `ann@example.com` guarded too,
     `failed:\n\tann@example.com\n\t447700900123\n` is written as
     `failed: p_tmfhtbddndmcpcjvp_tvcngrgsrjtpfcjd`. A search for a pseudonym as a word misses these.

2. **One excerpt that names many of its line's values takes minutes.**
   - Input: a bulk mailing's bounce. The line has 20,000 wrapped fields, `user0@example.com` to
     `user19999@example.com`, and one excerpt of 729 KB with `550 <userN@example.com> unknown\r\n`
     for each.
   - Right answer: the same line in seconds. README.md gives 5 s for 20,000 values and 20,000 texts.
     The same bytes took 4 s as 20,000 ordinary texts, and 11 s as 20,000 excerpts.
   - It took 103 s, and the call doesn't return until then. With a slightly longer reply for each,
     2,000 values took 1.5 s, 5,000 took 9 s and 10,000 took 37 s.

### For the owner to decide
The rules allow each of these, and each was seen. All but the last leave a customer's data readable.
- **A stray space in a wrapped value turns its guard off.** With `ann@example.com ` guarded as it
  was typed, the excerpt `550 <ann@example.com> unknown` and the text `ann@example.com` are written
  unchanged. The README's example wraps `typed_email` untrimmed, and doesn't warn of this. Should
  white space at a value's ends be ignored in the search?
- **A phone number without its `+` is only found after white space.** With `+447700900123` guarded,
  `to=447700900123` and `447700900123 rejected` are written unchanged.
- **An address of several lines is missed if its line breaks differ.** With `1 Elm Row\nLeeds`
  guarded, `1 Elm Row\r\nLeeds` and `1 Elm Row\n\tLeeds` are both written as `1 Elm Row Leeds`.
  This is the first open question in NOTES.md.
- **Guarding more can hide less.** With `1 Elm Row, London` and `London` guarded, the excerpt
  `1 Elm Row,\r\n London` is written as `1 Elm Row, ‹London›`, which shows the street.
- **An ordinary text isn't searched across a line break.** With `1 Elm Row` guarded, `1 Elm\nRow` is
  replaced as an excerpt, and written unchanged as a text.
- **Other systems' usual spellings aren't found.** With `o'brien@example.com`, `Zoë Müller` and
  `ann@example.com` guarded, these are unchanged: `o''brien@example.com` (SQL),
  `o&#39;brien@example.com` (HTML), `Zo\u00eb M\u00fcller` (JSON), `ZOË MÜLLER`,
  `ann%2540example.com` and `bounce+ann=example.com@x.org`. So is `ANN` if `Ann` is guarded, and the
  number 123456 if `00123456` is.
- **A renewed session loses its guards.** After `guard(new_id, [old_session])`, the old id is
  replaced, but the email that the old session guarded is written.
- **A declared name can still protect nothing.** `new` accepts `phone address`, and `account` after
  a byte-order mark, and then unwrapped fields called `phone` and `account` are written.
- **A clock that's briefly set ahead costs the rest of the period.** Once it's set back, each line
  has `withheld` until that period ends, which can be a day at the README's rotation.

## 2027-01-07, a second look, at b049414

The code hasn't changed since the review above, so its two bugs are still open. This one looked at
the package inside a server, at secrets in memory, and at the gaps that weren't tried above.

### What was tried
All of it ran in programs that import the package, and aren't committed.
- An HTTP server on one core and on four, with 8,000 requests from 16 callers at once, a panic, a
  request stopped in the middle of a line, a restart, and 2.4 MB lines into a pipe. Each request
  that succeeded had its line, and each period had one pseudonym until the restart.
- Searching the process's memory for any 16 bytes that give a written pseudonym. The server kept no
  ended period's secret, even after the panic and the stopped request.
- More ways to read a `Personal`, such as `trace`, a panic, a failed test, JSON, sorting and a
  failure. None showed it.
- Empty, 1,500-byte and oddly spelled names and messages, the largest numbers, a log line inside an
  excerpt, nesting 30,000 deep, a 100 MB value, and values that were escaped ten times over.
- A year of one-second periods, which took 740 MB, close to what README.md says.

A port to code in another language wasn't tried.

### Bugs
No wrapped value was written where the rules say that it's found. One lesser bug:

1. **An ended period's secret stays in memory while the program is busy or its log is stalled.**
   - Input: the README's `main`, with `must wipe memory`, `forget_on_schedule` and a rotation of
     1 s. `serve` logs one line with `ann@example.com` wrapped, and then computes without waiting,
     as a batch job does. Or it goes on logging to a pipe whose reader has paused.
   - Right answer: the secret is gone when its period ends. SPEC.md and rule 5 say so, and README.md
     says that `forget_on_schedule` "forgets each secret as its period ends", with no exception. It
     was gone when `serve` slept or waited for input.
   - In both cases it was still there 20 s, or 20 periods, after its end, when the trial stopped.
     The key that was read from memory confirmed that the line's pseudonym was `ann@example.com`.

### For the owner to decide
The rules allow each of these, and each was seen. The likeliest to hurt come first.
- **In a server, a request that spans a rotation joins the two periods.** The README's `JsonLogger`
  adds the request's number to each line. A handler that logged 0.15 s before a period's end and
  0.15 s after wrote `"request":1,"core":1` on both lines, beside the old pseudonyms of the session
  and the email, and then the new. README.md only warns of the caller's own fields.
- **A SQL `change` handler can't log.** A call of `info` in one doesn't build
  (`effect-not-allowed`), nor does one inside the store's `database.write`. The SQL starter's
  bookings are such handlers, so their authors are left with the standard log, which hides nothing.
- **In a server, a slow line is lost, and fails its request.** A request gets 250 ms of CPU time by
  default. The bounce in bug 2 above was written for 1,000 recipients, but for 1,500 the caller got
  a 500, and the line wasn't written.
- **A restart breaks the trail.** The same session and email got other pseudonyms in the same
  period, and no line says that the secret changed. README.md says that each process has its own,
  but SPEC.md promises one pseudonym for the session and the period. Is one process enough?
- **A number or an address that's spaced another way is readable.** With
  `GB29 NWBK 6016 1331 9268 19` and `4111111111111111` guarded, `GB29NWBK60161331926819` and
  `4111 1111 1111 1111` are unchanged. So is `1 Elm Row, Leeds` if it has a no-break space, or if a
  mail server puts `\r\n550 5.1.1` after its comma.
- **A well-known error gives away a value that's a common word.** With the city `Reading` wrapped,
  `error reading response` is written as `error ‹Reading› response`, beside `city=‹Reading›`.
- **A tiny guarded value wipes out the errors.** If a form's unused line is one space, and is
  guarded, each text or excerpt with a space is replaced whole. So are `timed\nout`, and ` \n`,
  which the ticket has as the empty text. The house number `5` turns `status=550` into a pseudonym.
- **Guarding the same value again slows every later line.** If a session is kept, and guards its
  email anew on each request, a 1 KB excerpt with one copy takes 0.03 ms at first, 46 ms after
  10,000 requests and 0.7 s after 100,000.
- **Without `must wipe memory`, an ended secret can still be read.** It was there 20 s later in an
  idle program. README.md says so, but the program builds with no warning if the line is left out.
- **`JsonLogger`'s `groups` can undo a name.** With the group `http`, an unwrapped field is written
  as `field_http` though that's declared, as README.md says. With the group `session`, the line's
  own session is written as `field_session`, the same name as a caller's field called `session`.
