# Reviews

## 2027-01-07, at bebeb59

‹x› stands for the pseudonym of x, and `\n`, `\r` and `\t` for a line feed, a carriage return and a
tab.

### What was tried
All of it ran in optimized programs that import the package, and aren't committed.
- 20,000 drawn lines, with copies planted in other cases, escapes, white space and multi-byte
  characters. Each excerpt and ordinary text matched a separate model of NOTES.md's rules for
  copies, and none panicked.
- Plain and JSON lines, also under `ExtraFields`, with 100 KB texts, control characters, empty
  values and repeated names. Nothing was cut or lost.
- The README's example, times before 1970, a clock that jumps both ways, and rotations from 1 µs to
  the longest. Four cores logged 200,000 lines over 677 periods, and agreed in each.
- Times for one text against many, for values that nearly match, and for runs of `%25`.

### Bugs
No wrapped value was written where the rules say that it's found. Two lesser bugs:

1. **Words that were apart are run together when a guarded value begins with `+`.**
   - Input: guard the phone number `+447700900123`, and log the excerpt
     `invalid number\n447700900123 rejected`, from a gateway that drops the plus sign.
   - Right answer: `invalid number ‹+447700900123› rejected`. The ticket and rule 8 of NOTES.md say
     that words that were apart stay apart. The open question there is about a value that has white
     space at an end, and this one has none.
   - It wrote `invalid numberp_tvcngrgsrjtpfcjd rejected`, in plain and JSON lines alike, and does
     the same with a space for the `\n`. With `ann@example.com` guarded too,
     `failed:\n\tann@example.com\n\t447700900123\n` is written as
     `failed: p_tmfhtbddndmcpcjvp_tvcngrgsrjtpfcjd`. A search for a pseudonym as a word misses these.

2. **One excerpt that names many of its line's values takes minutes.**
   - Input: a bulk mailing's bounce. The line has 20,000 wrapped fields, `user0@example.com` to
     `user19999@example.com`, and one excerpt of 729 KB with `550 <userN@example.com> unknown\r\n`
     for each.
   - Right answer: the same line in seconds. README.md gives 5 s for 20,000 values and 20,000 texts.
     The same bytes took 4 s as 20,000 ordinary texts, and 11 s as 20,000 excerpts.
   - It took 103 s, and the call doesn't return until then. With a slightly longer reply for each,
     2,000 values took 1.5 s, 5,000 took 9 s and 10,000 took 37 s.

### For the owner to decide
The rules allow each of these, and each was seen. All but the last leave a customer's data readable.
- **A stray space in a wrapped value turns its guard off.** With `ann@example.com ` guarded as it
  was typed, the excerpt `550 <ann@example.com> unknown` and the text `ann@example.com` are written
  unchanged. The README's example wraps `typed_email` untrimmed, and doesn't warn of this. Should
  white space at a value's ends be ignored in the search?
- **A phone number without its `+` is only found after white space.** With `+447700900123` guarded,
  `to=447700900123` and `447700900123 rejected` are written unchanged.
- **An address of several lines is missed if its line breaks differ.** With `1 Elm Row\nLeeds`
  guarded, `1 Elm Row\r\nLeeds` and `1 Elm Row\n\tLeeds` are both written as `1 Elm Row Leeds`.
  This is the first open question in NOTES.md.
- **Guarding more can hide less.** With `1 Elm Row, London` and `London` guarded, the excerpt
  `1 Elm Row,\r\n London` is written as `1 Elm Row, ‹London›`, which shows the street.
- **An ordinary text isn't searched across a line break.** With `1 Elm Row` guarded, `1 Elm\nRow` is
  replaced as an excerpt, and written unchanged as a text.
- **Other systems' usual spellings aren't found.** With `o'brien@example.com`, `Zoë Müller` and
  `ann@example.com` guarded, these are unchanged: `o''brien@example.com` (SQL),
  `o&#39;brien@example.com` (HTML), `Zo\u00eb M\u00fcller` (JSON), `ZOË MÜLLER`,
  `ann%2540example.com` and `bounce+ann=example.com@x.org`. So is `ANN` if `Ann` is guarded, and the
  number 123456 if `00123456` is.
- **A renewed session loses its guards.** After `guard(new_id, [old_session])`, the old id is
  replaced, but the email that the old session guarded is written.
- **A declared name can still protect nothing.** `new` accepts `phone address`, and `account` after
  a byte-order mark, and then unwrapped fields called `phone` and `account` are written.
- **A clock that's briefly set ahead costs the rest of the period.** Once it's set back, each line
  has `withheld` until that period ends, which can be a day at the README's rotation.
