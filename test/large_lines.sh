#!/bin/sh
# Checks that very large lines, sessions and lists of names are handled in full, and in time.
. test/support/statements.sh

# A very large line. Each of its 3,000 ordinary values is searched for 3,000 wrapped ones.
run 'pseudolog.info(session, "sent", [field.list("to", List.filled_by(3000, n => [
      field.personal("email", pseudolog.wrap("user{n}@example.com")),
      field.text("reply", if n % 2 == 0 { "ok" } else { "user{n}@example.com bounced" }),
    ]))])'
test "$(grep -o '="p_' lines.log | wc -l)" -eq 4501
test "$(grep -o '="ok"' lines.log | wc -l)" -eq 1500

# Ordinary values don't slow each other down.
run 'pseudolog.info(session, "sent", List.filled_by(300_000, n => field.number("n", n)))'
test "$(grep -o ' n=' lines.log | wc -l)" -eq 300000

# Whatever kind of field a line has many of, flat or nested, and with a few of the other kinds at
# either end, its time is in proportion to its size.
for many in 'field.number("n", n)' 'field.text("n", "item {n}")' \
    'field.text("n", "{n} ann@example.com")' 'field.excerpt("n", "{n} ann@example.com")' \
    'field.personal("n", pseudolog.wrap("user {n}"))'; do
  run 'few = [field.personal("email", email), field.text("plan", "team")]
    many = List.filled_by(200_000, n => '"$many"')
    pseudolog.info(session, "sent", many + few)
    pseudolog.info(session, "sent", few + [field.list("to", many.map(one => [one]))])'
  test "$(grep -o '[ .]n=' lines.log | wc -l)" -eq 400000
done

# A 10 MB text is written whole, unless a wrapped value is at its far end.
run 'long = "x".repeat(10_000_000)
    pseudolog.info(session, "sent", [
      field.text("clean", long),
      field.text("repeat", "{long}ann@example.com"),
      field.personal("email", email),
    ])'
test "$(tr -cd x < lines.log | wc -c)" -eq 10000000

# Nor does a long value that nearly matches everywhere slow the search, with an escape or without.
run 'half = "x".repeat(100_000)
    long = "x".repeat(5_000_000)
    pseudolog.info(session, "sent", [
      field.text("clean", long),
      field.text("escaped", "%20{long}"),
      field.text("repeat", "{long}%59{half}"),
      field.personal("name", pseudolog.wrap("{half}y{half}")),
    ])'
test "$(tr -cd x < lines.log | wc -c)" -eq 10000000

# An excerpt has all of its 30,000 copies replaced within five seconds, with 22 values guarded.
run 'signed_in = pseudolog.guard(session, [email, pseudolog.wrap("1 Elm Row")])
    others = List.filled_by(20, n => pseudolog.wrap("user{n + 1}@example.com"))
    reply = "550 no such mailbox ann@example.com; ".repeat(30_000)
    pseudolog.info(pseudolog.guard(signed_in, others), "sent", [field.excerpt("reply", reply)])' 5
test "$(grep -o '550 no such mailbox p_[a-z]\{16\};[ "]' lines.log | wc -l)" -eq 30000
grep -q ';"$' lines.log

# An excerpt of 11 MB has all of its 300,000 copies replaced, with 100 more values guarded.
run 'others = List.filled_by(100, n => pseudolog.wrap("user{n}@example.com"))
    reply = "550 no such mailbox ANN%40example.com; ".repeat(300_000)
    pseudolog.info(pseudolog.guard(session, others + [email]), "sent", [
      field.excerpt("reply", reply),
    ])'
test "$(grep -o '550 no such mailbox p_[a-z]\{16\};[ "]' lines.log | wc -l)" -eq 300000
grep -q ';"$' lines.log

# An excerpt of 30,000 broken lines, and one with a million spaces, are evened out in five seconds.
run 'reply = "550 no such\r\n\tmailbox ann@example.com;\r\n".repeat(30_000)
    pseudolog.info(pseudolog.guard(session, [email]), "sent", [
      field.excerpt("gap", "a{" ".repeat(1_000_000)}b"),
      field.excerpt("reply", reply),
    ])' 5
test "$(grep -o '550 no such mailbox p_[a-z]\{16\};[ "]' lines.log | wc -l)" -eq 30000
grep -q ' gap="a b" reply="550 .*;"$' lines.log

# An excerpt of 11 MB has its 300,000 copies that span a line break replaced too.
run 'reply = "no 1 Elm\r\n\tRow for ann@example.com;\n".repeat(300_000)
    signed_in = pseudolog.guard(session, [email, pseudolog.wrap("1 Elm Row")])
    pseudolog.info(signed_in, "sent", [field.excerpt("reply", reply)])'
test "$(grep -o 'no p_[a-z]\{16\} for p_[a-z]\{16\};[ "]' lines.log | wc -l)" -eq 300000

# A value that begins with a plus sign and a space has a copy from each of a million spaces.
run 'reply = "call{" ".repeat(1_000_000)}44 7700 now"
    pseudolog.info(pseudolog.guard(session, [pseudolog.wrap("+ 44 7700")]), "sent", [
      field.excerpt("reply", reply),
    ])'
grep -q ' reply="call p_[a-z]\{16\} now"$' lines.log

# A long value that repeats itself doesn't slow an excerpt, whether or not its copies overlap.
run 'long = "x".repeat(1_000_000)
    pseudolog.info(pseudolog.guard(session, [pseudolog.wrap(long)]), "sent", [
      field.excerpt("apart", "{long} is %22{long}%22, not {long[1..]}."),
      field.excerpt("overlapping", long.repeat(5)),
    ])'
grep -q ' apart="p_[a-z]* is %22p_[a-z]*%22, not x*\." overlapping="p_[a-z]*"$' lines.log

# A million values can be attached one at a time.
run 'var guarding = session
    for n in 0..1_000_000 { guarding = pseudolog.guard(guarding, [pseudolog.wrap("{n}@example.com")]) }
    pseudolog.info(guarding, "sent", [field.excerpt("reply", "to 999999@example.com")])'
grep -q ' reply="to p_[a-z]\{16\}"$' lines.log

# A million names can be declared, and an importer can catch the failure for a bad one after them.
run 'names = List.filled_by(1_000_000, n => "name{n}") + ["email,address"]
    _ = pseudolog.new(1h, names[..1_000_000].map(name => name[..]))
    _ = pseudolog.new(1h, names.map(name => name[..])) catch pseudolog.InvalidName(invalid) {
      Log.line("refused {invalid.name}")
    }'
grep -q '^refused "email,address"$' lines.log

# A development build has a far slower search for bytes, so the rest are optimized.

# A bounce that names all of its line's 10,000 recipients is written in five seconds.
run_optimized 'emails = List.filled_by(10_000, n => "user{n}@example.com")
    reply = emails.map(to => "550 <{to}> unknown\r\n").join("")
    fields = emails.map(to => field.personal("to", pseudolog.wrap(to)))
    pseudolog.info(session, "bounced", fields + [field.excerpt("reply", reply)])' 5
grep -o ' to="[^"]*' lines.log | sed 's/ to="\(.*\)/550 <\1> unknown/' | paste -s -d ' ' > expected
test "$(grep -o '550 <p_[a-z]\{16\}> unknown' expected | sort -u | wc -l)" -eq 10000
grep -o ' reply="[^"]*' lines.log | cut -d '"' -f 2 | cmp - expected

# So is any excerpt that names 5,000 values, however they're quoted, and with a value in each copy.
for quoted in 'value' 'value.upper_ascii()' 'value.percent_encode()' '"%{value}%"' \
    'value.replace(" ", "\r\n\t")' 'value.replace("+", "\n")'; do
  run_optimized '
    values = List.filled_by(5000, n => "{if n % 2 == 0 { "+" } else { "" }}44 {n} Elm Row")
    reply = values.reversed().map(value => "no such customer, and none like it: <{'"$quoted"'}>\n")
    guarded = (values + ["Elm Row"]).map(value => pseudolog.wrap(value))
    fields = [field.excerpt("reply", reply.join(""))]
    pseudolog.info(pseudolog.guard(session, guarded), "sent", fields)' 3
  test "$(grep -o '<[ %]\?p_[a-z]\{16\}%\?>' lines.log | sort -u | wc -l)" -eq 5000
done
