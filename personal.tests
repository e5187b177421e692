import ./keyring { Keyring }

fn new_secret() -> Secret {
  var ring = Keyring.new(1h)
  ring.secret_for(Moment.epoch()) else panic("a new keyring has forgotten nothing")
}

fn pseudonym_of(session: Str, value: Str, secret: Secret) -> Text {
  Personal.wrap(value).pseudonym(Personal.wrap(session), secret)
}

test spell {
  0                     => "p_bbbbbbbbbbbbbbbb"
  0xfedc_ba98_7654_3210 => "p_bcdfghjkmnpqrstv"
}

test "pseudonyms match just when the session and the value both do" (
  first: (Text, Text),
  second: (Text, Text),
) {
  secret = new_secret()
  pseudonym = pseudonym_of(first.0, first.1, secret)
  expect pseudonym_of(first.0, first.1, secret) == pseudonym
  expect (pseudonym_of(second.0, second.1, secret) == pseudonym) == (first == second)
}

test "another session or another secret gives another pseudonym" (value: Text) {
  secret = new_secret()
  expect pseudonym_of("one", value, secret) != pseudonym_of("two", value, secret)
  expect pseudonym_of("one", value, secret) != pseudonym_of("one", value, new_secret())
}

test "the end of a session can't pass for the start of a value" {
  secret = new_secret()
  expect pseudonym_of("1", "ab", secret) != pseudonym_of("1a", "b", secret)
}
