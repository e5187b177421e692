import ./keyring { Keyring }

// Draws the key 00 01 … 0f, which the SipHash paper uses for its examples.
data CountingRandom {}

CountingRandom is Random {
  forward below
  fn bytes(self, size: Int) -> List<u8> { List.filled_by(size, at => u8(at)) }
}

fn new_secret() -> Secret {
  var ring = Keyring.new(1h)
  ring.secret_for(Moment.epoch()) else panic("a new keyring has forgotten nothing")
}

fn pseudonym_of(session: Str, value: Str, secret: Secret) -> Text {
  Personal.wrap(value).pseudonym(Personal.wrap(session), secret)
}

test in_letters {
  0                     => "p_bbbbbbbbbbbbbbbb"
  0xfedc_ba98_7654_3210 => "p_bcdfghjkmnpqrstv"
}

test "pseudonyms match just when the session and the value both do" (
  first: (Text, Text),
  second: (Text, Text),
) {
  secret = new_secret()
  pseudonym = pseudonym_of(first.0, first.1, secret)
  expect pseudonym_of(first.0, first.1, secret) == pseudonym
  expect (pseudonym_of(second.0, second.1, secret) == pseudonym) == (first == second)
}

test "another session or another secret gives another pseudonym" (value: Text) {
  secret = new_secret()
  expect pseudonym_of("one", value, secret) != pseudonym_of("two", value, secret)
  expect pseudonym_of("one", value, secret) != pseudonym_of("one", value, new_secret())
}

test "the end of a session can't pass for the start of a value" {
  secret = new_secret()
  expect pseudonym_of("1", "ab", secret) != pseudonym_of("1a", "b", secret)
}

test "a secret's hash is the one in the SipHash paper" with Random = CountingRandom {} {
  expect new_secret().hash(List.filled_by(15, at => u8(at))) == 0xa129_ca61_49be_45e5
}

// These came from another implementation of SipHash-2-4.
test "a known key gives known pseudonyms" with Random = CountingRandom {} {
  secret = new_secret()
  expect pseudonym_of("session-1", "ann@example.com", secret) == "p_qnhbhrbqhscbqbvq"
  expect pseudonym_of("session-1", " Ann@Example.com ", secret) == "p_gngtqtvvhkppsqjk"
  expect pseudonym_of("", "", secret) == "p_kpcmjkbprchmfsnf"
  expect pseudonym_of("s".repeat(300), "é".repeat(300), secret) == "p_vfqgjvcvcrcsrrnh"
}
