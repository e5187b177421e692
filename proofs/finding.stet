// Why a value that's searched first and masked later is written as the rules say.

part of finding

spec fn is_filled(
  written: Plain,
  value: Value,
  finding: Finding,
  session: Personal,
  secret: Secret?,
) -> Bool {
  match value {
    :wrapped(wrapped) =>
      written is :text(text) and is_mask(text, wrapped.contents(), session, secret)
    :plain(plain) => match finding {
      :kept => written == plain
      :whole => written is :text(text) and is_mask(text, plain.as_read(), session, secret)
      :cut(cut) => written is :text(text) and cut.is_joined_as(text, session, secret)
    }
  }
}

proof fn filling_follows_rules(
  written: Plain,
  value: Value,
  finding: Finding,
  sought: [Personal],
  session: Personal,
  secret: Secret?,
) {
  require is_finding(finding, value, sought) and is_filled(written, value, finding, session, secret)

  claim is_written(written, value, sought, session, secret)

  if value is :plain(:excerpt(given)) and finding is :cut(cut) and written is :text(text) {
    joining_follows_rules(text, given, cut, sought, session, secret)
  }
}
