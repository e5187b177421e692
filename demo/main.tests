import system { FakeEnv, FakeLog }

test "the demo logs its orders and its refusal, and nobody's data"
    with Log = FakeLog.new(), Env = FakeEnv.new() {
  expect main() == 0
  expect Log.lines.size == 6
  expect Log.lines.count(line => line.contains(`"msg":"order paid"`)) == 3
  expect Log.lines[4].contains("the field email is declared personal, but its value isn't wrapped")
  for value in ["@example.com", "Elm Row", "Oak Lane", "6f1c0a9e52d7", "b83e47d1c905"] {
    expect not Log.lines.any(line => line.contains(value))
  }
}
