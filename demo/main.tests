import system { FakeLog, FakeStdout }

test "the demo finds the clerks' four habits, and leaves out the one that went stale" {
  var stdout = FakeStdout.new()
  with Console = edit stdout, Log = FakeLog.new() { main() }

  printed = stdout.out.utf8_lossy()
  expect printed.lines().filter(line => line.contains(". When ")) == [
    `1. When supplier is "Acme", set account to "4100".`,
    `2. When phone is "N/A", clear phone.`,
    `3. When email starts with "0", swap email with phone.`,
    `4. When country is "UK", set country to "GB", unless source is "customs".`,
  ]

  expect printed.lines().last_items(4) == [
    "With 3 of the rules, a new invoice changes like this:",
    "  country: UK -> GB",
    "  phone: ann@mail -> 0123456",
    "  email: 0123456 -> ann@mail",
  ]
}
