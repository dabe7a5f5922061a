import system { FakeLog, FakeStdout }

test "the demo tells its story" {
  var stdout = FakeStdout.new()
  code = with Console = edit stdout, Log = FakeLog.new() { main() }
  expect code == 0
  expect stdout.out.utf8_lossy().lines() == [
    "Both customers send to the same address (2 packets so far)",
    "  the bakery's database, on host 2, got: any rye?",
    "  the florist's database, on host 2, got: any roses?",
    "The bakery's database moves twice, and a query follows it (7 packets so far)",
    "  the bakery's database, on host 4, got: any buns?",
    "The sender was corrected, so its next query goes direct (8 packets so far)",
    "  the bakery's database, on host 4, got: any bagels?",
    "A broadcast is copied only to the bakery's other host (9 packets so far)",
    "  the bakery's database, on host 4, got: we're closing",
  ]
}
