import system { FakeLog, FakeStdout }

test "the trace moves the table's place from fog to rain" {
  var stdout = FakeStdout.new()
  code = with Console = edit stdout, Log = FakeLog.new() { main() }
  expect code == 0
  expect stdout.out.utf8_lossy().lines() == [
    "210 objects: 80 bytes of counts, and 48 of table",
    "After logging: 157 objects free",
    "  fog  spilled(9)",
    "  rain stuck",
    "  sun  small(3)",
    "A trace started with 19 objects free, and freed 138",
    "  rain deserves a place, with 41 references",
    "After the trace: 155 objects free",
    "  fog  stuck",
    "  rain spilled(41)",
    "  sun  small(3)",
  ]
}
