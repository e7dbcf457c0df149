import system { FakeStdout }

test "the sun hat takes the boots' row, and starts from a fresh weight" {
  var stdout = FakeStdout.new()
  with Console = edit stdout { main() }
  expect stdout.out.utf8_lossy().lines() == [
    "Day 1",
    "  item 3100000007 gets row 0",
    "  item 2400000019 gets row 1",
    "Day 2",
    "Day 3",
    "  item 3900000041 gets row 1",
    "Click rates",
    "  item 3100000007: 0.70 in private row 0",
    "  item 2400000019: 0.50 in shared row 3",
    "  item 3900000041: 0.68 in private row 1",
  ]
}
