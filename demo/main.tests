import system { FakeStdout }

test "the callers cost slow reads on the first day only" {
  var stdout = FakeStdout.new()
  with Console = edit stdout { main() }
  expect stdout.out.utf8_lossy().lines() == [
    "10000 recalled kettles fit in 21056 bytes",
    "Day 1: 50000 safe, 27 slow reads",
    "Day 2: 50000 safe, 0 slow reads",
    "Day 3: 50000 safe, 0 slow reads",
    "KT-000042 is recalled",
    "KT-012345 is safe",
    "After a new recall, KT-012345 is recalled",
    "29 slow reads made, 149974 avoided",
  ]
}
