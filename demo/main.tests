import system { FakeLog, FakeStdout }

test "the list survives many collections, and is freed once it's dropped" {
  var stdout = FakeStdout.new()
  code = with Console = edit stdout, Log = FakeLog.new() { main() }
  expect code == 0
  expect stdout.out.utf8_lossy().lines() == [
    "Marked: 55 collections, 0 empty blocks",
    "  73728 bytes = 12008 live + 0 free + 20008 overhead + 41712 unswept",
    "Swept: 55 collections, 0 empty blocks",
    "  73728 bytes = 12008 live + 41712 free + 20008 overhead + 0 unswept",
    "The list adds up to 500500",
    "Dropped: 56 collections, 18 empty blocks",
    "  73728 bytes = 0 live + 73728 free + 0 overhead + 0 unswept",
  ]
}
