import system { FakeLog, FakeStdout }

test "the demo reads its sentence both ways, and plans the storage" {
  var stdout = FakeStdout.new()
  code = with Console = edit stdout, Log = FakeLog.new() { main() }
  expect code == 0
  expect stdout.out.utf8_lossy().lines() == [
    "Best reading (8): saw > she, saw > stars, saw > with, with > binoculars",
    "Runner-up (9): saw > she, saw > stars, stars > with, with > binoculars",
    "With two links required: the required edges [6, 5] form a loop",
    "Store versions [1, 2] whole, for 215 KB in all",
  ]
}
