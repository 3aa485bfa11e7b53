import system { FakeLog, FakeStdout }

test "the demo reads its sentence both ways, ranks its readings, and plans the storage" {
  var stdout = FakeStdout.new()
  code = with Console = edit stdout, Log = FakeLog.new() { main() }
  expect code == 0
  expect stdout.out.utf8_lossy().lines() == [
    "Best reading (8): saw > she, saw > stars, saw > with, with > binoculars",
    "Runner-up (9): saw > she, saw > stars, stars > with, with > binoculars",
    "With two links required: the required edges [6, 5] form a loop",
    "By edges, 1 (8): saw > she, saw > stars, saw > with, with > binoculars",
    "By edges, 2 (9): saw > she, saw > stars, stars > with, with > binoculars",
    "By edges, 3 (9): saw > she, saw > stars, saw > with, with > binoculars",
    "By parents, 1 (8): saw > she, saw > stars, saw > with, with > binoculars",
    "By parents, 2 (9): saw > she, saw > stars, stars > with, with > binoculars",
    "By parents, 3 (13): she > saw, saw > stars, saw > with, with > binoculars",
    "Store versions [1, 2] whole, for 215 KB in all",
    "Or store [0, 2] whole, for 220 KB",
    "Or store [1] whole, for 230 KB",
    "Or store [0] whole, for 235 KB",
    "Any other plan takes at least 290 KB",
    "With no change over 5 KB, store [1, 2, 3] whole, for 290 KB",
  ]
}
