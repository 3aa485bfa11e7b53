// There are three nodes, the top is 3, and the group 4 is a loop of whichever nodes it owns.
fn tolls_of(take owners: List<Size>, take tolls: List<i128>) -> Tolls? {
  Tolls.of(Contraction { top: 3, owners, picks: [], tolls })
}

test "an arc pays for each group that it enters" {
  tolls = tolls_of([4, 4, 3, 3, 3], [-1, 2, 30, 0, 400]) else panic("they're sound")
  expect tolls.between(1, 0) == -1 and tolls.between(2, 1) == 402 and tolls.between(3, 2) == 30
  expect tolls.total() == Total { low: 431 }
}

test "tolls that a tree could undercut are refused" {
  expect tolls_of([4, 4, 3, 3, 3], [1, 1, 1, 0, -1]) is none  // A loop pays to be entered.
  expect tolls_of([3, 3, 3, 3, 3], [1, 1, 1, 0, 1]) is none   // A loop is empty.
  expect tolls_of([4, 4, 3, 3, 3], [1, 1, 1, 1, 1]) is none   // The top charges.
  expect tolls_of([4, 0, 3, 3, 3], [1, 1, 1, 0, 1]) is none   // A node has a member.
}
