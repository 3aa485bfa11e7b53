// Ranking by parents, where parallel edges are the labels of one link. The trees have to keep the
// caller's edge numbers.

import arborescence { Edge, NoTree, Problem, rank }
import ./helpers { labeled_ring, loop_of_favorites, problem_of, summary }

// Edge 4 is a dearer label for edge 3.
fn one_spare_label() -> Problem {
  problem = loop_of_favorites()
  Problem { ..problem, edges: problem.edges + [Edge { from: 2, to: 1, cost: 2 }] }
}

fn two_labels_each() -> Problem {
  from_root = [(0, 1, 14), (0, 1, 10), (0, 2, 11), (0, 2, 30)]
  between = [(1, 2, 9), (1, 2, 5), (2, 1, 2), (2, 1, 1)]
  problem_of(3, from_root[..] + between)
}

fn by_parents(problem: Problem) -> Text { summary(rank(problem, 10, differ_by: :parents)) }

test "a parallel edge makes a different tree by edges, but not by parents" {
  problem = one_spare_label()
  expect summary(rank(problem, 10)) == "[- 3 1] 12, [- 4 1] 13, [- 0 2] 15, [- 0 1] 21"
  expect by_parents(problem) == "[- 3 1] 12, [- 0 2] 15, [- 0 1] 21"
  expect rank(problem, 1).next_total == 13
  expect rank(problem, 1, differ_by: :parents).next_total == 15
}

test "a spare label is left for the next total by edges, but not by parents" {
  three = "[- 1 2] 3, [4 1 -] 5, [4 - 2] 6"
  expect summary(rank(labeled_ring(), 3)) == "{three}, next 8"
  expect summary(rank(labeled_ring(), 3, differ_by: :parents)) == three
}

test "a count of 0 lists nothing, and its next total is the best" {
  expect summary(rank(labeled_ring(), 0, differ_by: :parents)) == "next 3"
}

test "a dearer parallel edge is used if the cheaper one isn't permitted" {
  expect by_parents(Problem { ..one_spare_label(), forbidden: [3] })
    == "[- 4 1] 13, [- 0 2] 15, [- 0 1] 21"
  expect by_parents(Problem { ..one_spare_label(), required: [4] }) == "[- 4 1] 13"
}

test "each link gets its cheapest label" {
  expect by_parents(two_labels_each()) == "[- 7 2] 12, [- 1 5] 15, [- 1 2] 21"
}

test "a link gets a dearer label if the cheapest is forbidden, or that one is required" {
  expect by_parents(Problem { ..two_labels_each(), forbidden: [1, 7] })
    == "[- 6 2] 13, [- 0 5] 19, [- 0 2] 25"
  expect by_parents(Problem { ..two_labels_each(), required: [0] }) == "[- 0 5] 19, [- 0 2] 25"
}

test "a label may be required twice, or forbidden twice" {
  expect by_parents(Problem { ..labeled_ring(), required: [0, 0], forbidden: [4, 4] })
    == "[- 0 2] 13, [3 0 -] 18"
}

test "a link is passed over if its labels that aren't forbidden are all above the ceiling" {
  expect by_parents(Problem { ..two_labels_each(), ceiling: 10 }) == "[- 1 5] 15"
  expect by_parents(Problem { ..two_labels_each(), ceiling: 13, forbidden: [1] }) == "[- 7 2] 12"
}

test "priced roots are ranked along with the links" {
  expect by_parents(Problem { ..two_labels_each(), roots: :priced([0, none, 8]) })
    == "[- 7 -] 9, [- 7 2] 12, [- 1 5] 15, [- 1 -] 18, [- 1 2] 21"
}

test "a refusal names the caller's edges" {
  looped = Problem { ..two_labels_each(), required: [5, 7] }
  expect by_parents(looped) fails NoTree.clash(:cycle([7, 5]))
  capped = Problem { ..two_labels_each(), required: [3], ceiling: 29 }
  expect by_parents(capped) fails NoTree.clash(:over_ceiling(3))
}
