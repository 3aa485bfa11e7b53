// A ranking by parents, where every link has two labels. It has to keep the caller's edge numbers.

import arborescence { NoTree, Problem, rank }
import ./helpers { problem_of, summary }

fn graph_c() -> Problem {
  from_root = [(0, 1, 14), (0, 1, 10), (0, 2, 11), (0, 2, 30)]
  between = [(1, 2, 9), (1, 2, 5), (2, 1, 2), (2, 1, 1)]
  problem_of(3, from_root[..] + between)
}

fn by_parents(problem: Problem) -> Text { summary(rank(problem, 10, differ_by: :parents)) }

test "each link gets its cheapest label" {
  expect by_parents(graph_c()) == "[- 7 2] 12, [- 1 5] 15, [- 1 2] 21"
}

test "a link gets a dearer label if the cheapest is forbidden, or that one is required" {
  expect by_parents(Problem { ..graph_c(), forbidden: [1, 7] })
    == "[- 6 2] 13, [- 0 5] 19, [- 0 2] 25"
  expect by_parents(Problem { ..graph_c(), required: [0] }) == "[- 0 5] 19, [- 0 2] 25"
}

test "a link is passed over if its labels that aren't forbidden are all above the ceiling" {
  expect by_parents(Problem { ..graph_c(), ceiling: 10 }) == "[- 1 5] 15"
  expect by_parents(Problem { ..graph_c(), ceiling: 13, forbidden: [1] }) == "[- 7 2] 12"
}

test "priced roots are ranked along with the links" {
  expect by_parents(Problem { ..graph_c(), roots: :priced([0, none, 8]) })
    == "[- 7 -] 9, [- 7 2] 12, [- 1 5] 15, [- 1 -] 18, [- 1 2] 21"
}

test "a refusal names the caller's edges" {
  expect by_parents(Problem { ..graph_c(), required: [5, 7] }) fails NoTree.clash(:cycle([7, 5]))
  expect by_parents(Problem { ..graph_c(), required: [3], ceiling: 29 }) fails NoTree.clash(
    :over_ceiling(3)
  )
}
