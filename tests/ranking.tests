// Ranking by edges, and the limits and refusals that every ranking has.

import arborescence { Invalid, NoTree, Problem, Ranking, Tree, rank }
import ./helpers { loop_of_favorites, problem_of, summary }

test "trees are listed up to the count, and the next total says what was cut" {
  count = each(3, 10, Int.max_value())
  expect summary(rank(loop_of_favorites(), count)) == "[- 3 1] 12, [- 0 2] 15, [- 0 1] 21"
  expect summary(rank(loop_of_favorites(), 2)) == "[- 3 1] 12, [- 0 2] 15, next 21"
  expect summary(rank(loop_of_favorites(), 0)) == "next 12"
}

test "a tree is listed if it's just at the margin, but not if it's past it" {
  expect summary(rank(loop_of_favorites(), 10, margin: 3)) == "[- 3 1] 12, [- 0 2] 15, next 21"
  expect summary(rank(loop_of_favorites(), 10, margin: each(2, 0))) == "[- 3 1] 12, next 15"
}

test "the margin is exact, however large the numbers are" {
  most = Int.max_value()
  problem = problem_of(3, [(0, 1, most), (0, 2, most), (1, 2, 0)])
  both = "[- 0 2] 9223372036854775807, [- 0 1] 18446744073709551614"
  expect summary(rank(problem, most, margin: most)) == both
  expect summary(rank(problem, most, margin: i128.max_value())) == both
  expect summary(rank(problem, most, margin: most - 1))
    == "[- 0 2] 9223372036854775807, next 18446744073709551614"
}

test "the margin may be too large for an Int" {
  least = Int.min_value()
  problem = problem_of(2, [(0, 1, Int.max_value())], :priced([least, least]))
  best = "[- -] -18446744073709551616"
  expect summary(rank(problem, 10, margin: 18446744073709551614)) == "{best}, next -1"
  expect summary(rank(problem, 10, margin: 18446744073709551615)) == "{best}, [- 0] -1"
}

test "a ranking may move a free root, or add priced ones" {
  rows = [(0, 1, 1), (1, 2, 2), (2, 0, 4)]
  expect summary(rank(problem_of(3, rows, :free), 10)) == "[- 0 1] 3, [2 0 -] 5, [2 - 1] 6"
  expect summary(rank(problem_of(3, rows, :priced([10, none, 7])), 10))
    == "[2 0 -] 12, [- 0 1] 13, [- 0 -] 18"
}

test "a graph with no nodes has just the empty tree" {
  empty = Tree { edges: [], parents: [], total: 0 }
  expect rank(problem_of(0, [], :free), 5) == Ranking { trees: [empty], next_total: none }
}

test "a problem with no tree is refused, even for a count of 0" {
  looped = Problem { ..loop_of_favorites(), required: [2, 3] }
  expect rank(looped, each(5, 0)) fails NoTree.clash(:cycle([3, 2]))
}

test "a negative count comes after the problem's mistakes, and before its lack of a tree" {
  problem = loop_of_favorites()
  expect rank(Problem { ..problem, required: [4] }, -1) fails Invalid.no_such_edge(4)
  expect rank(Problem { ..problem, required: [2, 3] }, -1) fails Invalid.negative_count(-1)
  expect rank(Problem { ..problem, node_count: 4 }, -1) fails Invalid.negative_count(-1)
}

test "so does a negative margin, which comes after a negative count" {
  problem = loop_of_favorites()
  looped = Problem { ..problem, required: [2, 3] }
  expect rank(Problem { ..problem, required: [4] }, 5, margin: -1) fails Invalid.no_such_edge(4)
  expect rank(looped, each(5, 0), margin: -1) fails Invalid.negative_margin(-1)
  expect rank(looped, -2, margin: -1) fails Invalid.negative_count(-2)
}
