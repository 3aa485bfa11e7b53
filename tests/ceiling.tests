import arborescence { Difference, Edge, Invalid, NoTree, Problem, best_two, cheapest, rank }
import random
import ./helpers { expect_refusal, loop_of_favorites, problem_of, summary, top_two }
import ./samples { constrain, random_problem }

fn capped(problem: Problem, ceiling: Int) -> Problem { Problem { ..problem, ceiling } }

test "an edge at the ceiling stays, and one above it is passed over" {
  expect top_two(capped(loop_of_favorites(), 11)) == "[- 3 1] 12, [- 0 2] 15"
  expect top_two(capped(loop_of_favorites(), 10)) == "[- 0 2] 15"
  expect top_two(Problem { ..loop_of_favorites(), ceiling: 10, forbidden: [1] }) == "[- 0 2] 15"
}

test "a path can't use an edge that's passed over" {
  expect_refusal(capped(loop_of_favorites(), 9), :unreachable([1, 2]))
}

test "the ceiling doesn't limit a root's price or a tree's total" {
  rows = [(0, 1, 30), (1, 0, 5), (1, 2, 95), (2, 3, 10)]
  versions = problem_of(4, rows, :priced([100, 120, 80, 85]))
  expect top_two(capped(versions, 10)) == "[1 - - 3] 215, [1 - - -] 290"
  expect top_two(capped(versions, 4)) == "[- - - -] 385"
}

test "a ceiling can leave no node to be the free root" {
  ring = problem_of(3, [(0, 1, 1), (1, 2, 2), (2, 0, 4)], :free)
  expect top_two(capped(ring, 2)) == "[- 0 1] 3"
  expect_refusal(capped(ring, 1), :no_common_root([[0], [2]]))
}

test "a negative ceiling applies to both ways of ranking, and to the next total" {
  links = problem_of(3, [(0, 1, -5), (0, 2, -3), (1, 2, -4), (2, 1, -9), (2, 1, -8), (2, 1, -1)])
  four = "[- 3 1] -12, [- 4 1] -11, [- 0 2] -9, [- 0 1] -8"
  expect summary(rank(links, 4)) == "{four}, next -4"
  expect summary(rank(capped(links, -3), 4)) == four
  expect summary(rank(capped(links, -3), 4, differ_by: :parents))
    == "[- 3 1] -12, [- 0 2] -9, [- 0 1] -8"
  expect summary(rank(capped(links, -4), 4, differ_by: each(Difference.all))) == "[- 0 2] -9"
}

test "the ceiling may be at either end of Int's range" {
  most = Int.max_value()
  problem = problem_of(3, [(0, 1, most), (0, 2, most), (1, 2, Int.min_value())])
  expect top_two(capped(problem, most)) == "[- 0 2] -1, [- 0 1] 18446744073709551614"
  expect_refusal(capped(problem, each(most - 1, Int.min_value())), :unreachable([1, 2]))
}

test "an edge that's passed over still needs both its ends to be nodes" {
  edges = loop_of_favorites().edges + [Edge { from: 0, to: 7, cost: 99 }]
  problem = Problem { ..loop_of_favorites(), edges, ceiling: 20 }
  expect cheapest(problem) fails Invalid.edge_leaves_graph(4)
  expect best_two(problem) fails Invalid.edge_leaves_graph(4)
  expect rank(problem, 5) fails Invalid.edge_leaves_graph(4)
}

test "a required edge above the ceiling is a clash, which comes before unreachable nodes" {
  problem = Problem { ..loop_of_favorites(), required: [1] }
  expect top_two(capped(problem, 11)) == "[- 3 1] 12, [- 0 1] 21"
  expect_refusal(capped(problem, each(10, 9)), :clash(:over_ceiling(1)))
}

fn answers(problem: Problem) -> Text {
  two = top_two(problem) catch NoTree(reason) { return "{reason}" }
  rankings = Difference.all.map(differ_by => summary(rank(problem, 20, differ_by: differ_by)))
  "{two}; {rankings.join("; ")}"
}

test "a ceiling that no edge exceeds changes nothing, even among tied trees" (seed: Int) {
  var rng = random.new(seed)
  node_count = 1 + rng.below(10)
  edge_count = rng.below(6 * node_count)
  var problem = random_problem(edit rng, node_count, edge_count)
  constrain(edit rng, edit problem)
  dearest = problem.edges.map(edge => edge.cost).max() else Int.min_value()
  for ceiling in [dearest, Int.max_value()] {
    expect answers(capped(problem, ceiling)) == answers(problem)
  }
}
