// Short ways to write out a problem and its answers, for the other tests.

import arborescence { Difference, Edge, NoTree, Problem, Ranking, Roots, best_two, cheapest, rank }

// Each row is an edge's two ends and its cost.
pub fn problem_of(
  node_count: Size,
  rows: [(Int, Int, Int)],
  take roots: Roots = :fixed(0),
) -> Problem {
  edges = rows.map(((from, to, cost)) => Edge { from, to, cost })
  Problem { node_count, edges, roots }
}

// Nodes 1 and 2 would each rather hang from the other than from the root.
pub fn loop_of_favorites() -> Problem {
  problem_of(3, [(0, 1, 10), (0, 2, 11), (1, 2, 5), (2, 1, 1)])
}

// A ring with a free root, where two of the three links have a second label.
pub fn labeled_ring() -> Problem {
  problem_of(3, [(0, 1, 11), (0, 1, 1), (1, 2, 2), (2, 0, 7), (2, 0, 4)], :free)
}

// Writes each tree as its nodes' incoming edges and its total, and then any next total.
pub fn summary(ranking: Ranking) -> Text {
  var parts = List<Text>()
  for tree in ranking.trees {
    edges = tree.edges.map(incoming => incoming.map(edge => "{edge}") else "-")
    parts.push("[{edges.join(" ")}] {tree.total}")
  }

  if ranking.next_total is some(total) { parts.push("next {total}") }
  parts.join(", ")
}

// Writes the best tree, and then any runner-up.
pub fn top_two(problem: Problem) -> Text {
  two = best_two(problem)
  expect cheapest(problem) == two.best
  var trees = List.filled(1, two.best)
  if two.runner_up is some(tree) { trees.push(tree) }
  summary(Ranking { trees, next_total: none })
}

// Every call has to give this reason.
pub fn expect_refusal(problem: Problem, expected: NoTree) {
  expect cheapest(problem) fails NoTree(reason) and reason == expected
  expect best_two(problem) fails NoTree(reason) and reason == expected
  for differ_by in Difference.all {
    for count in [5, 0] {
      expect rank(problem, count, differ_by: differ_by) fails NoTree(reason) and reason == expected
    }
  }
}
