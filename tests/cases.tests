// Helpers for tests that write their cases out.

import arborescence { Edge, Problem, Ranking, Roots }

pub fn problem_of(
  node_count: Size,
  rows: [(Int, Int, Int)],
  take roots: Roots = :fixed(0),
) -> Problem {
  edges = rows.map(((from, to, cost)) => Edge { from, to, cost })
  Problem { node_count, edges, roots }
}

pub fn graph_a() -> Problem {
  problem_of(3, [(0, 1, 10), (0, 2, 11), (1, 2, 5), (2, 1, 1)])
}

// Writes each tree as its nodes' incoming edges and its total, and then any next total.
pub fn summary(ranking: Ranking) -> Text {
  var parts = List<Text>()
  for tree in ranking.trees {
    edges = tree.edges.map(incoming => incoming.map(edge => "{edge}") else "-")
    parts.push("[{edges.join(" ")}] {tree.total}")
  }

  if ranking.next_total is some(total) { parts.push("next {total}") }
  parts.join(", ")
}
