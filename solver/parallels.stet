// Ranking by parents is ranking by edges, once each node has just one edge from each parent.

import ../arborescence { Problem }

// Forbids all but the cheapest of each set of parallel edges. The best tree keeps its own edges,
// which include the required ones.
pub fn without_parallels(problem: Problem, best: [Int?]) -> Problem {
  kept = kept_edges(problem, best)
  var forbidden = List<Int>()
  for index, edge in problem.edges {
    if kept.get((edge.from, edge.to)) != index { forbidden.push(index) }
  }

  Problem { ..problem, forbidden }
}

// Returns the edge to keep for each parent and child, unless all of theirs are forbidden.
fn kept_edges(problem: Problem, best: [Int?]) -> Map<(Int, Int), Int> {
  forbidden = Set.of(problem.forbidden)
  var kept = Map<(Int, Int), Int>()
  for index, edge in problem.edges {
    if forbidden.has(index) { continue }
    ends = (edge.from, edge.to)
    if kept.get(ends) is some(other) and best[edge.to] != index {
      if best[edge.to] == other or problem.edges[other].cost <= edge.cost { continue }
    }

    kept[ends] = index
  }

  kept
}
