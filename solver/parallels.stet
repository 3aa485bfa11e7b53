// Ranking by parents is ranking by edges, once each node has just one edge from each parent.

part proofs/parallels

import ../arborescence { Problem, Tree }
import ./narrowing { picks_one_of_each, share_graph, stands_in, tree_carries_over }

// Forbids all but the cheapest of each set of parallel edges. The best tree keeps its own edges,
// which include the required ones. The ceiling stays, for a set whose cheapest edge is over it.
pub fn without_parallels(problem: Problem, best: Tree) -> Problem {
  proved require problem.is_valid(), problem.is_best(best)
  claim result.is_valid() and result.permits(best.edges)
  claim picks_one_of_each(result, problem) and result.required == problem.required
  claim kept_edges(problem, best.edges) returns _
    and result.forbidden == not_kept(problem, kept_edges(problem, best.edges), problem.edges.size)
  claim never panics
  claim terminates

  kept = kept_edges(problem, best.edges)
  var forbidden = List<Int>()
  for index, edge in problem.edges {
    invariant forbidden == not_kept(problem, kept, index)
    invariant every other: Int {
      forbidden.has(other) == (0 <= other < index and kept.get(ends_of(problem, other)) != other)
    }

    if kept.get((edge.from, edge.to)) != index { forbidden.push(index) }
  }

  thinned = Problem { ..problem, forbidden }
  prove is_thinned(thinned, problem, best, kept)
  prove every edges: [Int?] {
    if thinned.permits(edges) { problem.permits(edges) }
  } by {
    tree_carries_over(thinned, problem, edges)
  }

  prove every rival: [Int?] {
    if problem.permits(rival) {
      stands_in(thinned, problem, stand_in(problem, kept, rival), rival)
    }
  } by {
    every_tree_has_a_stand_in(thinned, problem, best, kept, rival)
  }

  prove every a: [Int?] {
    every b: [Int?] {
      if thinned.permits(a) and thinned.permits(b) and problem.have_same_parents(a, b) { a == b }
    }
  } by {
    parents_fix_the_edges(thinned, problem, best, kept, a, b)
  }

  thinned
}

// Returns the edge to keep for each parent and child, unless all of theirs are forbidden.
fn kept_edges(problem: Problem, best: [Int?]) -> Map<(Int, Int), Int> {
  proved require problem.is_valid(), best.size == problem.node_count
  claim keeps_cheapest(problem, best, result, problem.edges.size)
  claim never panics
  claim terminates

  forbidden = Set.of(problem.forbidden)
  var kept = Map<(Int, Int), Int>()
  for index, edge in problem.edges {
    invariant keeps_cheapest(problem, best, kept, index)

    if forbidden.has(index) { continue }
    ends = (edge.from, edge.to)
    if kept.get(ends) is some(other) and best[edge.to] != index {
      if best[edge.to] == other or problem.edges[other].cost <= edge.cost { continue }
    }

    kept[ends] = index
  }

  kept
}
