// Ranking by parents is ranking by edges, once each node has just one edge from each parent. Each
// listed tree solves the problem again, so forbidding the other edges wouldn't do.

part lemmas/parallels

import ../arborescence { Problem, Ranking, Tree }

// A problem with one edge on each link, and its best tree. Both have their own edge numbers.
pub data Thinned {
  problem: Problem,
  best: Tree,
  originals: List<Int>,  // Each edge's number in the whole problem.
}

// Keeps the cheapest edge of each link that isn't forbidden. The best tree keeps its own edges,
// which include the required ones. The ceiling stays, for a link whose cheapest edge is over it.
pub fn Thinned.of(whole: Problem, best: Tree) -> Thinned {
  proved require whole.is_valid(), whole.is_best(best)

  // Each listed tree pays for solving this problem again, so labels mustn't add to it.
  claim result.problem.is_valid() and result.problem.is_free_of_labels()
  claim result.problem.is_best(result.best) and renumbered(result.best, result.originals) == best
  claim result.originals.size == result.problem.edges.size
  claim picks_one_of_each(result.problem, result.originals, whole)

  // Step 5 of idle_ceiling.stet needs this, to know that the ceiling has no say in what's kept.
  claim Links.of(whole, best.edges) returns _
    and result.originals == Links.of(whole, best.edges).originals
    and is_thinned(result, whole, best, Links.of(whole, best.edges).places)

  claim never panics
  claim terminates

  Links { originals, places } = Links.of(whole, best.edges)
  problem = Problem {
    node_count: whole.node_count,
    edges: originals.map(edge => whole.edges[edge]),
    roots: whole.roots,
    required: whole.required.map(edge => place_of(places, whole, edge)),
    ceiling: whole.ceiling,
  }

  edges = best.edges.map(incoming => incoming.map(edge => place_of(places, whole, edge)))
  thinned = Thinned { problem, best: Tree { ..best, edges }, originals }
  proof thinning_is_sound(thinned, whole, best, places)
  thinned
}

// For the two ends of each link, the number of its edge in the thinned problem.
type Places = Map<(Int, Int), Int>

// The pairs of a parent and a child that have an edge that isn't forbidden.
data Links {
  originals: List<Int>,  // The edge to keep for each.
  places: Places,
}

fn Links.of(problem: Problem, best: [Int?]) -> Links {
  proved require problem.is_valid(), best.size == problem.node_count
  claim keeps_cheapest(problem, best, result.originals, result.places, problem.edges.size)
  claim never panics
  claim terminates

  forbidden = Set.of(problem.forbidden)
  var originals = List<Int>(), places = Places()
  for index, edge in problem.edges {
    invariant keeps_cheapest(problem, best, originals, places, index)

    if forbidden.has(index) { continue }
    ends = (edge.from, edge.to)
    if places.get(ends) is some(place) {
      is_cheaper = edge.cost < problem.edges[originals[place]].cost
      if best[edge.to] == index or (is_cheaper and best[edge.to] != originals[place]) {
        originals[place] = index
      }
    } else {
      places[ends] = originals.size
      originals.push(index)
    }
  }

  Links { originals, places }
}

fn place_of(places: Places, problem: Problem, index: Int) -> Int {
  proved require 0 <= index < problem.edges.size, places.has(ends_of(problem, index))
  claim never panics

  edge = problem.edges[index]
  places.get((edge.from, edge.to)) else panic("an edge that isn't forbidden is on a link")
}

// Gives a thinned problem's trees the whole problem's edge numbers.
pub fn renumber(ranking: Ranking, originals: [Int]) -> Ranking {
  proved require every tree in ranking.trees {
    every incoming in tree.edges {
      if incoming is some(edge) { 0 <= edge < originals.size }
    }
  }

  claim result.next_total == ranking.next_total and result.trees.size == ranking.trees.size
  claim every at, tree in ranking.trees { result.trees[at] == renumbered(tree, originals) }
  claim never panics
  claim terminates

  trees = ranking.trees.map(tree => Tree {
    ..tree,
    edges: tree.edges.map(incoming => incoming.map(edge => originals[edge])),
  })

  Ranking { trees, next_total: ranking.next_total }
}

// A thinned problem's tree, with the whole problem's edge numbers.
pub spec fn renumbered(tree: Tree, originals: [Int]) -> Tree {
  Tree { ..tree, edges: original_edges(tree.edges, originals) }
}

spec fn original_edges(edges: [Int?], originals: [Int]) -> [Int?] {
  edges.map(incoming => if incoming is some(edge) { originals.get(edge) } else { none })
}
