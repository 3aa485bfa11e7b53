// Ranking by parents is ranking by edges, once each node has just one edge from each parent. Each
// listed tree solves the problem again, so forbidding the other edges wouldn't do.

part lemmas/parallels

import ../arborescence { Problem, Ranking, Tree }

// A problem with one edge on each link, and its best tree. Both have their own edge numbers.
pub data Thinned {
  problem: Problem,
  best: Tree,
  originals: List<Int>,  // Each edge's number in the whole problem.
}

// Keeps the cheapest edge of each link that isn't forbidden. The best tree keeps its own edges,
// which include the required ones. The ceiling stays, for a link whose cheapest edge is over it.
pub fn Thinned.of(whole: Problem, best: Tree) -> Thinned {
  proved require whole.is_valid(), whole.is_best(best)
  claim result.problem.is_valid() and result.problem.is_free_of_labels()
  claim result.problem.is_best(result.best) and is_renumbered(result.best, result.originals, best)
  claim result.originals.size == result.problem.edges.size
  claim picks_one_of_each(result.problem, result.originals, whole)
  claim Links.of(whole, best.edges) returns _
    and is_thinned(result, whole, best, Links.of(whole, best.edges))
  claim never panics
  claim terminates

  links = Links.of(whole, best.edges)
  problem = Problem {
    node_count: whole.node_count,
    edges: links.kept.map(edge => whole.edges[edge]),
    roots: whole.roots,
    required: whole.required.map(edge => links.place_of(whole, edge)),
    ceiling: whole.ceiling,
  }

  edges = best.edges.map(incoming => incoming.map(edge => links.place_of(whole, edge)))
  spec chosen = links
  thinned = Thinned { problem, best: Tree { ..best, edges }, originals: links.kept }
  proof thinning_is_sound(thinned, whole, best, chosen)
  thinned
}

// The pairs of a parent and a child that have an edge that isn't forbidden.
data Links {
  kept: List<Int>,               // The edge to keep for each.
  places: Map<(Int, Int), Int>,  // Where each is in that list.
}

fn Links.of(problem: Problem, best: [Int?]) -> Links {
  proved require problem.is_valid(), best.size == problem.node_count
  claim keeps_cheapest(problem, best, result.kept, result.places, problem.edges.size)
  claim never panics
  claim terminates

  forbidden = Set.of(problem.forbidden)
  var kept = List<Int>(), places = Map<(Int, Int), Int>()
  for index, edge in problem.edges {
    invariant keeps_cheapest(problem, best, kept, places, index)

    if forbidden.has(index) { continue }
    ends = (edge.from, edge.to)
    if places.get(ends) is some(place) {
      is_cheaper = edge.cost < problem.edges[kept[place]].cost
      if best[edge.to] == index or (is_cheaper and best[edge.to] != kept[place]) {
        kept[place] = index
      }
    } else {
      places[ends] = kept.size
      kept.push(index)
    }
  }

  Links { kept, places }
}

fn Links.place_of(self, problem: Problem, index: Int) -> Int {
  proved require 0 <= index < problem.edges.size, @places.has(ends_of(problem, index))
  claim never panics

  edge = problem.edges[index]
  @places.get((edge.from, edge.to)) else panic("an edge that isn't forbidden is on a link")
}

// Gives a thinned problem's trees the whole problem's edge numbers.
pub fn renumber(ranking: Ranking, originals: [Int]) -> Ranking {
  proved require every tree in ranking.trees {
    every incoming in tree.edges {
      if incoming is some(edge) { 0 <= edge < originals.size }
    }
  }

  claim result.next_total == ranking.next_total and result.trees.size == ranking.trees.size
  claim every at, tree in ranking.trees { is_renumbered(tree, originals, result.trees[at]) }
  claim never panics
  claim terminates

  trees = ranking.trees.map(tree => Tree {
    ..tree,
    edges: tree.edges.map(incoming => incoming.map(edge => originals[edge])),
  })

  Ranking { trees, next_total: ranking.next_total }
}

// A ranker's next tree as the caller gets it. There's no numbering if the problem wasn't thinned.
pub spec fn as_listed(next: Tree?, numbering: List<Int>?) -> Tree? {
  originals = numbering else return next
  found = try next
  Tree { ..found, edges: renumbered(found.edges, originals) }
}

// Whether `tree` is `found` with the whole problem's edge numbers.
spec fn is_renumbered(found: Tree, originals: [Int], tree: Tree) -> Bool {
  tree.edges == renumbered(found.edges, originals)
    and tree.parents == found.parents
    and tree.total == found.total
}

spec fn renumbered(edges: [Int?], originals: [Int]) -> [Int?] {
  edges.map(incoming => if incoming is some(edge) { originals.get(edge) } else { none })
}
