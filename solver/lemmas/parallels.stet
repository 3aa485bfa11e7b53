part of parallels

// Whether `originals` has an edge for the link of each of the first `count` that isn't forbidden.
// It's the best tree's edge, or else the cheapest.
spec fn keeps_cheapest(
  problem: Problem,
  best: [Int?],
  originals: [Int],
  places: Places,
  count: Int,
) -> Bool {
  (every place, edge in originals {
    0 <= edge < count
      and not problem.forbidden.has(edge)
      and places.get(ends_of(problem, edge)) == place
  })
    and (every ends, place in places {
      0 <= place < originals.size and ends == ends_of(problem, originals[place])
    })
    and every edge in 0..count {
      problem.forbidden.has(edge)
        or (places.get(ends_of(problem, edge)) is some(place)
          and may_replace(problem, best, originals.get(place) else -1, edge))
    }
}

spec fn ends_of(problem: Problem, edge: Int) -> (Int, Int) {
  (problem.source(edge), problem.target(edge))
}

spec fn may_replace(problem: Problem, best: [Int?], original: Int, edge: Int) -> Bool {
  incoming = best.get(problem.target(edge)) else none
  incoming == original
    or (incoming != edge and cost_of(problem, original) <= cost_of(problem, edge))
}

spec fn cost_of(problem: Problem, edge: Int) -> Int { problem.edges.get(edge)?.cost else 0 }

// Whether `thinned` is the whole problem and its best tree, with just the kept edges left.
spec fn is_thinned(thinned: Thinned, whole: Problem, best: Tree, places: Places) -> Bool {
  problem = thinned.problem
  whole.is_valid()
    and whole.is_best(best)
    and keeps_cheapest(whole, best.edges, thinned.originals, places, whole.edges.size)
    and problem.node_count == whole.node_count
    and problem.edges.size == thinned.originals.size
    and (every place, edge in thinned.originals { problem.edges[place] == whole.edges[edge] })
    and problem.roots == whole.roots
    and problem.required.size == whole.required.size
    and (every at, edge in whole.required {
      places.get(ends_of(whole, edge)) == problem.required[at]
    })
    and problem.forbidden.is_empty()
    and problem.ceiling == whole.ceiling
    and thinned.best.edges == stand_in(whole, places, best.edges)
    and thinned.best.parents == best.parents
    and thinned.best.total == best.total
}

// The thinned problem's tree that has the same parents.
spec fn stand_in(whole: Problem, places: Places, edges: [Int?]) -> [Int?] {
  edges.map(incoming => if incoming is some(edge) {
    places.get(ends_of(whole, edge))
  } else {
    none
  })
}

// Whether, for each choice of parents that the whole problem permits, `thinned` permits just one
// tree, and that's the cheapest.
spec fn picks_one_of_each(thinned: Problem, originals: [Int], whole: Problem) -> Bool {
  (every edges: [Int?] {
    if thinned.permits(edges) {
      is_same_tree(thinned, edges, whole, original_edges(edges, originals))
    }
  })
    and (every rival: [Int?] {
      if whole.permits(rival) {
        any edges: [Int?] { stands_in(thinned, edges, whole, rival) }
      }
    })
    and every a: [Int?] {
      every b: [Int?] {
        if thinned.permits(a) and thinned.permits(b) and thinned.have_same_parents(a, b) { a == b }
      }
    }
}

spec fn is_same_tree(thinned: Problem, edges: [Int?], whole: Problem, tree: [Int?]) -> Bool {
  whole.permits(tree)
    and share_parents(thinned, edges, whole, tree)
    and thinned.total(edges) == whole.total(tree)
}

spec fn stands_in(thinned: Problem, edges: [Int?], whole: Problem, rival: [Int?]) -> Bool {
  thinned.permits(edges)
    and share_parents(thinned, edges, whole, rival)
    and thinned.total(edges) <= whole.total(rival)
}

// Whether the edges of two problems give each node the same parent.
spec fn share_parents(a: Problem, in_a: [Int?], b: Problem, in_b: [Int?]) -> Bool {
  in_a.size == in_b.size
    and every node in 0..in_a.size { a.parent(in_a[node]) == b.parent(in_b[node]) }
}

proof fn thinning_is_sound(thinned: Thinned, whole: Problem, best: Tree, places: Places) {
  spec problem = thinned.problem

  require is_thinned(thinned, whole, best, places)

  claim problem.is_valid() and problem.is_free_of_labels()
  claim picks_one_of_each(problem, thinned.originals, whole)
  claim problem.is_best(thinned.best) and renumbered(thinned.best, thinned.originals) == best

  prove every edges: [Int?] {
    if problem.permits(edges) {
      is_same_tree(problem, edges, whole, original_edges(edges, thinned.originals))
    }
  } by {
    tree_carries_over(thinned, whole, best, places, edges)
  }

  prove every rival: [Int?] {
    if whole.permits(rival) {
      stands_in(problem, stand_in(whole, places, rival), whole, rival)
    }
  } by {
    every_tree_has_a_stand_in(thinned, whole, best, places, rival)
  }

  prove original_edges(thinned.best.edges, thinned.originals) == best.edges
}

proof fn required_edges_are_kept(thinned: Thinned, whole: Problem, best: Tree, places: Places) {
  require is_thinned(thinned, whole, best, places)
  claim every at, place in thinned.problem.required {
    thinned.originals.get(place) == whole.required[at]
  }
}

proof fn tree_carries_over(
  thinned: Thinned,
  whole: Problem,
  best: Tree,
  places: Places,
  edges: [Int?],
) {
  require is_thinned(thinned, whole, best, places), thinned.problem.permits(edges)
  claim is_same_tree(thinned.problem, edges, whole, original_edges(edges, thinned.originals))

  tree = original_edges(edges, thinned.originals)
  required_edges_are_kept(thinned, whole, best, places)
  parents_make_the_tree(thinned.problem, whole, edges, tree)
  prove every node in range_list(0, whole.node_count) {
    thinned.problem.cost_at(edges, node) == whole.cost_at(tree, node)
  }
}

proof fn every_tree_has_a_stand_in(
  thinned: Thinned,
  whole: Problem,
  best: Tree,
  places: Places,
  rival: [Int?],
) {
  require is_thinned(thinned, whole, best, places), whole.permits(rival)
  claim stands_in(thinned.problem, stand_in(whole, places, rival), whole, rival)

  edges = stand_in(whole, places, rival)
  parents_make_the_tree(whole, thinned.problem, rival, edges)
  nodes = range_list(0, whole.node_count)
  prove every node in nodes {
    thinned.problem.cost_at(edges, node) <= whole.cost_at(rival, node)
  } by {
    if edges[node] is some(place)
        and best.edges[node] == thinned.originals[place]
        and rival[node] is some(edge) {
      best_edge_is_cheapest(whole, best, rival, node, edge)
    }
  }
}

// Otherwise, swapping the rival's parallel edge into the best tree would make it cheaper.
proof fn best_edge_is_cheapest(problem: Problem, best: Tree, rival: [Int?], node: Int, edge: Int) {
  require problem.is_valid(), problem.is_best(best), problem.permits(rival)
  require 0 <= node < problem.node_count, rival[node] == edge
  require problem.parent(best.edges[node]) == problem.parent(rival[node])
  claim problem.cost_at(best.edges, node) <= problem.cost_at(rival, node)

  swapped = best.edges.with_item_at(node, edge)
  parents_make_the_tree(problem, problem, best.edges, swapped)
  sum_differs_at(
    range_list(0, problem.node_count),
    node,
    other => problem.cost_at(swapped, other),
    other => problem.cost_at(best.edges, other),
  )
}

// Whether edges make a tree, and how many roots it has, depends only on the parents that they give.
proof fn parents_make_the_tree(a: Problem, b: Problem, tree: [Int?], edges: [Int?]) {
  require a.node_count == b.node_count, a.roots == b.roots
  require a.permits(tree), share_parents(a, tree, b, edges)
  require every node, incoming in edges { b.may_have(node, incoming) }
  require every edge in b.required { edges.has(some(edge)) }
  claim b.permits(edges)

  prove every node in 0..a.node_count { b.ends_at_root(edges, node, a.node_count) } by {
    parents_make_the_walk(a, b, tree, edges, node, a.node_count)
  }
}

proof fn parents_make_the_walk(
  a: Problem,
  b: Problem,
  tree: [Int?],
  edges: [Int?],
  node: Int,
  limit: Int,
) {
  require a.ends_at_root(tree, node, limit), share_parents(a, tree, b, edges)
  require every other, incoming in edges { b.may_have(other, incoming) }
  decreases limit
  claim b.ends_at_root(edges, node, limit)

  if tree[node] is some(edge) {
    parents_make_the_walk(a, b, tree, edges, a.edges[edge].from, limit - 1)
  }
}

pub proof fn ranking_carries_over(
  thinned: Thinned,
  whole: Problem,
  found: Ranking,
  ranking: Ranking,
) {
  spec problem = thinned.problem
  spec originals = thinned.originals

  require picks_one_of_each(problem, originals, whole), problem.is_ranking(found, :edges)
  require ranking.next_total == found.next_total, ranking.trees.size == found.trees.size
  require every at, tree in found.trees { ranking.trees[at] == renumbered(tree, originals) }

  claim whole.is_ranking(ranking, :parents)

  trees = ranking.trees
  prove every at, tree in trees {
    is_same_tree(problem, found.trees[at].edges, whole, tree.edges)
  }

  prove every tree in trees { whole.accepts(tree) }

  // A listed tree has a rival's parents just when it's that rival's stand-in.
  prove every at, tree in trees {
    every rival: [Int?] {
      every edges: [Int?] {
        if stands_in(problem, edges, whole, rival) {
          whole.have_same_parents(tree.edges, rival) == (edges == found.trees[at].edges)
        }
      }
    }
  } by {
    prove if stands_in(problem, edges, whole, rival)
        and whole.have_same_parents(tree.edges, rival) {
      problem.have_same_parents(edges, found.trees[at].edges)
    }
  }

  prove every edges: [Int?] {
    if problem.is_unlisted(edges, found.trees, :edges) {
      whole.is_unlisted(original_edges(edges, originals), trees, :parents)
        and whole.total(original_edges(edges, originals)) == problem.total(edges)
    }
  }

  prove every rival: [Int?] {
    if whole.is_unlisted(rival, trees, :parents) {
      ranking.next_total is some(total) and total <= whole.total(rival)
    }
  }
}
