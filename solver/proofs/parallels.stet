part of parallels

// Whether `kept` has a permitted edge for the ends of each of the first `count` that's permitted.
// It's the best tree's edge, or else the cheapest.
spec fn keeps_cheapest(
  problem: Problem,
  best: [Int?],
  kept: Map<(Int, Int), Int>,
  count: Int,
) -> Bool {
  (every ends, edge in kept {
    0 <= edge < count and ends == ends_of(problem, edge) and not problem.forbidden.has(edge)
  })
    and every edge in 0..count {
      problem.forbidden.has(edge)
        or (kept.get(ends_of(problem, edge)) is some(other)
          and may_replace(problem, best, other, edge))
    }
}

// Those of the first `count` edges that aren't kept, in order.
spec fn not_kept(problem: Problem, kept: Map<(Int, Int), Int>, count: Int) -> [Int] {
  range_list(0, count).filter(edge => kept.get(ends_of(problem, edge)) != edge)
}

spec fn ends_of(problem: Problem, edge: Int) -> (Int, Int) {
  (problem.source(edge), problem.target(edge))
}

spec fn may_replace(problem: Problem, best: [Int?], kept: Int, edge: Int) -> Bool {
  incoming = best.get(problem.target(edge)) else none
  incoming == kept or (incoming != edge and cost_of(problem, kept) <= cost_of(problem, edge))
}

spec fn cost_of(problem: Problem, edge: Int) -> Int { problem.edges.get(edge)?.cost else 0 }

// Whether `thinned` is the problem with just the kept edges left.
spec fn is_thinned(
  thinned: Problem,
  problem: Problem,
  best: Tree,
  kept: Map<(Int, Int), Int>,
) -> Bool {
  problem.is_valid()
    and problem.is_best(best)
    and keeps_cheapest(problem, best.edges, kept, problem.edges.size)
    and share_graph(problem, thinned)
    and thinned.required == problem.required
    and every edge in 0..problem.edges.size {
      thinned.forbidden.has(edge) == (kept.get(ends_of(problem, edge)) != edge)
    }
}

// The tree that has the same parents, and only kept edges.
spec fn stand_in(problem: Problem, kept: Map<(Int, Int), Int>, edges: [Int?]) -> [Int?] {
  edges.map(incoming => if incoming is some(edge) {
    kept.get(ends_of(problem, edge))
  } else {
    none
  })
}

proof fn every_tree_has_a_stand_in(
  thinned: Problem,
  problem: Problem,
  best: Tree,
  kept: Map<(Int, Int), Int>,
  rival: [Int?],
) {
  require is_thinned(thinned, problem, best, kept), problem.permits(rival)
  claim stands_in(thinned, problem, stand_in(problem, kept, rival), rival)

  edges = stand_in(problem, kept, rival)
  parents_make_the_tree(problem, thinned, rival, edges)
  nodes = range_list(0, problem.node_count)
  prove every node in nodes { problem.cost_at(edges, node) <= problem.cost_at(rival, node) } by {
    if edges[node] == best.edges[node] and rival[node] is some(edge) {
      best_edge_is_cheapest(problem, best, rival, node, edge)
    }
  }
}

// Otherwise, swapping the rival's parallel edge into the best tree would make it cheaper.
proof fn best_edge_is_cheapest(problem: Problem, best: Tree, rival: [Int?], node: Int, edge: Int) {
  require problem.is_valid(), problem.is_best(best), problem.permits(rival)
  require 0 <= node < problem.node_count, rival[node] == edge
  require problem.parent(best.edges[node]) == problem.parent(rival[node])
  claim problem.cost_at(best.edges, node) <= problem.cost_at(rival, node)

  swapped = best.edges.with_item_at(node, edge)
  parents_make_the_tree(problem, problem, best.edges, swapped)
  sum_differs_at(
    range_list(0, problem.node_count),
    node,
    other => problem.cost_at(swapped, other),
    other => problem.cost_at(best.edges, other),
  )
}

// Whether edges make a tree, and how many roots it has, depends only on the parents that they give.
proof fn parents_make_the_tree(a: Problem, b: Problem, tree: [Int?], edges: [Int?]) {
  require share_graph(a, b), a.permits(tree), a.have_same_parents(edges, tree)
  require every node, incoming in edges { b.may_have(node, incoming) }
  require every edge in b.required { edges.has(some(edge)) }
  claim b.permits(edges)

  prove every node in 0..a.node_count { b.ends_at_root(edges, node, a.node_count) } by {
    parents_make_the_walk(a, b, tree, edges, node, a.node_count)
  }
}

proof fn parents_make_the_walk(
  a: Problem,
  b: Problem,
  tree: [Int?],
  edges: [Int?],
  node: Int,
  limit: Int,
) {
  require share_graph(a, b), a.ends_at_root(tree, node, limit), a.have_same_parents(edges, tree)
  require every other, incoming in edges { b.may_have(other, incoming) }
  decreases limit
  claim b.ends_at_root(edges, node, limit)

  if tree[node] is some(edge) {
    parents_make_the_walk(a, b, tree, edges, a.edges[edge].from, limit - 1)
  }
}

proof fn parents_fix_the_edges(
  thinned: Problem,
  problem: Problem,
  best: Tree,
  kept: Map<(Int, Int), Int>,
  a: [Int?],
  b: [Int?],
) {
  require is_thinned(thinned, problem, best, kept)
  require thinned.permits(a), thinned.permits(b), problem.have_same_parents(a, b)
  claim a == b
}

pub proof fn thins_alike(plain: Problem, capped: Problem, best: Tree) {
  require capped.adds_idle_ceiling_to(plain), plain.is_valid()
  require plain.is_best(best), capped.is_best(best)
  claim if without_parallels(plain, best) returns a and without_parallels(capped, best) returns b {
    b.adds_idle_ceiling_to(a)
  }
}
