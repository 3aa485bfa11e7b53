// Shows that required and forbidden edges only rule trees out, and change nothing else about them.
// This file is only here for its proofs.

import ../arborescence { Difference, Problem, Tree }

// Whether two problems differ only in the edges that they require and forbid.
pub spec fn share_graph(a: Problem, b: Problem) -> Bool {
  a.node_count == b.node_count and a.edges == b.edges and a.roots == b.roots
}

// Whether a tree has all of a problem's required edges, and none of its forbidden ones.
pub spec fn obeys(problem: Problem, edges: [Int?]) -> Bool {
  (every edge in problem.required { edges.has(some(edge)) })
    and every edge in problem.forbidden { not edges.has(some(edge)) }
}

// Of each set of a problem's trees that count as the same, `ranked` permits one, and the cheapest.
pub spec fn picks_one_of_each(ranked: Problem, problem: Problem, differ_by: Difference) -> Bool {
  share_graph(problem, ranked)
    and (every edges: [Int?] {
      if ranked.permits(edges) { problem.permits(edges) }
    })
    and (every rival: [Int?] {
      if problem.permits(rival) { has_stand_in(ranked, problem, differ_by, rival) }
    })
    and every a: [Int?] {
      every b: [Int?] {
        if ranked.permits(a) and ranked.permits(b) and problem.are_same(a, b, differ_by) { a == b }
      }
    }
}

pub spec fn has_stand_in(
  ranked: Problem,
  problem: Problem,
  differ_by: Difference,
  rival: [Int?],
) -> Bool {
  any edges: [Int?] {
    ranked.permits(edges)
      and problem.are_same(edges, rival, differ_by)
      and problem.total(edges) <= problem.total(rival)
  }
}

pub proof fn tree_carries_over(a: Problem, b: Problem, edges: [Int?]) {
  require share_graph(a, b), a.permits(edges)
  claim obeys(a, edges) and b.permits(edges) == obeys(b, edges)
  claim a.total(edges) == b.total(edges)

  prove every node in 0..a.node_count { b.ends_at_root(edges, node, a.node_count) } by {
    walk_carries_over(a, b, edges, node, a.node_count)
  }

  sum_same(
    range_list(0, edges.size),
    node => a.cost_at(edges, node),
    node => b.cost_at(edges, node),
  )
}

pub proof fn answer_carries_over(a: Problem, b: Problem, tree: Tree) {
  require share_graph(a, b), a.accepts(tree), b.permits(tree.edges)
  claim b.accepts(tree)

  tree_carries_over(a, b, tree.edges)
}

proof fn walk_carries_over(a: Problem, b: Problem, edges: [Int?], node: Int, limit: Int) {
  require share_graph(a, b), a.ends_at_root(edges, node, limit)
  decreases limit
  claim b.ends_at_root(edges, node, limit)

  if edges[node] is some(edge) {
    walk_carries_over(a, b, edges, a.edges[edge].from, limit - 1)
  }
}
