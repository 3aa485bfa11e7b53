part of constraints

spec fn leads_to_any(problem: Problem, edges: [Int], node: Int) -> Bool {
  any edge in edges { problem.target(edge) == node }
}

// Whether following these required edges backward, and meeting no node twice, comes to `end`.
spec fn is_walk(problem: Problem, edges: [Int], end: Int) -> Bool {
  (every edge in edges { problem.required.has(edge) })
    and (every at in 1..edges.size { problem.source(edges[at - 1]) == problem.target(edges[at]) })
    and (edges.size == 0 or problem.source(edges[edges.size - 1]) == end)
    and edges.all_distinct(edge => problem.target(edge))
}

spec fn is_unseen(problem: Problem, is_seen: [Bool], edges: [Int]) -> Bool {
  every edge in edges { is_seen.get(problem.target(edge)) == false }
}

proof fn walk_stays_on_cycle(
  problem: Problem,
  pinned: [Int?],
  cycle: [Int],
  walk: [Int],
  end: Int,
  at: Int,
) {
  require pins(problem, pinned, problem.required), problem.is_required_cycle(cycle)
  require is_walk(problem, walk, end), 0 <= at < walk.size
  require leads_to_any(problem, cycle, problem.target(walk[at]))
  decreases walk.size - at
  claim leads_to_any(problem, cycle, end)

  if at + 1 < walk.size {
    walk_stays_on_cycle(problem, pinned, cycle, walk, end, at + 1)
  }
}

proof fn clash_rules_out(problem: Problem, clash: Clash, rival: [Int?]) {
  require problem.is_valid(), problem.has_clash(clash)
  claim not problem.permits(rival)

  if problem.permits(rival) {
    if clash is :enters_root(_) { no_other_root(problem, rival, 0, problem.node_count) }
    if clash is :cycle(edges) {
      cycle_never_ends(problem, edges, rival, problem.edges[edges[0]].to, problem.node_count)
    }
  }
}

pub proof fn no_other_root(problem: Problem, edges: [Int?], node: Int, limit: Int) {
  require problem.is_spanned_by(edges), problem.ends_at_root(edges, node, limit)
  decreases limit
  claim if problem.roots is :fixed(root) { 0 <= root < edges.size and edges[root] is none }

  if edges[node] is some(edge) {
    no_other_root(problem, edges, problem.edges[edge].from, limit - 1)
  }
}

proof fn cycle_never_ends(problem: Problem, cycle: [Int], edges: [Int?], node: Int, limit: Int) {
  require problem.is_valid(), problem.is_required_cycle(cycle), leads_to_any(problem, cycle, node)
  require edges.size == problem.node_count,
    every edge in problem.required { edges[problem.edges[edge].to] == edge }
  decreases limit
  claim not problem.ends_at_root(edges, node, limit)

  if limit > 0 and edges[node] is some(edge) {
    cycle_never_ends(problem, cycle, edges, problem.edges[edge].from, limit - 1)
  }
}
