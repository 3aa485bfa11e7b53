part of constraints

// Whether the edges are required, and each begins where one of them ends.
spec fn is_required_cycle(problem: Problem, edges: [Int]) -> Bool {
  edges.size > 0 and every edge in edges {
    problem.required.has(edge)
      and leads_to_any(problem, edges, problem.edges.get(edge)?.from else -1)
  }
}

spec fn leads_to_any(problem: Problem, edges: [Int], node: Int) -> Bool {
  any edge in edges { problem.edges.get(edge)?.to == node }
}

spec fn is_real(problem: Problem, clash: Clash) -> Bool {
  match clash {
    :also_forbidden(edge) => problem.required.has(edge) and problem.forbidden.has(edge)
    :enters_root(edge) => problem.required.has(edge)
      and problem.roots is :fixed(root)
      and problem.edges.get(edge)?.to == root
    :same_target(a, b) => a != b
      and problem.required.has(a)
      and problem.required.has(b)
      and problem.edges.get(a)?.to == problem.edges.get(b)?.to
    :cycle(edges) => is_required_cycle(problem, edges)
  }
}

proof fn clash_rules_out(problem: Problem, clash: Clash, rival: [Int?]) {
  require problem.is_valid(), is_real(problem, clash)
  claim not problem.permits(rival)

  if problem.permits(rival) {
    if clash is :enters_root(_) { no_other_root(problem, rival, 0, problem.node_count) }
    if clash is :cycle(edges) {
      cycle_never_ends(problem, edges, rival, problem.edges[edges[0]].to, problem.node_count)
    }
  }
}

pub proof fn no_other_root(problem: Problem, edges: [Int?], node: Int, limit: Int) {
  require problem.is_spanned_by(edges), problem.ends_at_root(edges, node, limit)
  decreases limit
  claim if problem.roots is :fixed(root) { 0 <= root < edges.size and edges[root] is none }

  if edges[node] is some(edge) {
    no_other_root(problem, edges, problem.edges[edge].from, limit - 1)
  }
}

proof fn cycle_never_ends(problem: Problem, cycle: [Int], edges: [Int?], node: Int, limit: Int) {
  require problem.is_valid(), is_required_cycle(problem, cycle), leads_to_any(problem, cycle, node)
  require edges.size == problem.node_count,
    every edge in problem.required { edges[problem.edges[edge].to] == edge }
  decreases limit
  claim not problem.ends_at_root(edges, node, limit)

  if limit > 0 and edges[node] is some(edge) {
    cycle_never_ends(problem, cycle, edges, problem.edges[edge].from, limit - 1)
  }
}
