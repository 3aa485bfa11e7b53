// Works out which edges the required and forbidden ones leave usable.

part proofs/constraints

import ../arborescence { Clash, NoTree, Problem }

pub data Constraints {
  is_forbidden: List<Bool>,  // For each edge.
  pinned: List<Int?>,        // For each node, the required edge that leads to it.
}

// Fails with the first clash that it finds.
pub fn Constraints.of(problem: Problem) -> Constraints {
  proved require problem.is_valid()
  claim if succeeds {
    marks_forbidden(problem, result.is_forbidden) and pins(problem, result.pinned, problem.required)
  }

  claim if fails { not problem.has_tree() }

  var is_forbidden = List.filled(problem.edges.size, false)
  for edge in problem.forbidden { is_forbidden[edge] = true }

  // Exactly the forbidden edges are marked.
  prove marks_forbidden(problem, is_forbidden)

  var pinned: List<Int?> = List.filled(problem.node_count, none)
  for at, edge in problem.required {
    // The required edges so far are pinned, and no others.
    invariant pins(problem, pinned, problem.required[..at])

    node = problem.edges[edge].to
    if is_forbidden[edge] { fail refusal(problem, :also_forbidden(edge)) }
    if problem.roots == :fixed(node) { fail refusal(problem, :enters_root(edge)) }
    if pinned[node] is some(other) and other != edge {
      fail refusal(problem, :same_target(other, edge))
    }

    pinned[node] = edge
  }

  if find_cycle(problem, pinned) is some(edges) { fail refusal(problem, :cycle(edges)) }
  Constraints { is_forbidden, pinned }
}

// Every clash is reported through here, so that each has to be proved real.
fn refusal(problem: Problem, take clash: Clash) -> NoTree {
  proved require problem.is_valid(), is_real(problem, clash)
  claim not problem.has_tree()

  prove every rival: [Int?] { not problem.permits(rival) } by {
    clash_rules_out(problem, clash, rival)
  }

  :clash(clash)
}

// Returns the edges of a loop among the required ones, each followed by the one that leads to it.
fn find_cycle(problem: Problem, pinned: [Int?]) -> List<Int>? {
  proved require pins(problem, pinned, problem.required)
  claim if result is some(edges) { is_required_cycle(problem, edges) }

  start = try find_node_on_cycle(problem, pinned)
  var edges = List<Int>(), node = start
  loop {
    invariant node == start or edges.size > 0
    invariant edges.is_empty() or leads_to_any(problem, edges, start)
    invariant every edge in edges {
      problem.required.has(edge)
        and (problem.edges[edge].from == node
          or leads_to_any(problem, edges, problem.edges[edge].from))
    }

    edge = pinned[node] else panic("a node on a loop has a required edge")
    edges.push(edge)
    node = problem.edges[edge].from
    if node == start { return edges }
  }
}

fn find_node_on_cycle(problem: Problem, pinned: [Int?]) -> Size? {
  var first_walk: List<Int?> = List.filled(pinned.size, none)
  for start in 0..pinned.size {
    var node: Size = start
    while first_walk[node] is none and pinned[node] is some(edge) {
      first_walk[node] = start
      node = problem.edges[edge].from
    }

    if first_walk[node] == start { return node }
  }

  none
}

spec fn marks_forbidden(problem: Problem, is_forbidden: [Bool]) -> Bool {
  is_forbidden.size == problem.edges.size
    and every edge, is_marked in is_forbidden { is_marked == problem.forbidden.has(edge) }
}

// Whether each of the edges is pinned to the node that it leads to, and no other edge is.
spec fn pins(problem: Problem, pinned: [Int?], edges: [Int]) -> Bool {
  pinned.size == problem.node_count
    and (every edge in edges {
      pinned.get(problem.edges.get(edge)?.to else -1) == some(some(edge))
    })
    and every node, pin in pinned {
      if pin is some(edge) { edges.has(edge) and problem.edges.get(edge)?.to == node }
    }
}
