// Works out which edges the required and forbidden ones leave usable.

part lemmas/constraints

import ../arborescence { Clash, NoTree, Problem }

pub data Constraints {
  is_forbidden: List<Bool>,  // For each edge.
  pinned: List<Int?>,        // For each node, the required edge that leads to it.
}

// Fails with the first clash that it finds.
pub fn Constraints.of(problem: Problem) -> Constraints {
  proved require problem.is_valid()
  claim if succeeds {
    marks_forbidden(problem, result.is_forbidden) and pins(problem, result.pinned, problem.required)
  }

  claim if succeeds { problem.is_free_of_clashes() }
  claim if fails NoTree(reason) { problem.is_explained_by(reason) and not problem.has_tree() }
  claim never panics
  claim terminates

  var is_forbidden = List.filled(problem.edges.size, false)
  for edge in problem.forbidden { is_forbidden[edge] = true }

  // Exactly the forbidden edges are marked.
  prove marks_forbidden(problem, is_forbidden)

  var pinned: List<Int?> = List.filled(problem.node_count, none)
  for at, edge in problem.required {
    // The required edges so far are pinned, and no others.
    invariant pins(problem, pinned, problem.required[..at])

    node = problem.edges[edge].to
    if is_forbidden[edge] { fail refusal(problem, :also_forbidden(edge)) }
    if not problem.can_afford(problem.edges[edge]) { fail refusal(problem, :over_ceiling(edge)) }
    if problem.roots == :fixed(node) { fail refusal(problem, :enters_root(edge)) }
    if pinned[node] is some(other) and other != edge {
      fail refusal(problem, :same_target(other, edge))
    }

    pinned[node] = edge
  }

  if find_cycle(problem, pinned) is some(edges) { fail refusal(problem, :cycle(edges)) }
  Constraints { is_forbidden, pinned }
}

// Every clash is reported through here, so that each has to be proved real.
fn refusal(problem: Problem, take clash: Clash) -> NoTree {
  proved require problem.is_valid(), problem.has_clash(clash)
  claim problem.is_explained_by(result) and not problem.has_tree()

  prove every rival: [Int?] { not problem.permits(rival) } by {
    clash_rules_out(problem, clash, rival)
  }

  :clash(clash)
}

// Returns the edges of a loop among the required ones, each followed by the one that leads to it.
fn find_cycle(problem: Problem, pinned: [Int?]) -> List<Int>? {
  proved require problem.is_valid(), pins(problem, pinned, problem.required)
  claim if result is some(edges) { problem.is_required_cycle(edges) }
  claim if result is none {
    every cycle: [Int] { not problem.is_required_cycle(cycle) }
  }

  claim never panics
  claim terminates

  var is_seen = List.filled(pinned.size, false), walk = List<Int>()
  for start in 0..pinned.size {
    invariant every node in 0..start { is_seen[node] or pinned[node] is none }
    invariant every cycle: [Int] {
      if problem.is_required_cycle(cycle) { is_unseen(problem, is_seen, cycle) }
    }

    spec was_seen = is_seen
    var node: Size = start
    walk.clear()
    while not is_seen[node] and pinned[node] is some(edge) {
      invariant is_walk(problem, walk, node) and (node == start or is_seen[start])
      invariant every other, was in was_seen {
        is_seen[other] == (was or leads_to_any(problem, walk, other))
      }

      decreases is_seen.count(seen => not seen)

      is_seen[node] = true
      walk.push(edge)
      node = problem.edges[edge].from
    }

    if walk.find_where(edge => problem.edges[edge].to == node) is some(at) {
      return copy walk[at..]
    }

    prove every cycle: [Int] {
      if problem.is_required_cycle(cycle) { is_unseen(problem, is_seen, cycle) }
    } by {
      prove every edge in cycle { not leads_to_any(problem, walk, problem.target(edge)) } by {
        if walk.find_where(step => problem.target(step) == problem.target(edge)) is some(at) {
          walk_stays_on_cycle(problem, pinned, cycle, walk, node, at)
        }
      }
    }
  }

  none
}

spec fn marks_forbidden(problem: Problem, is_forbidden: [Bool]) -> Bool {
  is_forbidden.size == problem.edges.size
    and every edge, is_marked in is_forbidden { is_marked == problem.forbidden.has(edge) }
}

// Whether each of the edges is pinned to the node that it leads to, and no other edge is.
spec fn pins(problem: Problem, pinned: [Int?], edges: [Int]) -> Bool {
  pinned.size == problem.node_count
    and (every edge in edges {
      pinned.get(problem.edges.get(edge)?.to else -1) == some(some(edge))
    })
    and every node, pin in pinned {
      if pin is some(edge) { edges.has(edge) and problem.edges.get(edge)?.to == node }
    }
}
