// Shows that a problem and its choices have the same trees, in the same order of cost.

part of choices

// The slots of a tree's edges and roots.
pub spec fn Choices.slots_for(self, edges: [Int?]) -> [Int] {
  range_list(0, edges.size).map(node => @slot_for(edges, node))
}

spec fn Choices.slot_for(self, edges: [Int?], node: Int) -> Int {
  if 0 <= node < edges.size and edges[node] is some(edge) { edge } else { @arcs.size - @top + node }
}

// Whether each node's slot is usable, and stands for its edge or for being a root.
spec fn Choices.stand_for(self, slots: [Int], edges: [Int?]) -> Bool {
  slots.size == @top and edges.size == @top and every node, slot in slots {
    @leads_to(slot, node)
      and slot == @slot_for(edges, node)
      and (edges[node] is none or slot < @arcs.size - @top)
  }
}

pub proof fn tree_as_arcs(problem: Problem, choices: Choices, edges: [Int?]) {
  require problem.is_valid(), choices.restate(problem), problem.is_spanned_by(edges)
  claim choices.stand_for(choices.slots_for(edges), edges)
  claim choices.is_tree(choices.slots_for(edges))

  slots = choices.slots_for(edges)
  prove every node in 0..choices.top { choices.leads_to(slots[node], node) } by {
    no_node_is_its_own_parent(problem, edges, node, choices.top)
  }

  prove every node in 0..choices.top { reaches_top(choices.sources(slots), node, choices.top) } by {
    same_walk(problem, choices, slots, edges, node, choices.top)
  }
}

pub proof fn arcs_as_tree(problem: Problem, choices: Choices, slots: [Int], edges: [Int?]) {
  require problem.is_valid(), choices.restate(problem)
  require choices.is_tree(slots), choices.stand_for(slots, edges)
  claim problem.is_spanned_by(edges)

  prove every edge in problem.required { edges[problem.edges[edge].to] == edge }
  prove every node in 0..choices.top { problem.ends_at_root(edges, node, choices.top) } by {
    same_walk(problem, choices, slots, edges, node, choices.top)
  }
}

// If some arcs cost no more than a permitted tree's, they make a permitted tree that's no dearer.
pub proof fn order_is_kept(
  problem: Problem,
  choices: Choices,
  slots: [Int],
  edges: [Int?],
  rival: [Int?],
) {
  require problem.is_valid(), choices.restate(problem), problem.permits(rival)
  require choices.is_tree(slots), choices.stand_for(slots, edges)
  require choices.cost(slots) <= choices.cost(choices.slots_for(rival))
  claim problem.permits(edges) and problem.total(edges) <= problem.total(rival)

  arcs_as_tree(problem, choices, slots, edges)
  tree_as_arcs(problem, choices, rival)
  same_cost(problem, choices, slots, edges, choices.top)
  same_cost(problem, choices, choices.slots_for(rival), rival, choices.top)
  if problem.roots is :free and choices.top > 0 {
    has_a_root(problem, edges, 0, choices.top)
    total_is_bounded(problem, edges)
    total_is_bounded(problem, rival)
  }
}

proof fn no_node_is_its_own_parent(problem: Problem, edges: [Int?], node: Int, limit: Int) {
  require problem.ends_at_root(edges, node, limit)
  decreases limit
  claim if edges[node] is some(edge) { problem.edges[edge].from != node }

  if edges[node] is some(edge) and problem.edges[edge].from == node {
    no_node_is_its_own_parent(problem, edges, node, limit - 1)
  }
}

proof fn has_a_root(problem: Problem, edges: [Int?], node: Int, limit: Int) {
  require problem.ends_at_root(edges, node, limit)
  decreases limit
  claim root_count(edges) >= 1

  if edges[node] is some(edge) {
    has_a_root(problem, edges, problem.edges[edge].from, limit - 1)
  }
}

pub proof fn total_is_bounded(problem: Problem, edges: [Int?]) {
  claim -(1 << 63) * edges.size <= problem.total(edges) <= (1 << 63) * edges.size

  sum_bounds(range_list(0, edges.size), node => problem.cost_at(edges, node), -(1 << 63), 1 << 63)
}

proof fn same_walk(
  problem: Problem,
  choices: Choices,
  slots: [Int],
  edges: [Int?],
  node: Int,
  limit: Int,
) {
  require problem.is_valid(), choices.restate(problem), choices.stand_for(slots, edges)
  require 0 <= node < choices.top
  decreases limit
  claim reaches_top(choices.sources(slots), node, limit) == problem.ends_at_root(edges, node, limit)

  if limit > 0 and edges[node] is some(edge) {
    same_walk(problem, choices, slots, edges, problem.edges[edge].from, limit - 1)
  }
}

// The first `count` nodes' arcs cost what their edges and roots do, plus a penalty for each root.
proof fn same_cost(problem: Problem, choices: Choices, slots: [Int], edges: [Int?], count: Int) {
  require problem.is_valid(), choices.restate(problem), choices.stand_for(slots, edges)
  require 0 <= count <= choices.top
  decreases count
  claim range_list(0, count).sum(node => choices.cost_at(slots, node))
    == range_list(0, count).sum(node => problem.cost_at(edges, node))
      + penalty_of(problem) * root_count(edges[..count])

  if count > 0 { same_cost(problem, choices, slots, edges, count - 1) }
}

pub proof fn closed_is_sealed(problem: Problem, choices: Choices, nodes: [Int]) {
  require problem.is_valid(), choices.restate(problem)
  claim choices.is_closed(nodes) == problem.is_sealed(nodes)
}

pub proof fn roots_hang_from_top(problem: Problem, choices: Choices, slots: [Int], edges: [Int?]) {
  require problem.is_valid(), choices.restate(problem), choices.stand_for(slots, edges)
  claim slots.count(slot => choices.source(slot) == choices.top) == root_count(edges)
}
