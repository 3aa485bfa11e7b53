// Restates a problem in the one form that the solver knows. An extra node, the top, is the only
// root, and being a root of the problem means hanging from the top.

part lemmas/choices, lemmas/restatement

import ../arborescence { NoTree, Problem, is_rising, is_subset, root_count }
import ./constraints { Constraints }
import ./hierarchy { Hierarchy, ranks_fall_to }
import ./total { Total }

// One way for the node `to` to get a parent.
pub data Arc { from: Size, to: Size, cost: i128 }

// The problem's nodes are the numbers below `top`. There's a slot in `arcs` for each edge, followed
// by one for each node's arc from the top. A slot is empty if no tree may use it.
pub data Choices { top: Size, arcs: List<Arc?> }

// An edge is required by leaving out every other arc to its node. Fails if required edges clash.
pub fn Choices.of(problem: Problem) -> Choices {
  proved require problem.is_valid()
  claim if succeeds { result.restate(problem) and problem.is_free_of_clashes() }
  claim if fails NoTree(reason) { problem.is_explained_by(reason) and not problem.has_tree() }
  claim never panics
  claim terminates

  Constraints { is_forbidden, pinned } = Constraints.of(problem)
  top = problem.node_count
  var arcs = List<Arc?>()
  for index, edge in problem.edges {
    invariant arcs.size == index
      and every done in 0..index { is_edge_arc(problem, done, arcs[done]) }

    is_displaced = pinned[edge.to] is some(required) and required != index
    is_allowed = not is_forbidden[index] and problem.can_afford(edge)
    is_usable = edge.from != edge.to and is_allowed and not is_displaced
    arcs.push(if is_usable { Arc { from: edge.from, to: edge.to, cost: edge.cost } } else { none })
  }

  penalty = root_penalty(problem)
  for node in 0..top {
    invariant arcs.size == problem.edges.size + node

    price = if pinned[node] is none { problem.price(node) } else { none }
    arcs.push(price.map(cost => Arc { from: top, to: node, cost: cost + penalty }))
  }

  Choices { top, arcs }
}

// The solver can't limit the number of roots. So a free root costs more than the edges of any two
// trees can differ by, and there's a second one only if no node reaches all the others.
fn root_penalty(problem: Problem) -> i128 {
  claim result == penalty_of(problem)

  if problem.roots is :free { (i128(problem.node_count) + 1) * (1 << 64) } else { 0 }
}

pub fn Choices.arc(self, slot: Int) -> Arc {
  proved require 0 <= slot < @arcs.size and @arcs[slot] is not none

  @arcs[slot] else panic("only usable arcs are picked")
}

// Returns the tree that some arcs make, or none if they aren't one for each node, or have a loop.
pub fn Choices.shape_of(self, slots: [Int]) -> Hierarchy? {
  proved require @is_well_formed(), every slot in slots { 0 <= slot < @arcs.size }
  claim (result is not none) == @is_tree(slots)
  claim if result is some(shape) { is_shape(shape, @sources(slots)) }
  claim never panics
  claim terminates

  if slots.size != @top { return none }
  var parents: List<Size> = List.filled(@top + 1, @top)
  for node, slot in slots {
    arc = try @arcs[slot]
    if arc.to != node { return none }
    parents[node] = arc.from
  }

  prove if @is_tree(slots) { ranks_fall_to(@top, parents, ranks_of(@sources(slots))) } by {
    ranks_fall(@sources(slots))
  }

  shape = try Hierarchy.of(parents, @top)
  prove every node in 0..@top { reaches_top(@sources(slots), node, @top) } by {
    depth_is_enough(@sources(slots), shape, node, @top)
  }

  shape
}

pub fn Choices.total(self, slots: [Int]) -> Total {
  proved require @is_tree(slots)
  claim result.value() == @cost(slots)
  claim never panics

  var total = Total {}
  for at, slot in slots {
    invariant total.is_within(at)
    invariant total.value() == range_list(0, at).sum(node => @cost_at(slots, node))

    total = total.plus(@arc(slot).cost)
  }

  total
}

// Turns the slot that each node picked into the problem's edge, or none for a root.
pub fn Choices.edges_of(self, slots: [Int]) -> List<Int?> {
  claim result.size == slots.size
  claim every node, slot in slots {
    result[node] == if slot < @arcs.size - @top { some(slot) } else { none }
  }

  slots.map(slot => if slot < @arcs.size - @top { some(slot) } else { none })
}

// Returns the nodes that no path from the top leads to, in order.
pub fn Choices.unreachable_nodes(self) -> List<Int> {
  proved require @is_well_formed()
  claim @is_sealed(result) and is_rising(result)
  claim every others: [Int] {
    if @is_sealed(others) { is_subset(others, result) }
  }

  claim never panics
  claim terminates

  is_reached = reached_from(@targets(), @top)
  var nodes = List<Int>()
  for node in 0..@top {
    invariant every other: Int {
      nodes.has(other) == (0 <= other < node and not is_reached[other])
    }

    if not is_reached[node] { nodes.push(node) }
  }

  nodes
}

// Returns the nodes that each node's arcs lead to, and last the top's.
fn Choices.targets(self) -> List<List<Size>> {
  proved require @is_well_formed()
  claim result.size == @top + 1
  claim every from, targets in result {
    every to in targets { @has_arc(from, to) }
  }

  claim every slot in @arcs {
    if slot is some(arc) { arc.from <= @top and result[arc.from].has(arc.to) }
  }

  claim never panics
  claim terminates

  var targets = List.filled(@top + 1, List<Size>())
  for slot in @arcs {
    if slot is some(arc) { targets[arc.from].push(arc.to) }
  }

  targets
}

fn reached_from(targets: [List<Size>], start: Size) -> List<Bool> {
  proved require start < targets.size,
    every nodes in targets {
      every node in nodes { node < targets.size }
    }

  claim result.size == targets.size and result[start]
  claim every node, is_reached in result {
    if is_reached { all_marked(result, targets[node]) }
  }

  claim stays_outside(targets, start, result)
  claim never panics
  claim terminates

  var is_reached = List.filled(targets.size, false), pending: List<Size> = [start]
  is_reached[start] = true
  while pending.pop() is some(node) {
    invariant is_reached.size == targets.size and all_marked(is_reached, pending)
    invariant stays_outside(targets, start, is_reached)
    decreases pending.size + is_reached.count(is_marked => not is_marked)

    spec work_left = pending.size + is_reached.count(is_marked => not is_marked)
    for at, target in targets[node] {
      invariant is_reached.size == targets.size and all_marked(is_reached, pending)
      invariant is_reached[node] and stays_outside(targets, start, is_reached)
      invariant pending.size + is_reached.count(is_marked => not is_marked) == work_left
      invariant all_marked(is_reached, targets[node][..at])
      invariant every other in 0..targets.size {
        if is_reached[other] and other != node {
          pending.has(other) or all_marked(is_reached, targets[other])
        }
      }

      if not is_reached[target] {
        is_reached[target] = true
        pending.push(target)
      }
    }
  }

  is_reached
}

spec fn all_marked(marks: [Bool], nodes: [Size]) -> Bool {
  every node in nodes { node < marks.size and marks[node] }
}

spec fn has_no_way_in(targets: [List<Size>], nodes: [Int]) -> Bool {
  every from, tos in targets {
    every to in tos { nodes.has(from) or not nodes.has(to) }
  }
}

// Whether the marks stay out of every group of nodes that can't be entered from the start.
spec fn stays_outside(targets: [List<Size>], start: Int, marks: [Bool]) -> Bool {
  every nodes: [Int] {
    if has_no_way_in(targets, nodes) and not nodes.has(start) {
      every node, is_marked in marks { not (is_marked and nodes.has(node)) }
    }
  }
}

spec fn Choices.has_arc(self, from: Int, to: Int) -> Bool {
  any slot in @arcs { slot is some(arc) and arc.from == from and arc.to == to }
}

pub spec fn Choices.is_well_formed(self) -> Bool {
  @top <= @arcs.size and every slot in @arcs {
    if slot is some(arc) { @may_have(arc) }
  }
}

// Whether an arc leads to a node from another or from the top. Only the top's may have a penalty.
pub spec fn Choices.may_have(self, arc: Arc) -> Bool {
  arc.from <= @top
    and arc.to < @top
    and arc.from != arc.to
    and -(1 << 63) <= arc.cost < if arc.from == @top { 1 << 121 } else { 1 << 63 }
}

// Whether every arc that leads to one of the nodes also begins at one.
pub spec fn Choices.is_sealed(self, nodes: [Int]) -> Bool {
  (every node in nodes { 0 <= node < @top }) and every slot in @arcs {
    if slot is some(arc) and nodes.has(arc.to) { nodes.has(arc.from) }
  }
}

// The same, but an arc from the top may lead to them.
pub spec fn Choices.is_closed(self, nodes: [Int]) -> Bool {
  (every node in nodes { 0 <= node < @top }) and every slot in @arcs {
    if slot is some(arc) and nodes.has(arc.to) { arc.from == @top or nodes.has(arc.from) }
  }
}

pub spec fn Choices.has_penalty(self) -> Bool {
  every slot in @arcs {
    if slot is some(arc) and arc.from == @top { arc.cost == (@top + 1) * (1 << 64) }
  }
}

pub spec fn Choices.reach_every_node(self) -> Bool {
  every nodes: [Int] { nodes.size == 0 or not @is_sealed(nodes) }
}

// Whether the arcs are exactly the edges and roots that the problem's constraints leave usable.
pub spec fn Choices.restate(self, problem: Problem) -> Bool {
  edge_count = problem.edges.size
  @top == problem.node_count
    and @arcs.size == edge_count + @top
    and (every edge in 0..edge_count { is_edge_arc(problem, edge, @arcs[edge]) })
    and every node in 0..@top { is_root_arc(problem, node, @arcs[edge_count + node]) }
}

spec fn is_edge_arc(problem: Problem, index: Int, slot: Arc?) -> Bool {
  edge = problem.edges.get(index) else return false
  is_usable = edge.from != edge.to
    and not problem.rules_out(index)
    and every other in problem.required {
      other == index or problem.edges.get(other)?.to != edge.to
    }

  arc = slot else return not is_usable
  is_usable and arc.from == edge.from and arc.to == edge.to and arc.cost == edge.cost
}

spec fn is_root_arc(problem: Problem, node: Int, slot: Arc?) -> Bool {
  price = problem.root_price(node) else return slot is none
  is_usable = every edge in problem.required { problem.edges.get(edge)?.to != node }
  arc = slot else return not is_usable
  is_usable
    and arc.from == problem.node_count
    and arc.to == node
    and arc.cost == price + penalty_of(problem)
}

spec fn penalty_of(problem: Problem) -> Int {
  if problem.roots is :free { (problem.node_count + 1) * (1 << 64) } else { 0 }
}

// Whether `slots` gives each node an arc that leads to it, with no loop.
pub spec fn Choices.is_tree(self, slots: [Int]) -> Bool {
  slots.size == @top
    and (every node, slot in slots { @leads_to(slot, node) })
    and every node in 0..@top { reaches_top(@sources(slots), node, @top) }
}

pub spec fn Choices.leads_to(self, slot: Int, node: Int) -> Bool {
  0 <= slot < @arcs.size and @arcs[slot] is some(arc) and arc.to == node
}

pub spec fn Choices.source(self, slot: Int) -> Int {
  if 0 <= slot < @arcs.size and @arcs[slot] is some(arc) { arc.from } else { 0 }
}

pub spec fn Choices.sources(self, slots: [Int]) -> [Int] { slots.map(slot => @source(slot)) }

pub spec fn Choices.cost_at(self, slots: [Int], node: Int) -> Int {
  slot = slots.get(node) else return 0
  if 0 <= slot < @arcs.size and @arcs[slot] is some(arc) { arc.cost } else { 0 }
}

pub spec fn Choices.cost(self, slots: [Int]) -> Int {
  range_list(0, @top).sum(node => @cost_at(slots, node))
}

// Whether following sources from a node comes to the top within some number of steps.
pub spec fn reaches_top(sources: [Int], node: Int, steps: Int) -> Bool {
  decreases steps

  source = sources.get(node) else return node == sources.size
  steps > 0 and reaches_top(sources, source, steps - 1)
}

pub spec fn is_shape(shape: Hierarchy, sources: [Int]) -> Bool {
  shape.top == sources.size
    and shape.parents.size == sources.size + 1
    and every node, source in sources { shape.parents[node] == source }
}
