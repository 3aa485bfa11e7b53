// Restates a problem in the one form that the solver knows. An extra node, the top, is the only
// root, and being a root of the problem means hanging from the top.

import ../arborescence { Problem }
import ./constraints { Constraints }

// One way for the node `to` to get a parent.
pub data Arc { from: Size, to: Size, cost: i128 }

// The problem's nodes are the numbers below `top`. There's a slot in `arcs` for each edge, followed
// by one for each node's arc from the top. A slot is empty if no tree may use it.
pub data Choices { top: Size, arcs: List<Arc?> }

// An edge is required by leaving out every other arc to its node. Fails if required edges clash.
pub fn Choices.of(problem: Problem) -> Choices {
  Constraints { is_forbidden, pinned } = Constraints.of(problem)
  top = problem.node_count
  var arcs = List<Arc?>()
  for index, edge in problem.edges {
    is_displaced = pinned[edge.to] is some(required) and required != index
    is_usable = edge.from != edge.to and not is_forbidden[index] and not is_displaced
    arcs.push(if is_usable { Arc { from: edge.from, to: edge.to, cost: edge.cost } } else { none })
  }

  penalty = root_penalty(problem)
  for node in 0..top {
    price = if pinned[node] is none { problem.price(node) } else { none }
    arcs.push(price.map(cost => Arc { from: top, to: node, cost: cost + penalty }))
  }

  Choices { top, arcs }
}

// The solver can't limit the number of roots. So a free root costs more than the edges of any two
// trees can differ by, and there's a second one only if no node reaches all the others.
fn root_penalty(problem: Problem) -> i128 {
  if problem.roots is :free { (i128(problem.node_count) + 1) * (1 << 64) } else { 0 }
}

pub fn Choices.arc(self, slot: Int) -> Arc { @arcs[slot] else panic("only usable arcs are picked") }

// Turns the slot that each node picked into the problem's edge, or none for a root.
pub fn Choices.edges_of(self, picks: [Int]) -> List<Int?> {
  picks.map(slot => if slot < @arcs.size - @top { some(slot) } else { none })
}

// Returns the nodes that no path from the top leads to, in order.
pub fn Choices.unreachable_nodes(self) -> List<Int> {
  var targets = List.filled(@top + 1, List<Int>())
  for slot in @arcs {
    if slot is some(arc) { targets[arc.from].push(arc.to) }
  }

  var is_reached = List.filled(@top, false), pending: List<Int> = [@top]
  while pending.pop() is some(node) {
    for target in targets[node] {
      if not is_reached[target] {
        is_reached[target] = true
        pending.push(target)
      }
    }
  }

  var nodes = List<Int>()
  for node in 0..@top {
    if not is_reached[node] { nodes.push(node) }
  }

  nodes
}
