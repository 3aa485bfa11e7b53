// Random problems for the other tests.

import arborescence { Edge, Problem, Roots }
import random { Rng }

// Few different costs make ties, and the ends of Int's range would show an overflow.
type Spread = tied | varied | extreme

pub fn random_problem(edit rng: Rng, node_count: Size, edge_count: Size) -> Problem {
  spread = Spread.all[rng.below(Spread.all.size)]
  var edges = List<Edge>()
  for _ in 0..edge_count {
    from = rng.below(node_count)
    to = rng.below(node_count)
    edges.push(Edge { from, to, cost: random_cost(edit rng, spread) })
  }

  roots = random_roots(edit rng, node_count, spread)
  Problem { node_count, edges, roots }
}

// Requires and forbids a few edges, with no care for whether they clash.
pub fn constrain(edit rng: Rng, edit problem: Problem) {
  if problem.edges.is_empty() { return }
  for _ in 0..rng.below(4) { problem.required.push(rng.below(problem.edges.size)) }
  for _ in 0..rng.below(3) { problem.forbidden.push(rng.below(problem.edges.size)) }
}

// Sets a ceiling at some edge's cost or just under it. It leans high, so that trees are often left.
pub fn set_ceiling(edit rng: Rng, edit problem: Problem) {
  if problem.edges.is_empty() { return }
  costs = problem.edges.map(edge => edge.cost)
  cost = max(costs[rng.below(costs.size)], costs[rng.below(costs.size)])
  problem.ceiling = if cost > Int.min_value() { cost - rng.below(2) } else { cost }
}

fn random_roots(edit rng: Rng, node_count: Size, spread: Spread) -> Roots {
  if rng.below(3) == 0 { return :free }
  if rng.below(2) == 0 { return :fixed(rng.below(node_count)) }
  var prices = List<Int?>()
  for _ in 0..node_count {
    prices.push(if rng.chance(0.6) { random_cost(edit rng, spread) } else { none })
  }

  :priced(prices)
}

fn random_cost(edit rng: Rng, spread: Spread) -> Int {
  match spread {
    :tied => rng.between(-1, 1)
    :varied => rng.between(-50, 50)
    :extreme => [Int.min_value(), Int.min_value() + 1, 0, Int.max_value()][rng.below(4)]
  }
}
