// Solves large problems in the shapes that would slow a careless solver down or overflow its stack,
// and prints how long each took. An argument multiplies their sizes.

import arborescence { Edge, Problem, best_two }
import random

data WrongTotals { shape: Text, best: i128, runner_up: i128? }

// A problem, with the totals of its two best trees if they're known.
data Case { shape: Text, problem: Problem, totals: (i128, i128)? = none }

// Every loop of favorites lies inside the next, and the only ways in are at the two ends.
fn nested(size: Size) -> Case {
  var edges: List<Edge> = [
    Edge { from: 0, to: 1, cost: 3 * size },
    Edge { from: 0, to: size, cost: 3 * size },
  ]
  for node in 1..size {
    edges.push(Edge { from: node, to: node + 1, cost: 1 })
    edges.push(Edge { from: node + 1, to: node, cost: 2 })
  }

  problem = Problem { node_count: size + 1, edges, roots: :fixed(0) }
  Case { shape: "nested loops", problem, totals: (4 * size - 1, 5 * size - 2) }
}

// One loop through every node, most of it required.
fn ring(size: Size) -> Case {
  edges = List.filled_by(size, node => Edge { from: node, to: (node + 1) % size, cost: node })
  required = List.filled_by(size - 2, edge => edge)
  whole = edges.sum(edge => edge.cost)
  problem = Problem { node_count: size, edges, roots: :free, required }
  Case { shape: "one ring", problem, totals: (whole - (size - 1), whole - (size - 2)) }
}

fn sparse(size: Size) -> Case {
  var rng = random.new(1), edges = List<Edge>()
  for _ in 0..5 * size {
    edges.push(Edge { from: rng.below(size), to: rng.below(size), cost: rng.below(1_000_000) })
  }

  roots = arborescence.Roots.priced(List.filled(size, some(1_000_000_000)))
  Case { shape: "sparse", problem: Problem { node_count: size, edges, roots } }
}

fn complete(size: Size) -> Case {
  var rng = random.new(2), edges = List<Edge>()
  for from in 0..size {
    for to in 0..size { edges.push(Edge { from, to, cost: rng.below(1_000_000) }) }
  }

  Case { shape: "complete", problem: Problem { node_count: size, edges, roots: :free } }
}

fn run(case: Case) {
  Case { shape, problem, totals } = case
  start = Clock.monotonic()
  two = best_two(problem)
  took = Clock.monotonic() - start
  Console.print("{shape}: {problem.node_count} nodes and {problem.edges.size} edges in {took}")

  best = two.best.total
  runner_up = two.runner_up?.total
  is_right =
    runner_up is some(second) and best <= second and (totals is none or totals == (best, second))
  if not is_right { fail WrongTotals { shape, best, runner_up } }
}

fn main() {
  scale = Env.args().first().map(arg => arg.to_int() else panic("the scale is a number")) else 1
  size = 100_000 * scale
  run(nested(size))
  run(ring(size))
  run(sparse(size))
  run(complete(2 * size.isqrt()))
}
