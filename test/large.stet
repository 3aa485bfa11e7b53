// Solves or refuses large problems, in the shapes that would slow a careless solver down or
// overflow its stack. Each has to get the right answer within a limit on time and on memory. An
// argument multiplies their sizes.

import arborescence { Edge, NoTree, Problem, best_two }
import random
import ./support/graphs { ring }
import ./support/timing { run_within_limits, scale, timed }

// A call may take as long as sorting this many numbers for each node and edge, which makes the
// limit fit the machine. That's about four times what the slowest shape needs, and work that grows
// with the square of the size takes far longer.
const numbers_sorted_per_item = 80

// This is the runtime's cap, for each node and edge. It's about twice what any shape needs.
const bytes_per_item = 500

type Outcome = totals(i128, i128?) | refused(NoTree)

// The outcome is none if all that's known is that there are two trees.
data Case { shape: Text, problem: Problem, outcome: Outcome? = none }

// Every loop of favorites lies inside the next, and the only ways in are at the two ends.
fn nested(size: Size) -> Case {
  var edges: List<Edge> = [
    Edge { from: 0, to: 1, cost: 3 * size },
    Edge { from: 0, to: size, cost: 3 * size },
  ]
  for node in 1..size {
    edges.push(Edge { from: node, to: node + 1, cost: 1 })
    edges.push(Edge { from: node + 1, to: node, cost: 2 })
  }

  problem = Problem { node_count: size + 1, edges, roots: :fixed(0) }
  Case { shape: "nested loops", problem, outcome: :totals(4 * size - 1, 5 * size - 2) }
}

// One loop takes in the nodes one at a time, and each brings an arc that stays in the loop's heap.
// Each node's favorite is the innermost one, so that has to be looked up from far outside.
fn snowball(size: Size) -> Case {
  var edges = List<Edge>()
  for node in 1..size {
    edges.push(Edge { from: 0, to: node, cost: 0 })
    edges.push(Edge { from: node, to: 0, cost: node })
  }

  roots = arborescence.Roots.priced(List.filled_by(size, node => some(size * size + node)))
  problem = Problem { node_count: size, edges, roots }
  Case { shape: "snowball", problem, outcome: :totals(size * size, size * size + 2) }
}

// The best tree is a long path with a leaf on each node. Each leaf has an edge to the first one, so
// the common ancestor of its ends is a long way up.
fn comb(size: Size) -> Case {
  var edges = List<Edge>()
  for node in 0..size {
    if node > 0 { edges.push(Edge { from: node - 1, to: node, cost: 0 }) }
    edges.push(Edge { from: node, to: size + node, cost: 0 })
    edges.push(Edge { from: size + node, to: size, cost: node })
  }

  problem = Problem { node_count: 2 * size, edges, roots: :fixed(0) }
  Case { shape: "comb", problem, outcome: :totals(0, 1) }
}

// All but the two dearest edges are required.
fn pinned_ring(size: Size) -> Case {
  problem = Problem { ..ring(size), required: List.filled_by(size - 2, edge => edge) }
  whole = problem.edges.sum(edge => edge.cost)
  Case { shape: "pinned ring", problem, outcome: :totals(whole - (size - 1), whole - (size - 2)) }
}

fn sparse(size: Size) -> Case {
  var rng = random.new(1), edges = List<Edge>()
  for _ in 0..5 * size {
    edges.push(Edge { from: rng.below(size), to: rng.below(size), cost: rng.below(1_000_000) })
  }

  roots = arborescence.Roots.priced(List.filled(size, some(1_000_000_000)))
  Case { shape: "sparse", problem: Problem { node_count: size, edges, roots } }
}

fn complete(size: Size) -> Case {
  var rng = random.new(2), edges = List<Edge>()
  for from in 0..size {
    for to in 0..size { edges.push(Edge { from, to, cost: rng.below(1_000_000) }) }
  }

  Case { shape: "complete", problem: Problem { node_count: size, edges, roots: :free } }
}

fn required_ring(size: Size) -> Case {
  required = List.filled_by(size, edge => edge)
  problem = Problem { ..ring(size), required }
  Case { shape: "required ring", problem, outcome: :refused(:clash(:cycle(required.reversed()))) }
}

// The second half of the ring's edges are forbidden.
fn broken_ring(size: Size) -> Case {
  half = size / 2
  forbidden = List.filled_by(size - half, at => half + at)
  problem = Problem { ..ring(size), roots: :fixed(0), forbidden }
  Case { shape: "broken ring", problem, outcome: :refused(:unreachable(forbidden[1..])) }
}

// The ceiling passes over those same edges.
fn capped_ring(size: Size) -> Case {
  Case { problem, outcome, .. } = broken_ring(size)
  capped = Problem { ..problem, forbidden: [], ceiling: size / 2 - 1 }
  Case { shape: "capped ring", problem: capped, outcome }
}

// The first half of the nodes are one group, and the others are in pairs that each lead into it,
// apart from the last node, which is alone.
fn islands(size: Size) -> Case {
  Case { problem, .. } = snowball(size / 2)
  var edges = copy problem.edges, groups = List<List<Int>>()
  for node in problem.node_count..size by 2 {
    edges.push(Edge { from: node, to: node + 1, cost: 0 })
    edges.push(Edge { from: node + 1, to: node, cost: 0 })
    edges.push(Edge { from: node, to: node - problem.node_count, cost: Int.max_value() })
    groups.push([node, node + 1])
  }

  Case {
    shape: "islands",
    problem: Problem { node_count: size + 1, edges, roots: :free },
    outcome: :refused(:no_common_root(groups + [[size]])),
  }
}

fn outcome_of(problem: Problem) -> Outcome {
  two = best_two(problem) catch NoTree(reason) { return :refused(reason) }
  :totals(two.best.total, two.runner_up?.total)
}

fn is_right(case: Case, outcome: Outcome) -> Bool {
  if case.outcome is some(expected) { return outcome == expected }
  outcome is :totals(best, some(second)) and best <= second
}

fn time_to_sort(count: Size) -> Duration {
  var rng = random.new(3), numbers = List<Int>()
  for _ in 0..count { numbers.push(rng.below(1 << 60)) }
  (_, took) = timed(() => numbers.sort_with((a, b) => a < b))
  if not numbers.is_sorted() { panic("the numbers were sorted") }
  took
}

fn run(case: Case) {
  Case { shape, problem, .. } = case
  items = problem.node_count + problem.edges.size
  _ = run_within_limits(
    "{shape}, {problem.node_count} nodes and {problem.edges.size} edges",
    time_limit: () => time_to_sort(items) * numbers_sorted_per_item,
    work: () => outcome_of(problem),
    is_right: outcome => is_right(case, outcome),
    memory: items * bytes_per_item,
  )
}

fn main() {
  size = 100_000 * scale()
  run(nested(size))
  run(snowball(size))
  run(comb(size))
  run(pinned_ring(size))
  run(sparse(size))
  run(complete(2 * size.isqrt()))
  run(required_ring(size))
  run(broken_ring(size))
  run(capped_ring(size))
  run(islands(size))
}
