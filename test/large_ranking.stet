// Ranks problems in the shapes where a careless ranking's time or memory would follow the count,
// the parallel edges or the number of trees that exist, and not the trees that it lists. An
// argument multiplies their sizes.

import arborescence { Difference, Edge, Problem, Ranking, best_two, rank }
import tasks

// Each tree may take as long as this many calls of `best_two`. It needs about two.
const calls_per_tree = 8

// The runtime's cap allows this much for each node and edge of the problem, and the same for each
// listed tree and each of its nodes.
const bytes_per_item = 500

data Case {
  shape: Text,
  problem: Problem,
  count: Int = Int.max_value(),
  margin: i128? = none,
  differ_by: Difference = :edges,
  totals: List<i128>,
  next_total: i128?,
}

type Fault = wrong_totals(Text) | wrong_order(Text) | too_slow(Text)

// Each of 40 nodes has 50 edges to each other, which cost more the further apart they are.
fn labeled() -> Case {
  var edges = List<Edge>()
  for from in 0..40 {
    for to in 0..40 {
      if from == to { continue }
      for label in 0..50 {
        edges.push(Edge { from, to, cost: 100 * (from - to).abs() + label })
      }
    }
  }

  Case {
    shape: "labeled links",
    problem: Problem { node_count: 40, edges, roots: :fixed(0) },
    margin: 100,
    differ_by: :parents,
    totals: List.filled_by(77, at => if at == 0 { 3900 } else { 4000 }),
    next_total: 4100,
  }
}

// Every tree of a complete graph ties, and there are far too many to list.
fn all_tied(size: Size) -> Case {
  var edges = List<Edge>()
  for from in 0..20 {
    for to in 0..20 { edges.push(Edge { from, to, cost: 1 }) }
  }

  problem = Problem { node_count: 20, edges, roots: :free }
  Case { shape: "all tied", problem, count: size, totals: List.filled(size, 19), next_total: 19 }
}

// Each tree rules out one more of node 1's edges, and leaves waiting a dear tree that differs at
// node 2. Those would take too much memory if each had its own list of what's ruled out.
fn long_wait(size: Size) -> Case {
  var edges = List.filled_by(size, cost => Edge { from: 0, to: 1, cost })
  edges.push(Edge { from: 0, to: 2, cost: 0 })
  edges.push(Edge { from: 1, to: 2, cost: size })
  Case {
    shape: "long wait",
    problem: Problem { node_count: 3, edges, roots: :fixed(0) },
    margin: size - 1,
    totals: List.filled_by(size, cost => cost),
    next_total: size,
  }
}

// One loop through every node, where each tree leaves out a different edge.
fn ring(size: Size) -> Case {
  edges = List.filled_by(size, node => Edge { from: node, to: (node + 1) % size, cost: node })
  best = edges.sum(edge => edge.cost) - (size - 1)
  Case {
    shape: "one ring",
    problem: Problem { node_count: size, edges, roots: :free },
    margin: 9,
    differ_by: :parents,
    totals: List.filled_by(10, at => best + at),
    next_total: best + 10,
  }
}

fn time_of_best_two(problem: Problem, calls: Size) -> Duration {
  start = Clock.monotonic()
  for _ in 0..calls {
    if best_two(problem).runner_up is none { panic("each case has two trees") }
  }

  Clock.monotonic() - start
}

// A busy machine can slow any one call down, so a case only fails if it's slow three times running.
fn run(case: Case) -> Ranking {
  Case { shape, problem, count, margin, differ_by, totals, next_total } = case
  items = problem.node_count + problem.edges.size + totals.size * (1 + problem.node_count)
  for _ in 0..3 {
    limit = time_of_best_two(problem, totals.size) * calls_per_tree
    limits = tasks.Limits { cpu: :total(limit * 10), memory: items * bytes_per_item }
    start = Clock.monotonic()
    ranking = tasks.isolated(limits, () => rank(problem, count, margin, differ_by))
    took = Clock.monotonic() - start
    Console.print("{shape}: {ranking.trees.size} trees in {took}, of {limit} allowed")
    if ranking.trees.map(tree => tree.total) != totals or ranking.next_total != next_total {
      fail Fault.wrong_totals(shape)
    }

    if took <= limit { return ranking }
  }

  fail Fault.too_slow(shape)
}

fn main() {
  scale = Env.args().first().map(arg => arg.to_int() else panic("the scale is a number")) else 1
  near = labeled()
  fifty = Case { ..near, count: 50, margin: none, totals: near.totals[..50], next_total: 4000 }
  if run(near).trees[..50] != run(fifty).trees { fail Fault.wrong_order(near.shape) }
  _ = run(all_tied(10_000 * scale))
  _ = run(long_wait(3_000 * scale))
  _ = run(ring(100_000 * scale))
}
