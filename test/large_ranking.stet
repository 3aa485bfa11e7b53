// Ranks problems in the shapes where a careless ranking's time or memory would follow the count,
// the parallel edges or the number of trees that exist, and not the trees that it lists. An
// argument multiplies their sizes.

import arborescence { Difference, Edge, Problem, Ranking, best_two, rank }
import ./support/graphs { ring, sentence, totals_of }
import ./support/timing { Fault, run_within_limits, scale, timed }

// Each tree may take as long as this many calls of `best_two`. It needs about two.
const calls_per_tree = 8

// The runtime's cap allows this much for each node and edge of the problem, and the same for each
// listed tree and each of its nodes.
const bytes_per_item = 500

data Case {
  shape: Text,
  problem: Problem,
  count: Int = Int.max_value(),
  margin: i128? = none,
  differ_by: Difference = :edges,
  totals: List<i128>,
  next_total: i128?,
}

// Only one edge in fifty can be in a listed tree.
fn labeled() -> Case {
  Case {
    shape: "labeled links",
    problem: sentence(words: 40, labels: 50),
    margin: 100,
    differ_by: :parents,
    totals: List.filled_by(77, at => if at == 0 { 3900 } else { 4000 }),
    next_total: 4100,
  }
}

// Every tree of a complete graph ties, and there are far too many to list.
fn all_tied(size: Size) -> Case {
  var edges = List<Edge>()
  for from in 0..20 {
    for to in 0..20 { edges.push(Edge { from, to, cost: 1 }) }
  }

  problem = Problem { node_count: 20, edges, roots: :free }
  Case { shape: "all tied", problem, count: size, totals: List.filled(size, 19), next_total: 19 }
}

// Each tree rules out one more of node 1's edges, and leaves waiting a dear tree that differs at
// node 2. Those would take too much memory if each had its own list of what's ruled out.
fn long_wait(size: Size) -> Case {
  var edges = List.filled_by(size, cost => Edge { from: 0, to: 1, cost })
  edges.push(Edge { from: 0, to: 2, cost: 0 })
  edges.push(Edge { from: 1, to: 2, cost: size })
  Case {
    shape: "long wait",
    problem: Problem { node_count: 3, edges, roots: :fixed(0) },
    margin: size - 1,
    totals: List.filled_by(size, cost => cost),
    next_total: size,
  }
}

// Each tree leaves out a different edge.
fn long_ring(size: Size) -> Case {
  problem = ring(size)
  best = problem.edges.sum(edge => edge.cost) - (size - 1)
  Case {
    shape: "long ring",
    problem,
    margin: 9,
    differ_by: :parents,
    totals: List.filled_by(10, at => best + at),
    next_total: best + 10,
  }
}

fn time_of_best_two(problem: Problem, calls: Size) -> Duration {
  (_, took) = timed(() => {
    for _ in 0..calls {
      if best_two(problem).runner_up is none { panic("each case has two trees") }
    }
  })

  took
}

fn run(case: Case) -> Ranking {
  Case { shape, problem, count, margin, differ_by, totals, next_total } = case
  items = problem.node_count + problem.edges.size + totals.size * (1 + problem.node_count)
  run_within_limits(
    "{shape}, {totals.size} trees",
    time_limit: () => time_of_best_two(problem, totals.size) * calls_per_tree,
    work: () => rank(problem, count, margin, differ_by),
    is_right: ranking => totals_of(ranking) == (totals, next_total),
    memory: items * bytes_per_item,
  )
}

fn main() {
  near = labeled()
  fifty = Case { ..near, count: 50, margin: none, totals: near.totals[..50], next_total: 4000 }
  if run(near).trees[..50] != run(fifty).trees { fail Fault.wrong_order(near.shape) }
  _ = run(all_tied(10_000 * scale()))
  _ = run(long_wait(3_000 * scale()))
  _ = run(long_ring(100_000 * scale()))
}
