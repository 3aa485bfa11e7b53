// A ranking by parents has to take about as long as it does with one edge on each link, plus a few
// runner-ups of the whole problem, however many trees it lists.

import arborescence { Edge, Problem, Ranking, Roots, best_two, rank }
import random { Rng }
import ./support/graphs { sentence, totals_of }
import ./support/timing { Fault, run_within_limits, timed }

// It may take this many times as long as with one edge on each link, and this many calls of
// `best_two` on top. It needs about one and two.
const slowdown = 3
const calls_of_best_two = 8

// `thinned` is the same problem, with just the edge that each link would use.
data Case { name: Text, labeled: Problem, thinned: Problem, count: Size }

fn rank_a_sentence() {
  name = "fifty labels"
  labeled = sentence(words: 100, labels: 50)
  ranking = run(Case { name, labeled, thinned: sentence(words: 100, labels: 1), count: 1000 })
  expected =
    List.filled(1, i128(9900)) + List.filled(196, i128(10000)) + List.filled(803, i128(10100))
  if totals_of(ranking) != (expected, 10100) { fail Fault.wrong_answer(name) }
  for tree in ranking.trees {
    if tree.edges.any(incoming => incoming is some(edge) and edge % 50 != 49) {
      fail Fault.wrong_labels(name)
    }
  }
}

// Why a ranking has no use for a link's other labels.
type Spare = dearer | tied | forbidden | over_ceiling | displaced

// Each link of a small complete graph has thousands of labels, in a random order. So even one quick
// pass over them for each tree would take longer than finding that tree.
fn random_case(edit rng: Rng, take roots: Roots, spare: Spare) -> Case {
  var thinned = Problem { node_count: 8, edges: [], roots }, labels = List<(Edge, Bool)>()
  if spare is :over_ceiling { thinned.ceiling = 100 }
  var labeled = copy thinned
  for from in 0..8 {
    for to in 0..8 {
      edge = Edge { from, to, cost: rng.below(100) }
      is_required = spare is :displaced and (from, to) == (1, 2)
      if is_required { thinned.required.push(thinned.edges.size) }
      thinned.edges.push(edge)
      labels.push((edge, false))
      for _ in 0..3000 {
        cost = match spare {
          :dearer => edge.cost + 1 + rng.below(100)
          :tied => edge.cost
          :forbidden => rng.below(100)
          :over_ceiling => 101 + rng.below(100)
          :displaced => if is_required { rng.below(100) } else { edge.cost + rng.below(100) }
        }

        labels.push((Edge { from, to, cost }, true))
      }
    }
  }

  rng.shuffle(edit labels)
  for index, (edge, is_spare) in labels {
    labeled.edges.push(edge)
    if spare is :forbidden and is_spare { labeled.forbidden.push(index) }
    if spare is :displaced and not is_spare and (edge.from, edge.to) == (1, 2) {
      labeled.required.push(index)
    }
  }

  Case { name: "{spare} labels, {labeled.roots}", labeled, thinned, count: 5000 }
}

fn time_limit(case: Case) -> Duration {
  (_, thinned_time) = timed(() => rank(case.thinned, case.count))
  (_, best_two_time) = timed(() => best_two(case.labeled))
  thinned_time * slowdown + best_two_time * calls_of_best_two
}

fn run(case: Case) -> Ranking {
  expected = rank(case.thinned, case.count)
  run_within_limits(
    "{case.name}, {expected.trees.size} trees",
    time_limit: () => time_limit(case),
    work: () => rank(case.labeled, case.count, differ_by: :parents),
    is_right: ranking => totals_of(ranking) == totals_of(expected),
  )
}

fn main() {
  var rng = random.new(1)
  prices: List<Int?> = [50, none, 70, 20, none, 90, 60, none]
  for roots in [Roots.fixed(0), :free, :priced(prices)] {
    for spare in Spare.all { _ = run(random_case(edit rng, roots, spare)) }
  }

  rank_a_sentence()
}
