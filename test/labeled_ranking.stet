// A ranking by parents has to take about as long as it does with one edge on each link, plus a few
// runner-ups of the whole problem, however many trees it lists.

import arborescence { Edge, Problem, Ranking, Roots, best_two, rank }
import random { Rng }
import tasks

// It may take this many times as long as with one edge on each link, and this many calls of
// `best_two` on top. It needs about one and two.
const slowdown = 3
const calls_of_best_two = 8

// `thinned` is the same problem, with just the edge that each link would use.
data Case { name: Text, labeled: Problem, thinned: Problem, count: Size }

type Fault = wrong_totals(Text) | wrong_labels(Text) | too_slow(Text)

// Each of 100 nodes has edges to each other, which cost more the further apart they are. The last
// of a link's labels is its cheapest.
fn sentence(labels: Size) -> Problem {
  var edges = List<Edge>()
  for from in 0..100 {
    for to in 0..100 {
      if from == to { continue }
      for label in reverse 0..labels {
        edges.push(Edge { from, to, cost: 100 * (from - to).abs() + label })
      }
    }
  }

  Problem { node_count: 100, edges, roots: :fixed(0) }
}

fn rank_a_sentence() {
  name = "fifty labels"
  ranking = run(Case { name, labeled: sentence(50), thinned: sentence(1), count: 1000 })
  expected =
    List.filled(1, i128(9900)) + List.filled(196, i128(10000)) + List.filled(803, i128(10100))
  if totals(ranking) != expected or ranking.next_total != 10100 { fail Fault.wrong_totals(name) }
  for tree in ranking.trees {
    if tree.edges.any(incoming => incoming is some(edge) and edge % 50 != 49) {
      fail Fault.wrong_labels(name)
    }
  }
}

// Why a ranking has no use for a link's other labels.
type Spare = dearer | tied | forbidden | over_ceiling | displaced

// Each link of a small complete graph has thousands of labels, in a random order. So even one quick
// pass over them for each tree would take longer than finding that tree.
fn random_case(edit rng: Rng, take roots: Roots, spare: Spare) -> Case {
  var thinned = Problem { node_count: 8, edges: [], roots }, labels = List<(Edge, Bool)>()
  if spare is :over_ceiling { thinned.ceiling = 100 }
  var labeled = copy thinned
  for from in 0..8 {
    for to in 0..8 {
      edge = Edge { from, to, cost: rng.below(100) }
      is_required = spare is :displaced and (from, to) == (1, 2)
      if is_required { thinned.required.push(thinned.edges.size) }
      thinned.edges.push(edge)
      labels.push((edge, false))
      for _ in 0..3000 {
        cost = match spare {
          :dearer => edge.cost + 1 + rng.below(100)
          :tied => edge.cost
          :forbidden => rng.below(100)
          :over_ceiling => 101 + rng.below(100)
          :displaced => if is_required { rng.below(100) } else { edge.cost + rng.below(100) }
        }

        labels.push((Edge { from, to, cost }, true))
      }
    }
  }

  rng.shuffle(edit labels)
  for index, (edge, is_spare) in labels {
    labeled.edges.push(edge)
    if spare is :forbidden and is_spare { labeled.forbidden.push(index) }
    if spare is :displaced and not is_spare and (edge.from, edge.to) == (1, 2) {
      labeled.required.push(index)
    }
  }

  Case { name: "{spare} labels, {labeled.roots}", labeled, thinned, count: 5000 }
}

fn totals(ranking: Ranking) -> List<i128> { ranking.trees.map(tree => tree.total) }

// A busy machine can slow any one call down, so a case only fails if it's slow three times running.
fn run(case: Case) -> Ranking {
  Case { name, labeled, thinned, count } = case
  for _ in 0..3 {
    (expected, thinned_time) = timed(() => rank(thinned, count))
    (_, best_two_time) = timed(() => best_two(labeled))
    limit = thinned_time * slowdown + best_two_time * calls_of_best_two
    (ranking, took) = timed(
      () => tasks.isolated(
        tasks.Limits { cpu: :total(limit * 10) },
        () => rank(labeled, count, differ_by: :parents),
      )
    )

    Console.print("{name}: {ranking.trees.size} trees in {took}, of {limit} allowed")
    if totals(ranking) != totals(expected) or ranking.next_total != expected.next_total {
      fail Fault.wrong_totals(name)
    }

    if took <= limit { return ranking }
  }

  fail Fault.too_slow(name)
}

fn timed<T: Owned, E>(work: fn() -> T fails E) -> (T, Duration) {
  start = Clock.monotonic()
  answer = work()
  (answer, Clock.monotonic() - start)
}

fn main() {
  var rng = random.new(1)
  prices: List<Int?> = [50, none, 70, 20, none, 90, 60, none]
  for roots in [Roots.fixed(0), :free, :priced(prices)] {
    for spare in Spare.all { _ = run(random_case(edit rng, roots, spare)) }
  }

  rank_a_sentence()
}
