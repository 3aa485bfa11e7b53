// A program that relies on a ceiling that no edge exceeds leaving the runner-up as it is. This is
// apart from idle_ceiling_best.stet because a program that trusts the release can't prove it.

must not panic
must terminate

import arborescence { Edge, Problem, best_two, idle_ceiling_changes_no_tree }

fn keeps_runner_up(plain: Problem) -> Bool {
  claim if succeeds and plain.ceiling is none { result }

  capped = Problem { ..plain, ceiling: Int.max_value() }
  proof if plain.ceiling is none { idle_ceiling_changes_no_tree(plain, capped) }
  best_two(plain) == best_two(capped)
}

fn main() {
  numbers = Env.args().filter_map(arg => arg.to_int())
  edges = numbers.map(number => Edge { from: number, to: 0, cost: number })
  problem = Problem { node_count: numbers.size, edges, roots: :free }
  Console.print("{keeps_runner_up(problem)}")
}
