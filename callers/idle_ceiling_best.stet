// A program that relies on a ceiling that no edge exceeds leaving the best tree as it is.

must not panic
must terminate

import arborescence { Edge, Problem, cheapest, idle_ceiling_changes_no_tree }

fn keeps_best_tree(plain: Problem) -> Bool {
  claim if succeeds and plain.ceiling is none { result }

  capped = Problem { ..plain, ceiling: Int.max_value() }
  proof if plain.ceiling is none { idle_ceiling_changes_no_tree(plain, capped) }
  cheapest(plain) == cheapest(capped)
}

fn main() {
  numbers = Env.args().filter_map(arg => arg.to_int())
  edges = numbers.map(number => Edge { from: number, to: 0, cost: number })
  problem = Problem { node_count: numbers.size, edges, roots: :free }
  Console.print("{keeps_best_tree(problem)}")
}
