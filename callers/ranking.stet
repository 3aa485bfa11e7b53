// A program that ranks any problem within any limits, and relies on what `rank` promises.

must not panic
must terminate

import arborescence {
  Difference, Edge, Invalid, NoTree, Problem, Ranking, are_valid_limits, is_negative_limit,
}

fn many_trees(problem: Problem, count: Int, margin: i128?, differ_by: Difference) -> Ranking {
  spec is_valid = problem.is_valid() and are_valid_limits(count, margin)

  claim (fails Invalid) == not is_valid
  claim (fails NoTree) == (is_valid and not problem.has_tree())
  claim if fails Invalid(mistake) {
    problem.has_mistake(mistake) or is_negative_limit(mistake, count, margin)
  }

  claim if fails NoTree(reason) { problem.is_explained_by(reason) }
  claim if succeeds {
    problem.is_ranking(result, differ_by) and result.stops_at(count, margin)
  }

  claim if succeeds and count > 0 { problem.is_best(result.trees[0]) }
  claim never panics
  claim terminates

  arborescence.rank(problem, count, margin, differ_by)
}

fn describe(problem: Problem, limits: [Int]) -> Text {
  differ_by: Difference = if limits.size > 2 { :parents } else { :edges }
  margin = limits.get(1).map(limit => i128(limit))
  "{many_trees(problem, limits.first() else 0, margin, differ_by).trees.size}" catch refusal {
    "{refusal}"
  }
}

fn main() {
  numbers = Env.args().filter_map(arg => arg.to_int())
  edges = numbers.map(number => Edge { from: number, to: 0, cost: number })
  Console.print(describe(Problem { node_count: numbers.size, edges, roots: :free }, numbers))
}
