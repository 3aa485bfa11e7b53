// A program that calls `cheapest` and `best_two` on any problem, and relies on all their claims.

must not panic
must terminate

import arborescence { BestTwo, Edge, Invalid, NoTree, Problem, Tree }

fn one_tree(problem: Problem) -> Tree {
  claim (fails Invalid) == not problem.is_valid()
  claim (fails NoTree) == (problem.is_valid() and not problem.has_tree())
  claim if fails Invalid(mistake) { problem.has_mistake(mistake) }
  claim if fails NoTree(reason) { problem.is_explained_by(reason) }
  claim if succeeds { problem.is_best(result) }
  claim never panics
  claim terminates

  arborescence.cheapest(problem)
}

fn two_trees(problem: Problem) -> BestTwo {
  claim (fails Invalid) == not problem.is_valid()
  claim (fails NoTree) == (problem.is_valid() and not problem.has_tree())
  claim if fails Invalid(mistake) { problem.has_mistake(mistake) }
  claim if fails NoTree(reason) { problem.is_explained_by(reason) }
  claim if succeeds { problem.is_best(result.best) }
  claim if succeeds { problem.is_runner_up(result.runner_up, result.best.edges) }
  claim never panics
  claim terminates

  arborescence.best_two(problem)
}

fn describe(problem: Problem) -> Text {
  "{one_tree(problem).roots()} {two_trees(problem).best.total}" catch refusal { "{refusal}" }
}

fn main() {
  numbers = Env.args().filter_map(arg => arg.to_int())
  edges = numbers.map(number => Edge { from: number, to: 0, cost: number })
  Console.print(describe(Problem { node_count: numbers.size, edges, roots: :free }))
}
