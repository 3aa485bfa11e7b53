// Uses the package to find the structure of a sentence, and to plan how to store a file's versions.

import arborescence { Edge, NoTree, Problem, Tree }

const words: List<Text> = ["she", "saw", "stars", "with", "binoculars"]

// An edge leads from a word to one that may depend on it. A likelier link costs less.
fn sentence() -> Problem {
  edges: List<Edge> = [
    Edge { from: 1, to: 0, cost: 1 },
    Edge { from: 0, to: 1, cost: 6 },
    Edge { from: 1, to: 2, cost: 2 },
    Edge { from: 1, to: 3, cost: 4 },
    Edge { from: 2, to: 3, cost: 5 },
    Edge { from: 3, to: 4, cost: 1 },
    Edge { from: 4, to: 3, cost: 3 },
  ]

  Problem { node_count: words.size, edges, roots: :free }
}

fn print_reading(title: Str, tree: Tree) {
  var links = List<Text>()
  for word, parent in tree.parents {
    if parent is some(head) { links.push("{words[head]} > {words[word]}") }
  }

  Console.print("{title} ({tree.total}): {links.join(", ")}")
}

fn parse_sentence() {
  two = arborescence.best_two(sentence())
  print_reading("Best reading", two.best)
  if two.runner_up is some(tree) { print_reading("Runner-up", tree) }

  _ = arborescence.cheapest(Problem { ..sentence(), required: [5, 6] }) catch NoTree(reason) {
    Console.print("With two links required: {reason}")
  }
}

// A version is stored whole, at its full size, or as the changes from another version.
fn plan_storage() {
  changes: List<Edge> = [
    Edge { from: 0, to: 1, cost: 30 },
    Edge { from: 1, to: 0, cost: 5 },
    Edge { from: 1, to: 2, cost: 95 },
    Edge { from: 2, to: 3, cost: 10 },
  ]

  problem = Problem { node_count: 4, edges: changes, roots: :priced([100, 120, 80, 85]) }
  plan = arborescence.cheapest(problem)
  Console.print("Store versions {plan.roots()} whole, for {plan.total} KB in all")
}

fn main() {
  parse_sentence()
  plan_storage()
}
