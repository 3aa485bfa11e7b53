// Uses the package to find the structure of a sentence, and to plan how to store a file's versions.

import arborescence { Difference, Edge, NoTree, Problem, Tree }

const words: List<Text> = ["she", "saw", "stars", "with", "binoculars"]

// An edge leads from a word to one that may depend on it. A likelier link costs less.
fn sentence() -> Problem {
  edges: List<Edge> = [
    Edge { from: 1, to: 0, cost: 1 },
    Edge { from: 0, to: 1, cost: 6 },
    Edge { from: 1, to: 2, cost: 2 },
    Edge { from: 1, to: 3, cost: 4 },
    Edge { from: 2, to: 3, cost: 5 },
    Edge { from: 3, to: 4, cost: 1 },
    Edge { from: 4, to: 3, cost: 3 },
  ]

  Problem { node_count: words.size, edges, roots: :free }
}

fn print_reading(title: Str, tree: Tree) {
  var links = List<Text>()
  for word, parent in tree.parents {
    if parent is some(head) { links.push("{words[head]} > {words[word]}") }
  }

  Console.print("{title} ({tree.total}): {links.join(", ")}")
}

fn parse_sentence() {
  two = arborescence.best_two(sentence())
  print_reading("Best reading", two.best)
  if two.runner_up is some(tree) { print_reading("Runner-up", tree) }

  _ = arborescence.cheapest(Problem { ..sentence(), required: [5, 6] }) catch NoTree(reason) {
    Console.print("With two links required: {reason}")
  }
}

// Each link has a second label, which is a parallel edge that's a little less likely.
fn rank_labeled_readings() {
  plain = sentence()
  relabeled = plain.edges.map(edge => Edge { ..edge, cost: edge.cost + 1 })
  labeled = Problem { ..plain, edges: plain.edges + relabeled }
  for differ_by in Difference.all {
    ranking = arborescence.rank(labeled, count: 3, differ_by: differ_by)
    for at, tree in ranking.trees { print_reading("By {differ_by.name}, {at + 1}", tree) }
  }
}

// A version is stored whole, at its full size, or as the changes from another version.
fn plan_storage() {
  changes: List<Edge> = [
    Edge { from: 0, to: 1, cost: 30 },
    Edge { from: 1, to: 0, cost: 5 },
    Edge { from: 1, to: 2, cost: 95 },
    Edge { from: 2, to: 3, cost: 10 },
  ]

  problem = Problem { node_count: 4, edges: changes, roots: :priced([100, 120, 80, 85]) }
  plan = arborescence.cheapest(problem)
  Console.print("Store versions {plan.roots()} whole, for {plan.total} KB in all")

  near = arborescence.rank(problem, count: Int.max_value(), margin: 20)
  for other in near.trees[1..] {
    Console.print("Or store {other.roots()} whole, for {other.total} KB")
  }

  if near.next_total is some(total) { Console.print("Any other plan takes at least {total} KB") }

  modest = arborescence.cheapest(Problem { ..problem, ceiling: 5 })
  Console.print("With no change over 5 KB, store {modest.roots()} whole, for {modest.total} KB")
}

fn main() {
  parse_sentence()
  rank_labeled_readings()
  plan_storage()
}
