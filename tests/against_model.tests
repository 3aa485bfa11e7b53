import arborescence { Edge, NoTree, Problem, Roots, best_two, cheapest }
import random
import ./model
import ./samples { constrain, random_problem, set_ceiling }

fn expect_agreement(problem: Problem) {
  trees = model.all_trees(problem)
  best = cheapest(problem) catch NoTree(reason) {
    expect trees.is_empty()
    expect model.explains(problem, reason)
    expect best_two(problem) fails NoTree(same) and same == reason
    return
  }

  expect trees.has(best)
  expect best.total == trees[0].total

  two = best_two(problem)
  expect two.best == best
  expect two.runner_up?.total == trees.get(1)?.total
  if two.runner_up is some(tree) { expect tree != best and trees.has(tree) }
}

test "small problems get the answer that trying every tree gives" (seed: Int) {
  var rng = random.new(seed)
  for node_count in 1..=6 {
    for _ in 0..5 {
      edge_count = rng.below(4 * node_count)
      var problem = random_problem(edit rng, node_count, edge_count)
      expect_agreement(problem)
      constrain(edit rng, edit problem)
      expect_agreement(problem)
    }
  }
}

test "small problems with a ceiling get the answer that trying every tree gives" (seed: Int) {
  var rng = random.new(seed)
  for node_count in 1..=6 {
    for _ in 0..5 {
      edge_count = rng.below(4 * node_count)
      var problem = random_problem(edit rng, node_count, edge_count)
      set_ceiling(edit rng, edit problem)
      expect_agreement(problem)
      constrain(edit rng, edit problem)
      expect_agreement(problem)
    }
  }
}

test "the model won't take a loop of required edges for unreachable nodes" {
  edges: List<Edge> = [Edge { from: 1, to: 2, cost: 0 }, Edge { from: 2, to: 1, cost: 0 }]
  problem = Problem { node_count: 3, edges, roots: :fixed(0), required: [0, 1] }
  expect model.explains(problem, :clash(:cycle([0, 1])))
  expect not model.explains(problem, :unreachable([1, 2]))
}

test "the model won't ask for a common root unless the root is free" {
  problem = Problem { node_count: 2, edges: [], roots: each(Roots.free, Roots.fixed(0)) }
  expect model.explains(problem, :no_common_root([[0], [1]])) == (problem.roots is :free)
}

test "listing the required and forbidden edges twice changes nothing" (seed: Int) {
  var rng = random.new(seed)
  var problem = random_problem(edit rng, 5, 15)
  constrain(edit rng, edit problem)
  Problem { required, forbidden, .. } = problem
  twice = Problem { ..problem, required: required + required, forbidden: forbidden + forbidden }
  two = best_two(problem) catch NoTree(reason) {
    expect best_two(twice) fails NoTree(same) and same == reason
    return
  }

  expect best_two(twice) == two
}
