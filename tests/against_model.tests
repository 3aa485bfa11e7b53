import arborescence { NoTree, Problem, best_two, cheapest }
import random
import ./model
import ./samples { constrain, random_problem, set_ceiling }

fn expect_agreement(problem: Problem) {
  trees = model.all_trees(problem)
  best = cheapest(problem) catch NoTree(reason) {
    expect trees.is_empty()
    expect model.explains(problem, reason)
    expect best_two(problem) fails NoTree(same) and same == reason
    return
  }

  expect trees.has(best)
  expect best.total == trees[0].total

  two = best_two(problem)
  expect two.best == best
  expect two.runner_up?.total == trees.get(1)?.total
  if two.runner_up is some(tree) { expect tree != best and trees.has(tree) }
}

fn try_small_problems(seed: Int, has_ceiling: Bool) {
  var rng = random.new(seed)
  for node_count in 1..=6 {
    for _ in 0..5 {
      edge_count = rng.below(4 * node_count)
      var problem = random_problem(edit rng, node_count, edge_count)
      if has_ceiling { set_ceiling(edit rng, edit problem) }
      expect_agreement(problem)
      constrain(edit rng, edit problem)
      expect_agreement(problem)
    }
  }
}

test "small problems get the answer that trying every tree gives" (seed: Int) {
  try_small_problems(seed, has_ceiling: false)
}

test "so do small problems with a ceiling" (seed: Int) {
  try_small_problems(seed, has_ceiling: true)
}
