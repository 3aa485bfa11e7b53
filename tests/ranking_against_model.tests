import arborescence { Difference, NoTree, Problem, best_two, rank }
import random { Rng }
import ./model
import ./samples { constrain, random_problem, set_ceiling }

fn expect_agreement(edit rng: Rng, problem: Problem, differ_by: Difference) {
  two = best_two(problem) catch NoTree(reason) {
    expect rank(problem, rng.below(3), differ_by: differ_by) fails NoTree(same) and same == reason
    return
  }

  // With no limit, it lists each of the model's trees once, in order of cost.
  expected = model.different_trees(problem, differ_by)
  all = rank(problem, Int.max_value(), differ_by: differ_by)
  expect all.trees.map(tree => tree.total) == expected.map(tree => tree.total)
  expect expected.all(tree => all.trees.any(other => model.are_same(tree, other, differ_by)))
  permitted = model.all_trees(problem)
  expect all.trees.all(tree => permitted.has(tree))
  expect all.next_total is none
  expect all.trees[0] == two.best
  if differ_by is :edges { expect all.trees.get(1) == two.runner_up }

  // A limit only cuts that list short, even among ties.
  count = rng.below(expected.size + 2)
  cut = rank(problem, count, differ_by: differ_by)
  expect cut.trees == all.trees.first_items(count)
  expect cut.next_total == expected.get(count)?.total

  // This margin is at a tree's total, or just short of it.
  margin = max(expected[rng.below(expected.size)].total - two.best.total - rng.below(2), 0)
  size = min(count, expected.count(tree => tree.total <= two.best.total + margin))
  near = rank(problem, count, margin, differ_by)
  expect near.trees == all.trees[..size]
  expect near.next_total == expected.get(size)?.total
}

fn try_small_problems(seed: Int, has_ceiling: Bool) {
  var rng = random.new(seed)
  for node_count in 1..=5 {
    edge_count = rng.below(4 * node_count)
    var problem = random_problem(edit rng, node_count, edge_count)
    if has_ceiling { set_ceiling(edit rng, edit problem) }
    for differ_by in Difference.all { expect_agreement(edit rng, problem, differ_by) }
    constrain(edit rng, edit problem)
    for differ_by in Difference.all { expect_agreement(edit rng, problem, differ_by) }
  }
}

test "small problems get the ranking that trying every tree gives" (seed: Int) {
  try_small_problems(seed, has_ceiling: false)
}

test "so do small problems with a ceiling" (seed: Int) {
  try_small_problems(seed, has_ceiling: true)
}
