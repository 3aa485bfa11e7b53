// Problems of 7 to 30 nodes, which is too many for the model to try every tree. The package checks
// its own answers and panics at a wrong one, so these mostly show that it doesn't panic where loops
// nest deeply.

import arborescence { NoTree, best_two, cheapest }
import random
import ./model
import ./samples { constrain, random_problem }

test "mid-sized problems are solved, or their obstacles are named exactly" (seed: Int) {
  var rng = random.new(seed)
  node_count = 7 + rng.below(24)
  edge_count = node_count * (1 + rng.below(12))
  var problem = random_problem(edit rng, node_count, edge_count)
  constrain(edit rng, edit problem)
  two = best_two(problem) catch NoTree(reason) {
    expect model.explains(problem, reason)
    return
  }

  // Any other tree lacks one of the best tree's edges, or else has an edge to one of its roots.
  var totals = List<i128>()
  for index, edge in problem.edges {
    var changed = copy problem
    if two.best.edges[edge.to] == index {
      changed.forbidden.push(index)
    } else if two.best.edges[edge.to] is none {
      changed.required.push(index)
    } else {
      continue
    }

    other = cheapest(changed) catch NoTree(_) { continue }
    totals.push(other.total)
  }

  expect two.runner_up?.total == totals.min()
}
