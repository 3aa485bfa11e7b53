import ../arborescence { Edge, Problem }
import ./contraction { Pick }

// Node 0 is the root, and 1 and 2 favor each other.
fn sample() -> Choices {
  rows = [(0, 1, 10), (0, 2, 11), (1, 2, 5), (2, 1, 1)]
  edges = rows.map(((from, to, cost)) => Edge { from, to, cost })
  Choices.of(Problem { node_count: 3, edges, roots: :fixed(0) })
}

test "the check refuses a dearer tree, even with tolls that add up to its cost" {
  choices = sample()
  var contraction = Contraction.of(choices)
  expect Solution.checked(choices, contraction) is not none

  contraction.picks[4] = Pick { slot: 0, to: 1 }
  expect Solution.checked(choices, contraction) is none
  contraction.tolls[4] += 3
  expect Solution.checked(choices, contraction) is none
}

test "the check refuses favorites that are left in a loop" {
  choices = sample()
  var contraction = Contraction.of(choices)
  contraction.picks[4] = none
  contraction.tolls[4] = 0
  expect Solution.checked(choices, contraction) is none
}
