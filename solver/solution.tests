import ../tests/helpers { loop_of_favorites }
import ./contraction { Pick }

test "the check refuses a dearer tree, even with tolls that add up to its cost" {
  choices = Choices.of(loop_of_favorites())
  var contraction = Contraction.of(choices)
  expect Solution.checked(choices, contraction) is not none

  contraction.picks[4] = Pick { slot: 0, to: 1 }
  expect Solution.checked(choices, contraction) is none
  contraction.tolls[4] += 3
  expect Solution.checked(choices, contraction) is none
}

test "the check refuses favorites that are left in a loop" {
  choices = Choices.of(loop_of_favorites())
  var contraction = Contraction.of(choices)
  contraction.picks[4] = none
  contraction.tolls[4] = 0
  expect Solution.checked(choices, contraction) is none
}
