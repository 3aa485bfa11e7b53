// The best tree for some choices, and the runner-up.
//
// The runner-up is found as Camerini, Fratta and Maffioli showed. One group gives up its pick for
// another arc, and the loops are reopened again. That can change many edges inside the group.

import ./choices { Choices }
import ./contraction { Contraction }
import ./hierarchy { Hierarchy }
import ./tolls { Tolls }

pub data Solution {
  contraction: Contraction,
  slots: List<Int>,  // The arc of each node.
}

// Every node has to be reachable from the top.
pub fn Solution.of(choices: Choices) -> Solution {
  contraction = Contraction.of(choices)
  slots = contraction.reopen()
  Solution { contraction, slots }
}

// Returns the arcs of the cheapest other tree, if there is one.
pub fn Solution.runner_up(self, choices: Choices) -> List<Int>? {
  tolls = Tolls.of(@contraction) else panic("the tolls are unsound")
  detour = try @cheapest_detour(choices, tolls)
  arc = choices.arc(detour.slot)
  @contraction.reopen_through(detour.slot, arc.to, tolls.group_of(detour.fork, arc.to))
}

// A way to reach a node that leaves the best tree's way there at `fork`, and ends with another arc.
data Detour { slot: Size, fork: Size, extra_cost: i128 }

// The groups that hold the fork are still entered as they were. So a detour's arc only saves the
// tolls between the fork and its node.
fn Solution.cheapest_detour(self, choices: Choices, tolls: Tolls) -> Detour? {
  parents: List<Size> = @slots.map(slot => choices.arc(slot).from) + [choices.top]
  tree = Hierarchy.of(parents, choices.top) else panic("the best tree has no loop")
  var cheapest: Detour? = none
  for slot, usable in choices.arcs {
    arc = usable else continue
    fork = tree.meet(arc.from, arc.to)
    if slot == @slots[arc.to] or fork == arc.to { continue }
    extra_cost = arc.cost - tolls.between(fork, arc.to)
    if cheapest is some(detour) and detour.extra_cost <= extra_cost { continue }
    cheapest = Detour { slot, fork, extra_cost }
  }

  cheapest
}
