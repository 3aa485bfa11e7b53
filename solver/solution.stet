// The best tree for some choices, and the runner-up.
//
// The runner-up is found as Camerini, Fratta and Maffioli showed. One group gives up its pick for
// another arc, and the loops are reopened again. That can change many edges inside the group.

part lemmas/solution, lemmas/detour

import ./choices {
  Arc, Choices, is_ranked, is_shape, ranks_fall, ranks_of, reaches_top, reaching,
  reaching_spreads_down, spread_down,
}
import ./contraction {
  Contraction, Pick, bills_add_up, complete_can_reopen, entry_gets_the_pick, holders_line_up,
  holds_in_turn, marks_fill_group, member_holds, only_loops_hold, payer_holds, payer_is_shared,
  pick_is_inside, reopening_gives_a_tree, tolls_are_fair,
}
import ./hierarchy { Hierarchy, ancestors_are_higher }
import ./tolls {
  Tolls, arc_covers_its_tolls, between_is_paid, ends_are_apart, every_tree_pays, sum_is_of_tolls,
}

// A tree, with the evidence that none is cheaper.
pub type Solution {
  pub readonly choices: Choices,
  pub readonly contraction: Contraction,
  pub readonly slots: List<Int>,  // The arc of each node.
  shape: Hierarchy,
  tolls: Tolls,
}
  claim @contraction.is_complete(@choices) and @contraction.reopens_as(@contraction.picks, @slots)
  claim @tolls.are_of(@contraction)
  claim @choices.is_tree(@slots) and is_shape(@shape, @choices.sources(@slots))
  claim covers(@choices, @tolls) and @choices.cost(@slots) == @tolls.sum()

// Runs Edmonds' algorithm and checks its answer. Every node has to be reachable from the top.
pub fn Solution.of(take choices: Choices) -> Solution {
  proved require choices.is_well_formed(), choices.reach_every_node()
  claim identical(result.choices, old choices)
  claim never panics
  claim terminates

  contraction = Contraction.of(choices)
  Solution.checked(choices, contraction) else panic("the contraction didn't find a cheapest tree")
}

// The proof that no tree is cheaper rests on this check. The search's answer always passes it.
fn Solution.checked(take choices: Choices, take contraction: Contraction) -> Solution? {
  proved require contraction.is_complete(choices)
  claim result is some(solution) and identical(solution.choices, old choices)
  claim never panics
  claim terminates

  slots = contraction.reopen()
  proof reopening_gives_a_tree(contraction, choices, slots)
  shape = try choices.shape_of(slots)
  proof tolls_are_fair(contraction, choices)
  tolls = try Tolls.of(contraction)
  if tolls.node_count() != choices.top or choices.total(slots) != tolls.total() { return none }
  for slot, usable in choices.arcs {
    proof arc_covers_its_tolls(tolls, contraction, choices, slot)
    if usable is some(arc) and arc.cost < tolls.between(arc.from, arc.to) { return none }
  }

  Solution { choices, contraction, slots, shape, tolls }
}

// Returns the arcs of the cheapest other tree, if there is one.
pub fn Solution.runner_up(self) -> List<Int>? {
  claim if result is some(slots) { @choices.is_tree(slots) and slots != @slots }
  claim every rival: [Int] {
    if @choices.is_tree(rival) and rival != @slots {
      result is some(slots) and @choices.cost(slots) <= @choices.cost(rival)
    }
  }

  claim never panics
  claim terminates

  least = @cheapest_detour()
  prove every rival: [Int] {
    if @choices.is_tree(rival) and rival != @slots {
      least is some(found) and @choices.cost(rival) >= @choices.cost(@slots) + found.extra_cost
    }
  } by {
    other_trees_take_detours(self, least, rival)
  }

  detour = try least
  arc = @choices.arc(detour.slot)
  owner = @tolls.group_of(detour.fork, arc.to)
  proof complete_can_reopen(@contraction, @choices)
  proof ends_are_apart(@tolls, @contraction, detour.fork, arc.to)
  slots = @contraction.reopen_through(detour.slot, arc.to, owner)
  proof member_holds(@contraction, owner, arc.to)
  proof between_is_paid(@tolls, @contraction, detour.fork, arc.to)
  proof detour_gives_a_tree(self, detour, arc, owner, slots)
  is_other_tree = slots != @slots and @choices.shape_of(slots) is not none
  if not is_other_tree or @choices.total(slots) != @tolls.total().plus(detour.extra_cost) {
    panic("the cheapest detour didn't give the runner-up")
  }

  slots
}

// A way to reach a node that leaves the best tree's way there at `fork`, and ends with another arc.
data Detour { slot: Size, fork: Size, extra_cost: i128 }

// The groups that hold the fork are still entered as they were. So a detour's arc only saves the
// tolls between the fork and its node.
fn Solution.cheapest_detour(self) -> Detour? {
  claim is_least(self, result, @choices.arcs.size)
  claim if result is some(detour) {
    is_detour(self, detour)
      and @choices.arcs[detour.slot] is some(arc)
      and detour.extra_cost == arc.cost - @tolls.between(detour.fork, arc.to)
  }

  claim never panics
  claim terminates

  var cheapest: Detour? = none
  for slot, usable in @choices.arcs {
    arc = usable else continue
    fork = @shape.meet(arc.from, arc.to)
    if slot == @slots[arc.to] or fork == arc.to { continue }
    extra_cost = arc.cost - @tolls.between(fork, arc.to)
    if cheapest is some(detour) and detour.extra_cost <= extra_cost { continue }
    cheapest = Detour { slot, fork, extra_cost }
  }

  cheapest
}
