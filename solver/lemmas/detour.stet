// Reopening the loops through a detour gives another tree, which is dearer by just the detour.

part of solution

// The node at which the best tree enters a group.
spec fn Solution.way_into(self, group: Int) -> Int {
  @contraction.arrival(@contraction.picks, group)
}

proof fn way_in_is_an_ancestor(solution: Solution, group: Int, node: Int) {
  spec c = solution.contraction

  require 0 <= node < c.top, c.holds(group, node)

  claim solution.shape.holds(solution.way_into(group), node)

  marks =
    range_list(0, c.top + 1).map(other => solution.shape.holds(solution.way_into(group), other))
  only_loops_hold(c, group, node)
  complete_can_reopen(c, solution.choices)
  marks_fill_group(c, solution.choices, c.picks, solution.slots, marks, group)
}

// The way from a node up to an ancestor outside its group passes where the group is entered.
proof fn way_out_is_the_way_in(solution: Solution, group: Int, node: Int, ancestor: Int) {
  spec c = solution.contraction

  require 0 <= node < c.top, c.holds(group, node), not c.holds(group, ancestor)
  require solution.shape.holds(ancestor, node)
  decreases solution.shape.depths[node]

  claim solution.shape.holds(ancestor, solution.way_into(group))

  if node != solution.way_into(group) {
    payer = c.payer(c.picks, node)
    complete_can_reopen(c, solution.choices)
    payer_holds(c, c.picks, node)
    if payer >= group {
      payer_is_shared(c, c.picks, payer, group)
    } else {
      holders_line_up(c, node, payer, group)
      pick_is_inside(c, solution.choices, payer)
      holds_in_turn(c, c.origin(solution.choices, payer), c.owners[payer], group)
      way_out_is_the_way_in(solution, group, c.origin(solution.choices, payer), ancestor)
    }
  }
}

// The member's own pick is in the best tree, and the detour's arc doesn't begin below it.
proof fn member_is_free(solution: Solution, from: Size, to: Size, fork: Size, owner: Size) {
  spec c = solution.contraction
  spec member = c.member_of(owner, to)

  require from <= c.top, to < c.top, fork <= c.top, fork != to
  require solution.shape.is_meet(fork, from, to), c.are_apart_in(owner, fork, to)

  claim c.payer(c.picks, member) == member
    and not solution.shape.holds(solution.way_into(member), from)

  shape = solution.shape
  entry = solution.way_into(member)
  member_holds(c, owner, to)
  payer_holds(c, c.picks, member)
  way_out_is_the_way_in(solution, member, to, fork)
  ancestors_are_higher(shape.parents, shape.depths, entry, fork)
  ancestors_are_higher(shape.parents, shape.depths, fork, entry)
  if owner != c.top { way_in_is_an_ancestor(solution, owner, fork) }
}

// Changing a group's pick makes no difference to who pays for it, or for any group outside it.
proof fn payer_is_kept(c: Contraction, picks: [Pick?], member: Int, group: Int) {
  require c.can_reopen(c.picks),
    0 <= group < c.owners.size,
    group == member or not c.holds(member, group)
  require every other in 0..c.owners.size {
    other == member or picks.get(other) == c.picks.get(other)
  }

  decreases c.owners.size - group
  claim c.payer(picks, group) == c.payer(c.picks, group)

  if c.owners[group] != c.top {
    payer_is_kept(c, picks, member, c.owners[group])
    payer_holds(c, c.picks, c.owners[group])
  }
}

// A node keeps its way to the top, unless that goes through a group that isn't marked yet.
proof fn marks_follow_best_tree(
  solution: Solution,
  slots: [Int],
  marks: [Bool],
  member: Int,
  node: Int,
) {
  spec c = solution.contraction

  require spread_down(solution.choices.sources(slots), marks), slots.size == c.top, marks[c.top]
  require every other, best in solution.slots { slots[other] == best or c.holds(member, other) }
  require 0 <= node <= c.top
  require c.is_marked(member, marks) or not solution.shape.holds(solution.way_into(member), node)
  decreases solution.shape.depths[node]

  claim marks[node]

  if node < c.top {
    if c.holds(member, node) { way_in_is_an_ancestor(solution, member, node) }
    marks_follow_best_tree(solution, slots, marks, member, solution.shape.parents[node])
  }
}

// The member of `owner` that holds the arc's end gives up its pick. If a `require` here called
// `meet` or `between`, a program that trusts the package couldn't claim that it never panics
// (slow/publish.sh).
proof fn detour_gives_a_tree(
  solution: Solution,
  detour: Detour,
  arc: Arc,
  owner: Size,
  slots: [Int],
) {
  spec c = solution.contraction
  spec choices = solution.choices
  spec member = c.member_of(owner, arc.to)
  spec picks = c.picks.with_item_at(member, Pick { slot: detour.slot, to: arc.to })

  require is_detour(solution, detour), choices.arcs[detour.slot] == arc
  require c.are_apart_in(owner, detour.fork, arc.to)
  require detour.extra_cost == arc.cost - c.paid(arc.to, member) - c.toll(member)
  require 0 <= member < c.owners.size, c.can_reopen(picks), c.reopens_as(picks, slots)

  claim choices.is_tree(slots) and slots[arc.to] == detour.slot
  claim choices.cost(slots) == solution.tolls.sum() + detour.extra_cost

  complete_can_reopen(c, choices)
  member_is_free(solution, arc.from, arc.to, detour.fork, owner)
  payer_is_kept(c, picks, member, member)
  entry_gets_the_pick(c, picks, slots, member)
  payer_is_shared(c, picks, member, arc.to)
  prove every node, slot in slots {
    choices.leads_to(slot, node)
      and choices.cost_at(slots, node)
        == c.bill(picks, node) + if node == arc.to { detour.extra_cost } else { 0 }
  } by {
    payer_holds(c, picks, node)
  }

  bills_add_up(c, picks)
  sum_is_of_tolls(solution.tolls, c)
  sum_differs_at(
    range_list(0, c.top),
    arc.to,
    node => choices.cost_at(slots, node),
    node => c.bill(picks, node),
  )

  prove every node, best in solution.slots { slots[node] == best or c.holds(member, node) } by {
    payer_is_kept(c, picks, member, node)
  }

  // The arc's start still comes to the top, so the member's nodes do, and so all the others do.
  marks = reaching(choices.sources(slots))
  reaching_spreads_down(choices.sources(slots))
  marks_follow_best_tree(solution, slots, marks, member, arc.from)
  marks_fill_group(c, choices, picks, slots, marks, member)

  // With the member's nodes marked, every other node's way to the top is as it was.
  prove every node in 0..c.top { reaches_top(choices.sources(slots), node, c.top) } by {
    // This goes down the best tree from the top.
    marks_follow_best_tree(solution, slots, marks, member, node)
  }
}
