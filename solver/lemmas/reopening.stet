// Which group's pick enters each group, once the loops are reopened.

part of contraction

// Whether every group but the top has a pick, which leads to one of its nodes.
pub spec fn Contraction.can_reopen(self, picks: [Pick?]) -> Bool {
  @is_nested() and picks.size == @owners.size and every group, picked in picks {
    if picked is some(pick) {
      group != @top and pick.to < @top and @holds(group, pick.to)
    } else {
      group == @top
    }
  }
}

// The group whose pick enters this one. That's the group itself, unless the arc that enters its
// loop leads here.
pub spec fn Contraction.payer(self, picks: [Pick?], group: Int) -> Int {
  decreases @owners.size - group

  owner = @owners.get(group) else return group
  if owner == @top or not group < owner < @owners.size { return group }
  outer = @payer(picks, owner)
  if @holds(group, entry_in(picks, outer)) { outer } else { group }
}

// The node at which a group is entered.
pub spec fn Contraction.arrival(self, picks: [Pick?], group: Int) -> Int {
  entry_in(picks, @payer(picks, group))
}

pub spec fn Contraction.reopens_as(self, picks: [Pick?], slots: [Int]) -> Bool {
  slots.size == @top and every node, slot in slots { slot == slot_in(picks, @payer(picks, node)) }
}

spec fn entry_in(picks: [Pick?], group: Int) -> Int { (picks.get(group) else none)?.to else -1 }

spec fn slot_in(picks: [Pick?], group: Int) -> Int { (picks.get(group) else none)?.slot else -1 }

pub proof fn complete_can_reopen(c: Contraction, choices: Choices) {
  require c.is_complete(choices)
  claim c.can_reopen(c.picks)
  claim every group in 0..c.owners.size { group == c.top or c.has_best_pick(choices, group) }
}

pub proof fn payer_holds(c: Contraction, picks: [Pick?], group: Int) {
  spec payer = c.payer(picks, group)

  require c.can_reopen(picks), 0 <= group < c.owners.size, group != c.top
  decreases c.owners.size - group

  claim 0 <= payer < c.owners.size and payer != c.top and c.payer(picks, payer) == payer
  claim c.holds(payer, group) and c.holds(group, c.arrival(picks, group))
  claim 0 <= c.arrival(picks, group) < c.top
  claim group > c.top or c.arrival(picks, group) == group

  if c.owners[group] != c.top { payer_holds(c, picks, c.owners[group]) }
}

// The arc that enters a group also enters each group on the way down to its node.
pub proof fn payer_is_shared(c: Contraction, picks: [Pick?], outer: Int, inner: Int) {
  require c.is_nested(), c.holds(outer, inner), c.holds(inner, c.arrival(picks, outer))
  decreases outer - inner
  claim c.payer(picks, inner) == c.payer(picks, outer)

  if inner != outer {
    owner_holds(c, inner, c.arrival(picks, outer))
    payer_is_shared(c, picks, outer, c.owners[inner])
  }
}

// A group that pays for itself pays for just those on the way down to its pick's node.
proof fn payer_pays_for(c: Contraction, picks: [Pick?], payer: Int) {
  require c.can_reopen(picks), 0 <= payer < c.owners.size, payer != c.top
  claim every group in 0..c.owners.size {
    (c.payer(picks, group) == payer)
      == (c.payer(picks, payer) == payer
        and group <= payer
        and c.holds(group, entry_in(picks, payer)))
  } by {
    if group != c.top { payer_holds(c, picks, group) }
    if c.holds(group, entry_in(picks, payer)) and group <= payer {
      holders_line_up(c, entry_in(picks, payer), group, payer)
      if c.payer(picks, payer) == payer { payer_is_shared(c, picks, payer, group) }
    }
  }

  claim every group in 0..c.top {
    group == entry_in(picks, payer) or not c.holds(group, entry_in(picks, payer))
  }
}

// No group between a member and its owner holds any of the member's nodes.
proof fn owner_is_next(c: Contraction, node: Int, inner: Int, outer: Int) {
  require c.is_nested(), c.holds(inner, node), c.holds(outer, node), 0 <= inner < outer
  claim inner < c.owners.size and inner < c.owners[inner] <= outer
  claim c.holds(c.owners[inner], node)
  claim every group in inner + 1..c.owners[inner] { not c.holds(group, node) }
}
