// Each group's heap has all the arcs that enter it, at what's left of their costs.

part of contraction

// Whether a heap has only arcs to a group's nodes, and all of those that enter it but its pick.
spec fn Contraction.is_offered(self, choices: Choices, group: Int, offers: Offers) -> Bool {
  (every offer in offers.items() {
    @is_offer(choices, group, offer.slot, offer.from, offer.cost - offers.discount)
  })
    and (every slot in 0..choices.arcs.size {
      if @is_entered_by(choices, group, slot) and slot != @slot(group) { offers.has_slot(slot) }
    })
    and -(1 << 122) <= offers.discount <= 1 << 122
    and (offers.items().size == 0 or @is_payment(group, offers.discount))
}

spec fn Contraction.is_offer(
  self,
  choices: Choices,
  group: Int,
  slot: Int,
  from: Int,
  cost: Int,
) -> Bool {
  arc = (choices.arcs.get(slot) else none) else return false
  arc.from == from
    and @holds(group, arc.to)
    and cost == arc.cost - @paid(arc.to, group) - @toll(group)
}

// Whether one of the group's nodes has paid this much. That keeps a discount from overflowing.
spec fn Contraction.is_payment(self, group: Int, amount: Int) -> Bool {
  any node in 0..@top {
    @holds(group, node) and amount == @paid(node, group) + @toll(group)
  }
}

// Whether the offers are the arcs to a node, among the first `count` slots.
spec fn are_offers_to(choices: Choices, node: Int, offers: [Offer], count: Int) -> Bool {
  (every offer in offers {
    choices.arcs.get(offer.slot) is some(some(arc))
      and arc.to == node
      and arc.from == offer.from
      and arc.cost == offer.cost
  })
    and every slot in 0..count {
      if choices.leads_to(slot, node) {
        any offer in offers { offer.slot == slot }
      }
    }
}

proof fn offers_are_bounded(c: Contraction, choices: Choices, group: Int, offers: Offers) {
  require c.is_sound(choices), c.is_offered(choices, group, offers)
  claim offers.is_bounded() and every offer in offers.items() { offer.from <= c.top }

  prove every offer in offers.items() {
    -(1 << 123) <= offer.cost - offers.discount <= 1 << 123
  } by {
    if choices.arcs[offer.slot] is some(arc) { payments_are_bounded(c, choices, group, arc.to) }
  }
}

// Returns one of the nodes that a group holds.
spec fn Contraction.node_in(self, group: Int) -> Int {
  if group < @top { group } else { @entry((@rings.get(group) else []).first() else -1) }
}

proof fn group_has_a_node(c: Contraction, choices: Choices, group: Int) {
  require c.is_sound(choices), 0 <= group < c.owners.size, group != c.top
  claim 0 <= c.node_in(group) < c.top and c.holds(group, c.node_in(group))

  if group > c.top { owner_holds(c, c.rings[group][0], c.node_in(group)) }
}

// If no arc entered a group, its nodes would be unreachable.
proof fn group_has_a_way_in(c: Contraction, choices: Choices, group: Int, offers: Offers) {
  require c.is_sound(choices), choices.reach_every_node(), c.is_offered(choices, group, offers)
  require c.picks.get(group) == some(none), group != c.top
  claim offers.is_bounded() and every offer in offers.items() { offer.from <= c.top }
  claim any offer in offers.items() { not c.holds(group, offer.from) }

  offers_are_bounded(c, choices, group, offers)
  group_has_a_node(c, choices, group)
  nodes = range_list(0, c.top).filter(node => c.holds(group, node))
  prove every node in 0..c.top { nodes.has(node) == c.holds(group, node) }
  prove not c.holds(group, c.top)
  prove any slot in 0..choices.arcs.size { c.is_entered_by(choices, group, slot) }
}

// Whether a heap has lost only offers from inside a group.
spec fn Contraction.keeps_entries(self, group: Int, before: Offers, after: Offers) -> Bool {
  after.discount == before.discount
    and (every offer in after.items() { before.items().has(offer) })
    and every offer in before.items() { @holds(group, offer.from) or after.items().has(offer) }
}

// The same, but it has also lost `least`, which was the cheapest from outside.
spec fn Contraction.is_cheapest_entry(
  self,
  group: Int,
  before: Offers,
  after: Offers,
  least: Offer,
) -> Bool {
  after.discount == before.discount
    and before.has(least.slot, least.from, least.cost)
    and not @holds(group, least.from)
    and (every offer in after.items() { before.items().has(offer) })
    and every offer in before.items() {
      @holds(group, offer.from)
        or (least.cost <= offer.cost - before.discount
          and (offer.slot == least.slot or after.items().has(offer)))
    }
}

proof fn is_source_or_apart(c: Contraction, group: Int, source: Int, node: Int) {
  require c.is_nested(), c.owners.get(group) == c.top, c.owners.get(source) == c.top
  require c.holds(source, node)
  claim c.holds(group, node) == (source == group)
}

proof fn offer_is_best(
  c: Contraction,
  choices: Choices,
  group: Int,
  before: Offers,
  after: Offers,
  least: Offer,
) {
  require c.is_sound(choices), c.picks.get(group) == some(none)
  require c.is_offered(choices, group, before), c.is_cheapest_entry(group, before, after, least)
  claim c.is_entered_by(choices, group, least.slot) and choices.source(least.slot) == least.from
  claim least.cost == c.cost_left(choices, group, least.slot)
  claim every other in 0..choices.arcs.size {
    if c.is_entered_by(choices, group, other) { least.cost <= c.cost_left(choices, group, other) }
  }
}

// Once a group has picked, its other offers are cheaper by its toll.
proof fn rest_is_offered(
  before: Contraction,
  after: Contraction,
  choices: Choices,
  group: Int,
  offers: Offers,
  rest: Offers,
  discounted: Offers,
) {
  require before.is_sound(choices), after.is_sound(choices), before.grows_into(after)
  require before.picks.get(group) == some(none), before.is_offered(choices, group, offers)
  require any least: Offer {
    before.is_cheapest_entry(group, offers, rest, least) and least.slot == after.slot(group)
  }

  require discounted.items() == rest.items()
  require discounted.discount == rest.discount + after.toll(group)
  claim after.is_offered(choices, group, discounted)

  prove before.keeps(after, group) and before.is_payment(group, offers.discount)
  prove after.is_payment(group, discounted.discount)

  if range_list(0, after.top).first_where(
    node => after.holds(group, node)
      and discounted.discount == after.paid(node, group) + after.toll(group)
  ) is some(node) {
    payments_are_bounded(after, choices, group, node)
  }
}

proof fn offers_are_kept(
  before: Contraction,
  after: Contraction,
  choices: Choices,
  group: Int,
  offers: Offers,
) {
  require before.is_sound(choices), before.grows_into(after), before.keeps(after, group)
  require after.slot(group) == before.slot(group), after.toll(group) == before.toll(group)
  require before.is_offered(choices, group, offers)
  claim after.is_offered(choices, group, offers)
}

// Whether a heap has the offers of a ring's members, and no others.
spec fn is_merged(merged: Offers, offers: [Offers], ring: [Int]) -> Bool {
  (every member in ring {
    0 <= member < offers.size and merged.has_slots_of(offers[member])
  })
    and merged.is_bounded()
    and (every offer in merged.items() {
      any member in ring {
        offers[member].has(offer.slot, offer.from, offer.cost - merged.discount)
      }
    })
    and (merged.items().size == 0 or any member in ring {
      offers[member].items().size > 0 and offers[member].discount == merged.discount
    })
}

proof fn loop_is_offered(
  before: Contraction,
  after: Contraction,
  choices: Choices,
  ring: [Int],
  offers: [Offers],
  merged: Offers,
) {
  require before.is_sound(choices), after.is_sound(choices), before.grows_into(after)
  require before.closes_into(after, ring), is_merged(merged, offers, ring)
  require every member in ring {
    0 <= member < before.owners.size and before.is_offered(choices, member, offers[member])
  }

  claim after.is_offered(choices, before.owners.size, merged)

  owner = before.owners.size
  past_is_kept(before, after, choices)
  prove every member in ring { after.is_offered(choices, member, offers[member]) }

  prove every member in ring {
    every node in 0..after.top {
      if after.holds(member, node) {
        after.holds(owner, node)
          and after.paid(node, owner) == after.paid(node, member) + after.toll(member)
      }
    }
  } by {
    owner_holds(after, member, node)
  }

  prove every slot in 0..choices.arcs.size {
    if after.is_entered_by(choices, owner, slot) { merged.has_slot(slot) }
  } by {
    if choices.arcs[slot] is some(arc) {
      member = after.member_of(owner, arc.to)
      member_holds(after, owner, arc.to)
      prove ring.has(member) and after.is_entered_by(choices, member, slot)
    }
  }
}
