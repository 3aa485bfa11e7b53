// Reopening a complete contraction gives a tree, which costs just the tolls.

part of contraction

pub spec fn Contraction.is_marked(self, group: Int, marks: [Bool]) -> Bool {
  every node in 0..@top { marks.get(node) == true or not @holds(group, node) }
}

// Whether the groups inside this one still have the picks that the search gave them.
spec fn Contraction.is_unchanged_in(self, picks: [Pick?], group: Int) -> Bool {
  every inner in 0..group {
    picks.get(inner) == @picks.get(inner) or not @holds(group, inner)
  }
}

// The node that a group's own pick leads to ends up with that arc.
pub proof fn entry_gets_the_pick(c: Contraction, picks: [Pick?], slots: [Int], group: Int) {
  require c.can_reopen(picks),
    c.reopens_as(picks, slots),
    0 <= group < c.owners.size,
    group != c.top
  claim 0 <= c.arrival(picks, group) < c.top
  claim slots[c.arrival(picks, group)] == slot_in(picks, c.payer(picks, group))

  payer_is_shared(c, picks, group, c.arrival(picks, group))
}

// All of a group's nodes hang from the one at which it's entered.
pub proof fn marks_fill_group(
  c: Contraction,
  choices: Choices,
  picks: [Pick?],
  slots: [Int],
  marks: [Bool],
  group: Int,
) {
  require c.is_sound(choices), c.can_reopen(picks), c.reopens_as(picks, slots)
  require 0 <= group < c.owners.size, group != c.top, c.is_unchanged_in(picks, group)
  require spread_down(choices.sources(slots), marks), marks.get(c.arrival(picks, group)) == true
  decreases (group, c.rings[group].size)
  claim c.is_marked(group, marks)

  prove every node in 0..c.top { marks[node] or not c.holds(group, node) } by {
    if group > c.top {
      ring = c.rings[group]
      member_holds(c, group, node)
      member_holds(c, group, c.arrival(picks, group))
      if ring.find(c.member_of(group, node)) is some(start)
          and ring.find(c.member_of(group, c.arrival(picks, group))) is some(end) {
        marks_fill_ring(c, choices, picks, slots, marks, group, start, end)
      }
    }
  }
}

// Each member hangs from the next, as far as the one at `end`, where the loop is entered.
proof fn marks_fill_ring(
  c: Contraction,
  choices: Choices,
  picks: [Pick?],
  slots: [Int],
  marks: [Bool],
  group: Int,
  start: Int,
  end: Int,
) {
  spec ring = c.rings[group]

  require c.is_sound(choices), c.can_reopen(picks), c.reopens_as(picks, slots)
  require c.top < group < c.owners.size, c.is_unchanged_in(picks, group)
  require spread_down(choices.sources(slots), marks), marks.get(c.arrival(picks, group)) == true
  require 0 <= start < ring.size, 0 <= end < ring.size, c.holds(ring[end], c.arrival(picks, group))
  decreases (group, steps_round(ring, start, end))

  claim c.is_marked(ring[start], marks)

  member = ring[start]
  prove c.holds(group, member)
  prove every inner in 0..member { c.holds(group, inner) or not c.holds(member, inner) } by {
    owner_holds(c, member, inner)
  }

  if not c.holds(member, c.arrival(picks, group)) {
    marks_fill_ring(c, choices, picks, slots, marks, group, next_in(ring, start), end)
    pick_is_inside(c, choices, member)
    entry_gets_the_pick(c, picks, slots, member)
  }

  marks_fill_group(c, choices, picks, slots, marks, member)
}

proof fn marks_fill_attached(
  c: Contraction,
  choices: Choices,
  slots: [Int],
  marks: [Bool],
  at: Int,
) {
  require c.is_complete(choices), c.reopens_as(c.picks, slots), 0 <= at < c.attached.size
  require spread_down(choices.sources(slots), marks), marks[c.top]
  decreases at
  claim c.is_marked(c.attached[at], marks)

  group = c.attached[at]
  origin = c.origin(choices, group)
  prove c.hangs_from_earlier(choices, at)
  if range_list(0, at).first_where(other => c.holds(c.attached[other], origin)) is some(earlier) {
    marks_fill_attached(c, choices, slots, marks, earlier)
  }

  entry_gets_the_pick(c, c.picks, slots, group)
  marks_fill_group(c, choices, c.picks, slots, marks, group)
}

// What a node's arc has paid to the groups that it enters.
pub spec fn Contraction.bill(self, picks: [Pick?], node: Int) -> Int {
  @paid(node, @payer(picks, node)) + @toll(@payer(picks, node))
}

spec fn Contraction.toll_between(self, low: Int, high: Int, group: Int) -> Int {
  if @holds(group, low) and @holds(high, group) { @toll(group) } else { 0 }
}

proof fn paid_is_sum(c: Contraction, low: Int, high: Int) {
  require c.is_nested(), c.holds(high, low), 0 <= low < c.owners.size
  decreases high - low
  claim range_list(0, c.owners.size).sum(group => c.toll_between(low, high, group))
    == c.paid(low, high) + c.toll(high)

  groups = range_list(0, c.owners.size)
  if low == high {
    sum_differs_at(groups, low, group => c.toll_between(low, high, group), _ => 0)
  } else {
    paid_is_sum(c, c.owners[low], high)
    sum_differs_at(
      groups,
      low,
      group => c.toll_between(low, high, group),
      group => c.toll_between(c.owners[low], high, group),
    )
  }
}

spec fn Contraction.toll_at(self, picks: [Pick?], node: Int, group: Int) -> Int {
  if group != @top and @arrival(picks, group) == node { @toll(group) } else { 0 }
}

proof fn bill_is_sum(c: Contraction, picks: [Pick?], node: Int) {
  require c.can_reopen(picks), 0 <= node < c.top
  claim range_list(0, c.owners.size).sum(group => c.toll_at(picks, node, group))
    == c.bill(picks, node)

  groups = range_list(0, c.owners.size)
  payer = c.payer(picks, node)
  payer_holds(c, picks, node)
  paid_is_sum(c, node, payer)
  prove every group in groups {
    c.toll_at(picks, node, group) == c.toll_between(node, payer, group)
  } by {
    if group != c.top { payer_holds(c, picks, group) }
    if c.holds(group, node) and c.holds(payer, group) { payer_is_shared(c, picks, payer, group) }
  }
}

// Each group is entered at just one node, so each toll is paid once.
pub proof fn bills_add_up(c: Contraction, picks: [Pick?]) {
  require c.can_reopen(picks), c.tolls[c.top] == 0
  claim range_list(0, c.top).sum(node => c.bill(picks, node))
    == range_list(0, c.owners.size).sum(group => c.toll(group))

  nodes = range_list(0, c.top)
  groups = range_list(0, c.owners.size)
  prove every node in nodes {
    c.bill(picks, node) == groups.sum(group => c.toll_at(picks, node, group))
  } by {
    bill_is_sum(c, picks, node)
  }

  prove every group in groups {
    c.toll(group) == nodes.sum(node => c.toll_at(picks, node, group))
  } by {
    if group != c.top {
      sum_differs_at(nodes, c.arrival(picks, group), node => c.toll_at(picks, node, group), _ => 0)
    }
  }

  sum_by_rows_or_columns(
    nodes,
    groups,
    (node, group) => c.toll_at(picks, node, group),
    node => c.bill(picks, node),
    group => c.toll(group),
  )
}

pub proof fn reopening_gives_a_tree(c: Contraction, choices: Choices, slots: [Int]) {
  require c.is_complete(choices), c.reopens_as(c.picks, slots)
  claim choices.is_tree(slots)
  claim choices.cost(slots) == range_list(0, c.owners.size).sum(group => c.toll(group))

  prove every node, slot in slots {
    choices.leads_to(slot, node) and choices.cost_at(slots, node) == c.bill(c.picks, node)
  }

  sources = choices.sources(slots)
  reaching_spreads_down(sources)
  prove every node in 0..c.top { reaches_top(sources, node, c.top) } by {
    outermost_holds(c, choices, node)
    if c.attached.find(c.outermost(node)) is some(at) {
      marks_fill_attached(c, choices, slots, reaching(sources), at)
    }
  }

  bills_add_up(c, c.picks)
}
