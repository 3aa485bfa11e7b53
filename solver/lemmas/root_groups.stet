// With a free root, the groups that hang from the top are those that no path leads into.

part of contraction

spec fn Contraction.outermost(self, node: Int) -> Int { @member_of(@top, node) }

spec fn Contraction.is_in_root_group(self, choices: Choices, node: Int) -> Bool {
  @origin(choices, @outermost(node)) == @top
}

// Whether the lists are the groups that hang from the top, as far as the first `count` nodes go.
spec fn Contraction.has_root_groups(
  self,
  choices: Choices,
  groups: [List<Int>],
  count: Int,
) -> Bool {
  (every group in groups { @is_root_group(choices, group, count) })
    and (every at in 1..groups.size { groups[at - 1][0] < groups[at][0] })
    and every node in 0..count {
      if @is_in_root_group(choices, node) {
        any group in groups { @outermost(group[0]) == @outermost(node) }
      }
    }
}

spec fn Contraction.is_root_group(self, choices: Choices, nodes: [Int], count: Int) -> Bool {
  claim if result { nodes.size > 0 }

  nodes.size > 0
    and is_rising(nodes)
    and @is_in_root_group(choices, nodes[0])
    and (every node in nodes {
      0 <= node < count and @outermost(node) == @outermost(nodes[0])
    })
    and every node in 0..count { nodes.has(node) or @outermost(node) != @outermost(nodes[0]) }
}

proof fn outermost_holds(c: Contraction, choices: Choices, node: Int) {
  spec group = c.outermost(node)

  require c.is_complete(choices), 0 <= node < c.top

  claim c.owners.get(group) == c.top and c.holds(group, node) and c.has_best_pick(choices, group)
  claim c.attached.has(group)
  claim every other in 0..c.top { c.holds(group, other) == (c.outermost(other) == group) } by {
    member_holds(c, c.top, other)
    is_source_or_apart(c, group, c.outermost(other), other)
  }

  member_holds(c, c.top, node)
}

// The penalty is more than two nodes' payments can differ by, so any edge would have been cheaper.
proof fn no_edge_enters(c: Contraction, choices: Choices, group: Int, slot: Int) {
  require c.is_sound(choices), choices.has_penalty(), c.has_best_pick(choices, group)
  require c.origin(choices, group) == c.top, c.is_entered_by(choices, group, slot)
  claim choices.source(slot) == c.top

  if choices.arcs[slot] is some(arc) {
    payments_are_close(c, choices, group, c.entry(group), arc.to)
  }
}

spec fn Contraction.lies_in(self, group: Int, nodes: [Int]) -> Bool {
  every node in 0..@top { nodes.has(node) or not @holds(group, node) }
}

// All of a group's nodes have paths to each other, so a closed set has all of them or none.
proof fn group_is_whole(c: Contraction, choices: Choices, nodes: [Int], group: Int, node: Int) {
  require c.is_sound(choices), choices.is_closed(nodes), nodes.has(node), c.holds(group, node)
  decreases (group, c.rings.get(group)?.size else 0)
  claim c.lies_in(group, nodes)

  only_loops_hold(c, group, node)
  if group > c.top {
    ring = c.rings[group]
    member_holds(c, group, node)
    group_is_whole(c, choices, nodes, c.member_of(group, node), node)
    prove every other in 0..c.top { nodes.has(other) or not c.holds(group, other) } by {
      member_holds(c, group, other)
      if ring.find(c.member_of(group, node)) is some(start)
          and ring.find(c.member_of(group, other)) is some(end) {
        ring_is_whole(c, choices, nodes, group, start, end)
      }
    }
  }
}

spec fn steps_round(ring: [Int], start: Int, end: Int) -> Int {
  if start <= end { end - start } else { end - start + ring.size }
}

proof fn ring_is_whole(
  c: Contraction,
  choices: Choices,
  nodes: [Int],
  group: Int,
  start: Int,
  end: Int,
) {
  spec ring = c.rings[group]

  require c.is_sound(choices), choices.is_closed(nodes), c.top < group < c.owners.size
  require 0 <= start < ring.size, 0 <= end < ring.size, c.lies_in(ring[start], nodes)
  decreases (group, steps_round(ring, start, end))

  claim c.lies_in(ring[end], nodes)

  if start != end {
    group_is_whole(c, choices, nodes, ring[next_in(ring, start)], c.origin(choices, ring[start]))
    ring_is_whole(c, choices, nodes, group, next_in(ring, start), end)
  }
}

// Following picks backward from a closed set stays inside it, and comes to a root group.
proof fn closed_set_has_a_root(c: Contraction, choices: Choices, nodes: [Int], at: Int, node: Int) {
  require c.is_complete(choices), choices.is_closed(nodes), nodes.has(node)
  require 0 <= at < c.attached.size, c.holds(c.attached[at], node)
  decreases at
  claim any root in nodes { c.is_in_root_group(choices, root) }

  group = c.attached[at]
  origin = c.origin(choices, group)
  prove c.hangs_from_earlier(choices, at) and c.has_best_pick(choices, group)
  outermost_holds(c, choices, node)
  group_is_whole(c, choices, nodes, group, node)
  if origin != c.top
      and range_list(0, at).first_where(other => c.holds(c.attached[other], origin))
        is some(earlier) {
    closed_set_has_a_root(c, choices, nodes, earlier, origin)
  }
}

proof fn root_group_is_whole(
  c: Contraction,
  choices: Choices,
  group: [Int],
  nodes: [Int],
  node: Int,
) {
  require c.is_complete(choices), c.is_root_group(choices, group, c.top), choices.is_closed(nodes)
  require nodes.has(node), c.outermost(node) == c.outermost(group[0])
  claim is_subset(group, nodes)

  outermost_holds(c, choices, node)
  group_is_whole(c, choices, nodes, c.outermost(node), node)
}

proof fn root_group_is_smallest(problem: Problem, c: Contraction, choices: Choices, group: [Int]) {
  require problem.is_valid(), problem.roots is :free, choices.restate(problem)
  require c.is_complete(choices), c.is_root_group(choices, group, c.top)
  claim problem.is_smallest_sealed(group)

  holder = c.outermost(group[0])
  outermost_holds(c, choices, group[0])
  prove every slot in 0..choices.arcs.size {
    if c.is_entered_by(choices, holder, slot) { choices.source(slot) == c.top }
  } by {
    no_edge_enters(c, choices, holder, slot)
  }

  closed_is_sealed(problem, choices, group)
  prove every others: [Int] {
    if problem.is_sealed(others) and any node in others { group.has(node) } {
      is_subset(group, others)
    }
  } by {
    if others.first_where(node => group.has(node)) is some(node) {
      root_group_is_whole(c, choices, group, others, node)
    }
  }
}

// A node only becomes a root by the pick of an outermost group, so two roots are in two groups.
proof fn root_is_an_entry(c: Contraction, choices: Choices, slots: [Int], node: Int) {
  require c.is_complete(choices), c.reopens_as(c.picks, slots), 0 <= node < c.top
  require choices.source(slots[node]) == c.top
  claim c.is_in_root_group(choices, node) and c.entry(c.outermost(node)) == node

  payer = c.payer(c.picks, node)
  outermost_holds(c, choices, node)
  if c.owners[payer] != c.top { pick_is_inside(c, choices, payer) }
  siblings_are_apart(c, payer, c.outermost(node), node)
}

pub proof fn root_groups_are_right(
  problem: Problem,
  c: Contraction,
  choices: Choices,
  slots: [Int],
  groups: [List<Int>],
) {
  require problem.is_valid(), problem.roots is :free, choices.restate(problem)
  require c.is_complete(choices), c.has_root_groups(choices, groups, c.top)
  require c.reopens_as(c.picks, slots), slots.count(slot => choices.source(slot) == c.top) > 1
  claim problem.need_own_roots(groups)

  if slots.find_where(slot => choices.source(slot) == c.top) is some(first) {
    count_with(slots, first, -1, slot => choices.source(slot) == c.top)
    if slots.with_item_at(first, -1).find_where(slot => choices.source(slot) == c.top)
        is some(second) {
      root_is_an_entry(c, choices, slots, first)
      root_is_an_entry(c, choices, slots, second)
    }
  }

  prove groups.size > 1
  prove every group in groups { problem.is_smallest_sealed(group) } by {
    root_group_is_smallest(problem, c, choices, group)
  }

  prove every nodes: [Int] {
    if nodes.size > 0 and problem.is_sealed(nodes) {
      any group in groups { is_subset(group, nodes) }
    }
  } by {
    closed_is_sealed(problem, choices, nodes)
    outermost_holds(c, choices, nodes[0])
    if c.attached.find(c.outermost(nodes[0])) is some(at) {
      closed_set_has_a_root(c, choices, nodes, at, nodes[0])
    }

    if nodes.first_where(node => c.is_in_root_group(choices, node)) is some(root)
        and groups.first_where(
          group => group.size > 0 and c.outermost(group[0]) == c.outermost(root)
        ) is some(group) {
      root_group_is_whole(c, choices, group, nodes, root)
    }
  }
}
