// How groups lie inside each other, and how much an arc has paid by the time that it enters one.

part of contraction

pub proof fn holds_in_turn(c: Contraction, low: Int, middle: Int, high: Int) {
  require c.holds(middle, low), c.holds(high, middle)
  decreases middle - low
  claim c.holds(high, low) and c.paid(low, high) == c.paid(low, middle) + c.paid(middle, high)

  if low != middle { holds_in_turn(c, c.owners[low], middle, high) }
}

pub proof fn holders_line_up(c: Contraction, item: Int, low: Int, high: Int) {
  require c.holds(low, item), c.holds(high, item), low <= high
  decreases low - item
  claim c.holds(high, low)

  if item != low { holders_line_up(c, c.owners[item], low, high) }
}

// Only loops hold anything but themselves.
pub proof fn only_loops_hold(c: Contraction, group: Int, item: Int) {
  require c.is_nested(), c.holds(group, item)
  decreases group - item
  claim item == group or (c.top < group < c.owners.size and 0 <= item < group and item != c.top)

  if item != group { only_loops_hold(c, group, c.owners[item]) }
}

// The largest group that holds an item and lies inside `owner`, which may be the top.
pub spec fn Contraction.member_of(self, owner: Int, item: Int) -> Int {
  decreases @owners.size - item

  next = @owners.get(item) else return item
  if next == owner or next == @top or not item < next < @owners.size { return item }
  @member_of(owner, next)
}

// Whether two nodes are in different members of `owner`, which may be the top.
pub spec fn Contraction.are_apart_in(self, owner: Int, from: Int, to: Int) -> Bool {
  (owner == @top or (@holds(owner, from) and @holds(owner, to) and owner != to))
    and not @holds(@member_of(owner, to), from)
}

pub proof fn member_holds(c: Contraction, owner: Int, item: Int) {
  require c.is_nested(), 0 <= item < c.owners.size
  require owner == c.top or (c.holds(owner, item) and item != owner)
  decreases c.owners.size - item
  claim c.owners.get(c.member_of(owner, item)) == owner and c.holds(c.member_of(owner, item), item)
  claim owner == c.top
    or c.paid(item, owner)
      == c.paid(item, c.member_of(owner, item)) + c.tolls[c.member_of(owner, item)]

  if c.owners[item] != owner { member_holds(c, owner, c.owners[item]) }
}

proof fn siblings_are_apart(c: Contraction, a: Int, b: Int, item: Int) {
  require c.is_nested(), 0 <= a < c.owners.size, 0 <= b < c.owners.size
  require c.owners[a] == c.owners[b], c.holds(a, item), c.holds(b, item)
  claim a == b
}

proof fn owner_holds(c: Contraction, member: Int, item: Int) {
  require c.is_nested(), 0 <= member < c.owners.size, c.owners[member] != c.top
  require c.holds(member, item)
  claim c.holds(c.owners[member], item)
  claim c.paid(item, c.owners[member]) == c.paid(item, member) + c.tolls[member]
}

// A member's pick comes from another member of its loop.
pub proof fn pick_is_inside(c: Contraction, choices: Choices, member: Int) {
  require c.is_sound(choices), 0 <= member < c.owners.size, c.owners[member] != c.top
  claim c.has_best_pick(choices, member) and c.holds(c.owners[member], c.origin(choices, member))
  claim c.origin(choices, member) < c.top

  owner = c.owners[member]
  ring = c.rings[owner]
  if ring.find(member) is some(at) {
    owner_holds(c, ring[next_in(ring, at)], c.origin(choices, member))
  }
}

// How many of the first nodes a group holds.
spec fn Contraction.size_of(self, group: Int, node_count: Int) -> Int {
  range_list(0, node_count).count(node => @holds(group, node))
}

proof fn sizes_add_up(c: Contraction, a: Int, b: Int, count: Int) {
  require c.is_nested(), 0 <= a < c.owners.size, 0 <= b < c.owners.size, count >= 0
  require c.owners[a] == c.owners[b], c.owners[a] != c.top
  decreases count
  claim c.size_of(a, count) + (if a == b { 0 } else { c.size_of(b, count) })
    <= c.size_of(c.owners[a], count)

  if count > 0 {
    node = count - 1
    sizes_add_up(c, a, b, node)
    if c.holds(a, node) { owner_holds(c, a, node) }
    if c.holds(b, node) { owner_holds(c, b, node) }
    if c.holds(a, node) and c.holds(b, node) { siblings_are_apart(c, a, b, node) }
  }
}

// The picks inside a group are edges, whose costs are Ints. So its nodes have paid much the same.
proof fn payments_are_close(c: Contraction, choices: Choices, group: Int, a: Int, b: Int) {
  require c.is_sound(choices), 0 <= a < c.top, 0 <= b < c.top, c.holds(group, a), c.holds(group, b)
  decreases group
  claim c.paid(a, group) - c.paid(b, group) <= (c.size_of(group, c.top) - 1) * (1 << 64)
  claim c.size_of(group, c.top) <= c.top

  only_loops_hold(c, group, a)
  only_loops_hold(c, group, b)
  if group > c.top {
    first = c.member_of(group, a)
    second = c.member_of(group, b)
    member_holds(c, group, a)
    member_holds(c, group, b)
    sizes_add_up(c, first, second, c.top)
    if first == second {
      payments_are_close(c, choices, first, a, b)
    } else {
      pick_is_inside(c, choices, first)
      pick_is_inside(c, choices, second)
      payments_are_close(c, choices, first, a, c.entry(first))
      payments_are_close(c, choices, second, c.entry(second), b)
    }
  }
}

proof fn payments_are_bounded(c: Contraction, choices: Choices, group: Int, node: Int) {
  require c.is_sound(choices), 0 <= node < c.top, c.holds(group, node)
  decreases group
  claim 0 <= group < c.owners.size
  claim -(1 << 122) <= c.paid(node, group) <= 1 << 122
  claim -(1 << 122) <= c.paid(node, group) + c.tolls[group] <= 1 << 122

  if group != node {
    member_holds(c, group, node)
    payments_are_bounded(c, choices, c.member_of(group, node), node)
  }

  if c.picks[group] is not none {
    payments_are_close(c, choices, group, node, c.entry(group))
    payments_are_close(c, choices, group, c.entry(group), node)
  }
}

// The tolls of a group and of all the loops around it.
pub spec fn Contraction.level(self, group: Int) -> Int {
  decreases @owners.size - group

  owner = @owners.get(group) else return 0
  @toll(group) + if owner != @top and group < owner < @owners.size { @level(owner) } else { 0 }
}

pub proof fn levels_differ_by_paid(c: Contraction, item: Int, group: Int) {
  require c.is_nested(), c.holds(group, item)
  decreases group - item
  claim c.level(item) == c.paid(item, group) + c.level(group)

  if item != group { levels_differ_by_paid(c, c.owners[item], group) }
}

// Whether each loop has a member and a toll that isn't negative, and the tolls can be added up.
pub spec fn Contraction.has_fair_tolls(self) -> Bool {
  @is_nested()
    and @toll(@top) == 0
    and (every group in @top + 1..@owners.size {
      @toll(group) >= 0 and any owner in @owners { owner == group }
    })
    and every group in 0..@owners.size { -(1 << 123) <= @level(group) <= 1 << 123 }
}

pub proof fn tolls_are_fair(c: Contraction, choices: Choices) {
  require c.is_complete(choices)
  claim c.has_fair_tolls()

  // A loop's pick also enters one of its members, which paid no more than was left of it.
  prove every group in c.top + 1..c.owners.size {
    c.toll(group) >= 0 and any owner in c.owners { owner == group }
  } by {
    member = c.member_of(group, c.entry(group))
    member_holds(c, group, c.entry(group))
    if c.holds(member, c.origin(choices, group)) {
      owner_holds(c, member, c.origin(choices, group))
    }
  }

  prove every group in 0..c.owners.size { -(1 << 123) <= c.level(group) <= 1 << 123 } by {
    if group != c.top {
      node = c.entry(group)
      outermost_holds(c, choices, node)
      levels_differ_by_paid(c, node, c.outermost(node))
      payments_are_bounded(c, choices, group, node)
      payments_are_bounded(c, choices, c.outermost(node), node)
    }
  }
}
