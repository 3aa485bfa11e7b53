// Evidence that no tree costs less than the one that Edmonds' algorithm found.
//
// Each group charges a toll to the arcs that enter it, which is what its own pick cost. Every tree
// has to enter every group. So if no arc costs less than its tolls, no tree costs less than all the
// tolls together. That argument doesn't trust the algorithm.

part lemmas/tolls

import ./choices { Choices, is_ranked }
import ./contraction { Contraction, levels_differ_by_paid, member_holds }
import ./hierarchy { Hierarchy, ancestors_are_higher, is_leaf, ranks_fall_to, under_in_turn }
import ./total { Total }

pub type Tolls {
  groups: Hierarchy,
  charges: List<i128>,  // Each group's own toll.
  levels: List<i128>,   // The tolls of a group and of all the loops around it.
}
  claim are_sound(@groups, @charges, @levels)
  claim every level in @levels { -(1 << 123) <= level <= 1 << 123 }

// Returns none if the contraction's tolls wouldn't show anything. The search's own are always fair.
pub fn Tolls.of(contraction: Contraction) -> Tolls? {
  proved require contraction.has_fair_tolls()
  claim result is some(tolls) and tolls.are_of(contraction)
  claim never panics
  claim terminates

  spec ranks = range_list(0, contraction.owners.size)
    .map(group => if group == contraction.top { 0 } else { contraction.owners.size - group })
  prove ranks_fall_to(contraction.top, contraction.owners, ranks)
  groups = try Hierarchy.of(contraction.owners, contraction.top)
  charges = contraction.tolls
  var levels = List.filled(groups.parents.size, i128(0))
  for group, charge in reverse charges {
    invariant levels.size == charges.size and every other, level in levels {
      level == if other < group { 0 } else { contraction.level(other) }
    }

    levels[group] = levels[groups.parents[group]] + charge
  }

  prove every group in groups.top + 1..charges.size { groups.leaf_under(group) < groups.top } by {
    leaf_is_a_node(groups, contraction, group, groups.leaf_under(group))
  }

  if are_sound(groups, charges, levels) { Tolls { groups, charges, levels } } else { none }
}

fn are_sound(groups: Hierarchy, charges: [i128], levels: [i128]) -> Bool {
  claim never panics

  top = groups.top
  if charges.size != groups.parents.size or levels.size != charges.size { return false }
  if charges[top] != 0 or levels[top] != 0 { return false }
  for group, owner in groups.parents {
    // Only loops and the top have members.
    if owner < top or levels[owner].checked_add(charges[group]) != levels[group] { return false }

    // A tree may enter a loop many times, so that mustn't pay. And it can't enter an empty one.
    if group > top and (charges[group] < 0 or groups.leaf_under(group) >= top) { return false }
  }

  true
}

pub fn Tolls.node_count(self) -> Size { @groups.top }

pub fn Tolls.total(self) -> Total {
  claim result.value() == @sum() and result.is_within(@charges.size)
  claim never panics

  var total = Total {}
  for at, charge in @charges {
    invariant total.is_within(at)

    total = total.plus(charge)
  }

  total
}

// Returns the smallest group that holds both nodes.
pub fn Tolls.group_of(self, a: Size, b: Size) -> Size {
  // Calling `node_count` here would keep importers from relying on the claims (test/importer.sh).
  proved require a <= @groups.top, b <= @groups.top
  claim result < @charges.size and @groups.holds(result, a) and @groups.holds(result, b)
  claim every other: Int {
    if @groups.holds(other, a) and @groups.holds(other, b) { @groups.holds(other, result) }
  }

  claim never panics
  claim terminates

  @groups.meet(a, b)
}

// Adds up the tolls of the groups that hold `to` and not `from`.
pub fn Tolls.between(self, from: Size, to: Size) -> i128 {
  require from <= @node_count(), to < @node_count(), from != to
  claim result >= @due(from, to) and -(1 << 124) <= result <= 1 << 124
  claim result == @levels[to] - @levels[@group_of(from, to)]
  claim never panics
  claim terminates

  shared = @group_of(from, to)
  proof due_is_bounded(self, from, to, shared)
  @levels[to] - @levels[shared]
}

pub spec fn Tolls.are_of(self, contraction: Contraction) -> Bool {
  @groups.top == contraction.top
    and @groups.parents == contraction.owners
    and @charges == contraction.tolls
    and every group, level in @levels { level == contraction.level(group) }
}

pub spec fn Tolls.sum(self) -> Int { range_list(0, @charges.size).sum(group => @charge(group)) }

// The tolls of an arc.
pub spec fn Tolls.due(self, from: Int, to: Int) -> Int {
  range_list(0, @charges.size).sum(group => @due_at(group, from, to))
}

spec fn Tolls.due_at(self, group: Int, from: Int, to: Int) -> Int {
  if @groups.holds(group, to) and not @groups.holds(group, from) { @charge(group) } else { 0 }
}

spec fn Tolls.charge(self, group: Int) -> Int { @charges.get(group) else 0 }
