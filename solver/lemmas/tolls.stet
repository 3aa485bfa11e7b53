part of tolls

// The arcs of any tree owe at least all the tolls.
pub proof fn every_tree_pays(tolls: Tolls, sources: [Int], ranks: [Int]) {
  require sources.size == tolls.node_count(), is_ranked(sources, ranks)
  claim range_list(0, sources.size).sum(node => tolls.due(sources.get(node) else 0, node))
    >= tolls.sum()

  nodes = range_list(0, sources.size)
  groups = range_list(0, tolls.charges.size)
  sum_by_rows_or_columns(
    nodes,
    groups,
    (node, group) => tolls.due_at(group, sources.get(node) else 0, node),
    node => tolls.due(sources.get(node) else 0, node),
    group => takings(tolls, sources, group),
  )
  prove every group in groups { tolls.charge(group) <= takings(tolls, sources, group) } by {
    group_is_paid(tolls, sources, ranks, group)
  }

  // Each group takes at least its toll, so all of them together take at least the sum.
  sum_le(groups, group => tolls.charge(group), group => takings(tolls, sources, group))
}

// What a tree's arcs owe to one group.
spec fn takings(tolls: Tolls, sources: [Int], group: Int) -> Int {
  range_list(0, sources.size).sum(node => tolls.due_at(group, sources.get(node) else 0, node))
}

proof fn group_is_paid(tolls: Tolls, sources: [Int], ranks: [Int], group: Int) {
  require sources.size == tolls.node_count(),
    is_ranked(sources, ranks),
    0 <= group < tolls.charges.size
  claim takings(tolls, sources, group) >= tolls.charge(group)

  nodes = range_list(0, sources.size)
  if group < sources.size {
    prove every item in 0..=sources.size { tolls.groups.holds(group, item) == (item == group) } by {
      node_holds_only_itself(tolls, group, item)
    }

    sum_differs_at(
      nodes,
      group,
      node => tolls.due_at(group, sources.get(node) else 0, node),
      _ => 0,
    )
  } else if group > sources.size {
    loop_is_entered(tolls, sources, ranks, group, tolls.groups.leaf_under(group))
  }
}

// The way from a node in a loop to the top has to leave the loop somewhere.
proof fn loop_is_entered(tolls: Tolls, sources: [Int], ranks: [Int], group: Int, inside: Int) {
  require sources.size == tolls.node_count(), is_ranked(sources, ranks)
  require sources.size < group < tolls.charges.size
  require 0 <= inside < sources.size, tolls.groups.holds(group, inside)
  decreases ranks[inside]
  claim takings(tolls, sources, group) >= tolls.charge(group)

  if tolls.groups.holds(group, sources[inside]) {
    loop_is_entered(tolls, sources, ranks, group, sources[inside])
  } else {
    nodes = range_list(0, sources.size)
    sum_without(nodes, inside, node => tolls.due_at(group, sources.get(node) else 0, node))
  }
}

proof fn node_holds_only_itself(tolls: Tolls, node: Int, item: Int) {
  require 0 <= node < tolls.node_count(), 0 <= item < tolls.charges.size
  decreases tolls.groups.depths[item]
  claim tolls.groups.holds(node, item) == (item == node)

  if item != tolls.groups.top {
    node_holds_only_itself(tolls, node, tolls.groups.parents[item])
  }
}

spec fn charge_around(tolls: Tolls, item: Int, group: Int) -> Int {
  if tolls.groups.holds(group, item) { tolls.charge(group) } else { 0 }
}

proof fn level_is_sum(tolls: Tolls, item: Int) {
  require 0 <= item < tolls.charges.size
  decreases tolls.groups.depths[item]
  claim tolls.levels[item]
    == range_list(0, tolls.charges.size).sum(group => charge_around(tolls, item, group))

  groups = range_list(0, tolls.charges.size)
  if item != tolls.groups.top {
    owner = tolls.groups.parents[item]
    level_is_sum(tolls, owner)
    ancestors_are_higher(tolls.groups.parents, tolls.groups.depths, owner, item)
    sum_differs_at(
      groups,
      item,
      group => charge_around(tolls, item, group),
      group => charge_around(tolls, owner, group),
    )
  }
}

// The groups that hold `shared` hold both ends of the arc, so it owes them nothing.
proof fn due_is_bounded(tolls: Tolls, from: Int, to: Int, shared: Int) {
  require 0 <= from <= tolls.node_count(), 0 <= to < tolls.node_count(), from != to
  require 0 <= shared < tolls.charges.size
  require tolls.groups.holds(shared, from), tolls.groups.holds(shared, to)
  claim tolls.due(from, to) <= tolls.levels[to] - tolls.levels[shared]

  groups = range_list(0, tolls.charges.size)
  level_is_sum(tolls, to)
  level_is_sum(tolls, shared)
  prove every group in groups {
    tolls.due_at(group, from, to)
      <= charge_around(tolls, to, group) - charge_around(tolls, shared, group)
  } by {
    under_in_turn(tolls.groups.parents, tolls.groups.depths, from, shared, group)
    if group < tolls.node_count() { node_holds_only_itself(tolls, group, to) }
  }
}

proof fn leaf_is_a_node(groups: Hierarchy, c: Contraction, group: Int, leaf: Int) {
  require c.has_fair_tolls(), groups.top == c.top, groups.parents == c.owners
  require c.top < group < c.owners.size, 0 <= leaf < c.owners.size
  require groups.holds(group, leaf), is_leaf(groups.parents, groups.top, leaf)
  claim leaf < c.top
}

proof fn groups_are_the_same(tolls: Tolls, c: Contraction, group: Int, item: Int) {
  require tolls.are_of(c), c.is_nested(), 0 <= item < c.owners.size
  decreases tolls.groups.depths[item]
  claim tolls.groups.holds(group, item) == (group == c.top or c.holds(group, item))

  if item != c.top { groups_are_the_same(tolls, c, group, c.owners[item]) }
}

// The smallest group that holds both ends of an arc has them in different members.
pub proof fn ends_are_apart(tolls: Tolls, c: Contraction, from: Size, to: Size) {
  spec owner = tolls.group_of(from, to)

  require tolls.are_of(c), c.is_nested(), from <= c.top, to < c.top, from != to

  claim c.are_apart_in(owner, from, to)

  groups_are_the_same(tolls, c, owner, from)
  member_holds(c, owner, to)
}

pub proof fn between_is_paid(tolls: Tolls, c: Contraction, from: Size, to: Size) {
  spec member = c.member_of(tolls.group_of(from, to), to)

  require tolls.are_of(c), c.is_nested(), from <= c.top, to < c.top, from != to

  claim tolls.between(from, to) == c.paid(to, member) + c.toll(member)

  ends_are_apart(tolls, c, from, to)
  member_holds(c, tolls.group_of(from, to), to)
  levels_differ_by_paid(c, to, member)
}

// An arc enters the member that holds its end, whose pick had no more left of its cost.
pub proof fn arc_covers_its_tolls(tolls: Tolls, c: Contraction, choices: Choices, slot: Int) {
  require tolls.are_of(c), c.is_complete(choices), 0 <= slot < choices.arcs.size
  claim if choices.arcs[slot] is some(arc) { arc.cost >= tolls.between(arc.from, arc.to) }

  if choices.arcs[slot] is some(arc) {
    owner = tolls.group_of(arc.from, arc.to)
    ends_are_apart(tolls, c, arc.from, arc.to)
    between_is_paid(tolls, c, arc.from, arc.to)
    member_holds(c, owner, arc.to)
  }
}

pub proof fn sum_is_of_tolls(tolls: Tolls, c: Contraction) {
  require tolls.are_of(c)
  claim tolls.sum() == range_list(0, c.owners.size).sum(group => c.toll(group))
}
