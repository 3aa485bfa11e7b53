part of hierarchy

pub proof fn under_in_turn(parents: [Size], depths: [Size], low: Int, middle: Int, high: Int) {
  claim if is_under(parents, depths, low, middle) and is_under(parents, depths, middle, high) {
    is_under(parents, depths, low, high)
  }
}

pub proof fn ancestors_are_higher(parents: [Size], depths: [Size], item: Int, ancestor: Int) {
  claim if is_under(parents, depths, item, ancestor) and item != ancestor {
    (depths.get(ancestor) else 0) < (depths.get(item) else 0)
  }
}

// Of two ancestors of an item, the deeper one is under the other.
proof fn ancestors_line_up(parents: [Size], depths: [Size], item: Int, low: Int, high: Int) {
  decreases depths.get(item) else 0
  claim if is_under(parents, depths, item, low)
      and is_under(parents, depths, item, high)
      and (depths.get(high) else 0) <= (depths.get(low) else 0) {
    is_under(parents, depths, low, high)
  }

  ancestors_are_higher(parents, depths, item, low)
  if parents.get(item) is some(parent) and (depths.get(parent) else 0) < (depths.get(item) else 0) {
    ancestors_line_up(parents, depths, parent, low, high)
  }
}

proof fn exit_is_higher(hierarchy: Hierarchy, item: Int) {
  require 0 <= item < hierarchy.parents.size
  decreases hierarchy.depths[item]
  claim item == hierarchy.top or hierarchy.depths[hierarchy.exits[item]] < hierarchy.depths[item]

  if item != hierarchy.top { exit_is_higher(hierarchy, hierarchy.parents[item]) }
}

proof fn on_path_or_past_exit(hierarchy: Hierarchy, item: Int, ancestor: Int) {
  require 0 <= item < hierarchy.parents.size, hierarchy.holds(ancestor, item)
  decreases hierarchy.depths[item]
  claim 0 <= ancestor < hierarchy.parents.size
  claim hierarchy.holds(ancestor, hierarchy.exits[item])
    or (hierarchy.tips[ancestor] == hierarchy.tips[item]
      and hierarchy.depths[ancestor] > hierarchy.depths[hierarchy.exits[item]])

  exit_is_higher(hierarchy, item)
  if item != ancestor {
    on_path_or_past_exit(hierarchy, hierarchy.parents[item], ancestor)
  }
}

// Whether the order has items other than the top, once each, and none comes after its parent.
spec fn is_children_first(parents: [Size], top: Int, order: [Int]) -> Bool {
  order.size < parents.size
    and (every item in order { 0 <= item < parents.size and item != top })
    and order.all_distinct(item => item)
    and every at, item in order {
      every earlier in 0..=at { order[earlier] != parents[item] }
    }
}

spec fn has_all_but_top(parents: [Size], top: Int, order: [Int]) -> Bool {
  every item in 0..parents.size { item == top or order.has(item) }
}

spec fn is_child_left(parents: [Size], top: Int, order: [Int], child: Int, parent: Int) -> Bool {
  child != top and parents.get(child) == parent and not order.has(child)
}

spec fn children_left_of(parents: [Size], top: Int, order: [Int], parent: Int) -> Int {
  claim result >= 0

  range_list(0, parents.size).count(child => is_child_left(parents, top, order, child, parent))
}

// Whether each item's count is of its children that aren't in the order yet, or -1 once it's there.
spec fn counts_children(parents: [Size], top: Int, order: [Int], counts: [Int]) -> Bool {
  counts.size == parents.size and every item, count in counts {
    left = children_left_of(parents, top, order, item)
    if order.has(item) { count == -1 and left == 0 } else { count == left }
  }
}

proof fn one_child_goes(parents: [Size], top: Int, order: [Int], item: Size, parent: Int) {
  require item < parents.size, item != top, not order.has(item)
  claim children_left_of(parents, top, order + [item], parent)
    == children_left_of(parents, top, order, parent) - Int(parent == parents[item])

  count_differs_at(
    range_list(0, parents.size),
    item,
    child => is_child_left(parents, top, order + [item], child, parent),
    child => is_child_left(parents, top, order, child, parent),
  )
}

proof fn item_can_go(parents: [Size], top: Size, order: [Int], counts: [Int], item: Size) {
  require top < parents.size, every parent in parents { parent < parents.size }
  require is_children_first(parents, top, order), counts_children(parents, top, order, counts)
  require item < parents.size, item != top, counts[item] == 0
  claim is_children_first(parents, top, order + [item]) and counts[parents[item]] > 0
  claim counts_children(
    parents,
    top,
    order + [item],
    counts.with_item_at(item, -1).with_item_at(parents[item], counts[parents[item]] - 1),
  )

  one_child_goes(parents, top, order, item, parents[item])
  pigeonhole_in_range(order + [item, top], other => other, 0, parents.size)
}

// An item that's left would have a child that's left, and so on without end.
proof fn none_is_left(
  parents: [Size],
  top: Int,
  order: [Int],
  counts: [Int],
  ranks: [Int],
  item: Int,
) {
  require counts_children(parents, top, order, counts), ranks_fall_to(top, parents, ranks)
  require every other, count in counts { other == top or count != 0 }
  require 0 <= item < parents.size
  decreases ranks.size - ranks[item]
  claim item == top or order.has(item)

  if range_list(0, parents.size)
        .first_where(child => is_child_left(parents, top, order, child, item))
      is some(child) {
    none_is_left(parents, top, order, counts, ranks, child)
  }
}
