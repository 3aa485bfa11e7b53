// A rooted tree of numbers, which finds the lowest common ancestor of two of them in O(log n)
// steps.
//
// It's cut into heavy paths: each item continues the path of its largest child. So the way from any
// item to the top changes paths at most log n times.

part lemmas/hierarchy

pub type Hierarchy {
  pub readonly top: Size,
  pub readonly parents: List<Size>,  // The top's entry isn't used.
  pub readonly depths: List<Size>,
  tips: List<Size>,   // The leaf at the bottom of an item's path, which names the path.
  exits: List<Size>,  // The first item above its path, or else the top.
}
  claim is_layered(@parents, @depths, @top)
  claim @tips.size == @parents.size and @exits.size == @parents.size
  claim every item, tip in @tips {
    tip < @parents.size and is_under(@parents, @depths, tip, item) and is_leaf(@parents, @top, tip)
  }
  claim every item, exit in @exits {
    exit < @parents.size and is_under(@parents, @depths, item, exit)
  }
  // An item either begins a path, or is on its parent's.
  claim @exits[@top] == @top and every item, parent in @parents {
    item == @top
      or @exits[item] == parent
      or (@tips[item] == @tips[parent] and @exits[item] == @exits[parent])
  }

// Each item is one level below its parent, so following parents has to end at the top.
spec fn is_layered(parents: [Size], depths: [Size], top: Int) -> Bool {
  0 <= top < parents.size
    and depths.size == parents.size
    and depths[top] == 0
    and every item, parent in parents {
      parent < parents.size
        and depths[item] < parents.size
        and (item == top or depths[item] == depths[parent] + 1)
    }
}

// Whether `ancestor` is the item itself, its parent, its parent's parent, and so on.
spec fn is_under(parents: [Size], depths: [Size], item: Int, ancestor: Int) -> Bool {
  decreases depths.get(item) else 0

  if item == ancestor { return true }
  parent = parents.get(item) else return false
  (depths.get(parent) else 0) < (depths.get(item) else 0)
    and is_under(parents, depths, parent, ancestor)
}

pub spec fn is_leaf(parents: [Size], top: Int, item: Int) -> Bool {
  every child, parent in parents { child == top or parent != item }
}

pub spec fn Hierarchy.holds(self, ancestor: Int, item: Int) -> Bool {
  is_under(@parents, @depths, item, ancestor)
}

// Whether an item is the lowest that's at or above both of two others.
pub spec fn Hierarchy.is_meet(self, item: Int, first: Int, second: Int) -> Bool {
  @holds(item, first) and @holds(item, second) and every other: Int {
    if @holds(other, first) and @holds(other, second) { @holds(other, item) }
  }
}

// Whether each item outranks its parent, which shows that there's no loop.
pub spec fn ranks_fall_to(top: Int, parents: [Size], ranks: [Int]) -> Bool {
  ranks.size == parents.size and every item, parent in parents {
    parent < ranks.size
      and 0 <= ranks[item] <= ranks.size
      and (item == top or ranks[parent] < ranks[item])
  }
}

// Returns none if following parents from some item never comes to the top.
pub fn Hierarchy.of(take parents: List<Size>, top: Size) -> Hierarchy? {
  proved require top < parents.size, every parent in parents { parent < parents.size }
  claim if result is some(built) { built.top == top and built.parents == old parents }
  claim every ranks: [Int] {
    if ranks_fall_to(top, old parents, ranks) { result is not none }
  }

  claim never panics
  claim terminates

  order = children_first(parents, top)
  depths = try depths_of(parents, top, order)
  tips = tips_of(parents, depths, top, order)
  var exits = copy parents
  exits[top] = top
  for at, item in reverse order {
    invariant every other, parent in parents {
      other == top
        or exits[other] == parent
        or (tips[other] == tips[parent]
          and exits[other] == exits[parent]
          and not order[..at].has(parent))
    }

    if tips[item] == tips[parents[item]] { exits[item] = exits[parents[item]] }
  }

  Hierarchy { top, parents, depths, tips, exits }
}

// Returns one of the leaves at or below an item.
pub fn Hierarchy.leaf_under(self, item: Size) -> Size {
  require item < @parents.size
  claim result < @parents.size and @holds(item, result) and is_leaf(@parents, @top, result)

  @tips[item]
}

// Returns the lowest item that's at or above both.
pub fn Hierarchy.meet(self, first: Size, second: Size) -> Size {
  proved require first < @parents.size, second < @parents.size
  claim @is_meet(result, first, second) and result < @parents.size
  claim never panics
  claim terminates

  var a = first, b = second
  while @tips[a] != @tips[b] {
    invariant a < @parents.size and b < @parents.size and @holds(a, first) and @holds(b, second)
    invariant every other: Int {
      if @holds(other, first) and @holds(other, second) { @holds(other, a) and @holds(other, b) }
    }

    decreases @depths[a] + @depths[b]

    proof under_in_turn(@parents, @depths, first, a, @exits[a])
    proof exit_is_higher(self, a)
    proof exit_is_higher(self, b)
    prove every other: Int {
      if @holds(other, a) and @holds(other, b) {
        if a != @top and @depths[@exits[a]] >= @depths[@exits[b]] {
          @holds(other, @exits[a])
        } else {
          @holds(other, @exits[b])
        }
      }
    } by {
      on_path_or_past_exit(self, a, other)
      on_path_or_past_exit(self, b, other)
      ancestors_are_higher(@parents, @depths, @exits[a], other)
      ancestors_are_higher(@parents, @depths, @exits[b], other)
    }

    if a != @top and @depths[@exits[a]] >= @depths[@exits[b]] {
      a = @exits[a]
    } else {
      b = @exits[b]
    }
  }

  // Both are now above the same tip, so one of them is above the other.
  proof ancestors_line_up(@parents, @depths, @tips[a], a, b)
  proof ancestors_line_up(@parents, @depths, @tips[a], b, a)
  if @depths[a] <= @depths[b] { a } else { b }
}

// Returns the items, each before its parent. It leaves out the top, and any items on a loop.
fn children_first(parents: [Size], top: Size) -> List<Size> {
  proved require top < parents.size, every parent in parents { parent < parents.size }
  claim is_children_first(parents, top, result)
  claim every ranks: [Int] {
    if ranks_fall_to(top, parents, ranks) { has_all_but_top(parents, top, result) }
  }

  claim never panics
  claim terminates

  var children_left = List.filled(parents.size, 0)
  for item, parent in parents {
    invariant children_left.size == parents.size and every other, count in children_left {
      count == range_list(0, item).count(child => is_child_left(parents, top, [], child, other))
    }

    if item != top { children_left[parent] += 1 }
  }

  var order = List<Size>()
  for start in 0..parents.size {
    invariant counts_children(parents, top, order, children_left)

    var item: Size = start
    while item != top and children_left[item] == 0 {
      invariant every other in 0..=start {
        other == top or other == item or children_left[other] != 0
      }

      decreases parents.size - order.size

      proof item_can_go(parents, top, order, children_left, item)
      order.push(item)
      children_left[item] = -1
      item = parents[item]
      children_left[item] -= 1
    }
  }

  prove every ranks: [Int] {
    if ranks_fall_to(top, parents, ranks) { has_all_but_top(parents, top, order) }
  } by {
    prove every item in 0..parents.size { item == top or order.has(item) } by {
      none_is_left(parents, top, order, children_left, ranks, item)
    }
  }

  order
}

// Returns none if there's a loop, where no item can be deeper than its parent all the way round.
fn depths_of(parents: [Size], top: Size, order: [Size]) -> List<Size>? {
  proved require top < parents.size, every parent in parents { parent < parents.size }
  proved require is_children_first(parents, top, order)
  claim if result is some(depths) { is_layered(parents, depths, top) }
  claim (result is not none) == has_all_but_top(parents, top, order)

  var depths: List<Size> = List.filled(parents.size, 0)
  for at, item in reverse order {
    invariant every depth in depths { depth <= order.size - at }
    invariant every other, depth in depths { depth == 0 or order.has(other) }
    invariant every done in at..order.size {
      depths[order[done]] == depths[parents[order[done]]] + 1
    }

    depths[item] = depths[parents[item]] + 1
  }

  for item, parent in parents {
    expected = if item == top { 0 } else { depths[parent] + 1 }
    if depths[item] != expected or expected >= parents.size { return none }
  }

  depths
}

fn tips_of(parents: [Size], depths: [Size], top: Size, order: [Size]) -> List<Size> {
  proved require is_layered(parents, depths, top), is_children_first(parents, top, order)
  proved require has_all_but_top(parents, top, order)
  claim result.size == parents.size and every tip in result { is_leaf(parents, top, tip) }
  claim every item, tip in result { tip < parents.size and is_under(parents, depths, tip, item) }
  claim never panics

  var tips: List<Size> = List.filled_by(parents.size, item => item)
  var sizes = List.filled(parents.size, 1), largest_child = List.filled(parents.size, 0)
  for at, item in order {
    invariant every later in at..order.size { sizes[order[later]] > 0 }
    invariant every done in 0..at { largest_child[parents[order[done]]] > 0 }
    invariant every other, tip in tips {
      if largest_child[other] == 0 { tip == other } else { is_leaf(parents, top, tip) }
    }

    invariant sizes.sum() == parents.size and every size in sizes { size >= 0 }

    parent = parents[item]
    proof under_in_turn(parents, depths, tips[item], item, parent)
    size = replace(edit sizes[item], 0)
    sizes[parent] += size
    if size > largest_child[parent] {
      largest_child[parent] = size
      tips[parent] = tips[item]
    }
  }

  tips
}
