// A rooted tree of numbers, which finds the lowest common ancestor of two of them in O(log n)
// steps.
//
// It's cut into heavy paths: each item continues the path of its largest child. So the way from any
// item to the top changes paths at most log n times.

pub type Hierarchy {
  pub readonly top: Size,
  pub readonly parents: List<Size>,  // The top's entry isn't used.
  pub readonly depths: List<Size>,
  tips: List<Size>,   // The leaf at the bottom of an item's path, which names the path.
  exits: List<Size>,  // The first item above its path, or else the top.
}
  claim is_layered(@parents, @depths, @top)
  claim @tips.size == @parents.size and @exits.size == @parents.size
  claim every item, tip in @tips {
    tip < @parents.size and is_under(@parents, @depths, tip, item)
  }
  claim every item, exit in @exits {
    exit < @parents.size and is_under(@parents, @depths, item, exit)
  }

// Each item is one level below its parent, so following parents has to end at the top.
pub spec fn is_layered(parents: [Size], depths: [Size], top: Int) -> Bool {
  0 <= top < parents.size
    and depths.size == parents.size
    and depths[top] == 0
    and every item, parent in parents {
      parent < parents.size
        and depths[item] < parents.size
        and (item == top or depths[item] == depths[parent] + 1)
    }
}

// Whether `ancestor` is the item itself, its parent, its parent's parent, and so on.
pub spec fn is_under(parents: [Size], depths: [Size], item: Int, ancestor: Int) -> Bool {
  decreases depths.get(item) else 0

  if item == ancestor { return true }
  parent = parents.get(item) else return false
  (depths.get(parent) else 0) < (depths.get(item) else 0)
    and is_under(parents, depths, parent, ancestor)
}

pub spec fn Hierarchy.holds(self, ancestor: Int, item: Int) -> Bool {
  is_under(@parents, @depths, item, ancestor)
}

// Returns none if following parents from some item never comes to the top.
pub fn Hierarchy.of(take parents: List<Size>, top: Size) -> Hierarchy? {
  require top < parents.size, every parent in parents { parent < parents.size }
  claim if result is some(built) { built.top == top and built.parents == old parents }

  order = children_first(parents, top)
  depths = try depths_of(parents, top, order)
  tips = tips_of(parents, depths, top, order)
  var exits = copy parents
  exits[top] = top
  for item in reverse order {
    if tips[item] == tips[parents[item]] { exits[item] = exits[parents[item]] }
  }

  Hierarchy { top, parents, depths, tips, exits }
}

// Returns one of the leaves at or below an item.
pub fn Hierarchy.leaf_under(self, item: Size) -> Size {
  require item < @parents.size
  claim @holds(item, result)

  @tips[item]
}

// Returns the lowest item that's at or above both.
pub fn Hierarchy.meet(self, first: Size, second: Size) -> Size {
  claim @holds(result, first) and @holds(result, second) and result < @parents.size

  var a = first, b = second
  while @tips[a] != @tips[b] {
    invariant @holds(a, first) and @holds(b, second)

    proof under_in_turn(@parents, @depths, first, a, @exits[a])
    if a != @top and @depths[@exits[a]] >= @depths[@exits[b]] {
      a = @exits[a]
    } else {
      b = @exits[b]
    }
  }

  // Both are now above the same tip, so one of them is above the other.
  proof ancestors_line_up(@parents, @depths, @tips[a], a, b)
  proof ancestors_line_up(@parents, @depths, @tips[a], b, a)
  if @depths[a] <= @depths[b] { a } else { b }
}

// Returns the items, each before its parent. It leaves out the top, and any items on a loop.
fn children_first(parents: [Size], top: Size) -> List<Size> {
  claim not result.has(top)

  var children_left = List.filled(parents.size, 0)
  for item, parent in parents {
    if item != top { children_left[parent] += 1 }
  }

  var order = List<Size>()
  for start in 0..parents.size {
    var item: Size = start
    while item != top and children_left[item] == 0 {
      order.push(item)
      children_left[item] = -1
      item = parents[item]
      children_left[item] -= 1
    }
  }

  order
}

// Returns none if there's a loop, where no item can be deeper than its parent all the way round.
fn depths_of(parents: [Size], top: Size, order: [Size]) -> List<Size>? {
  require top < parents.size, every parent in parents { parent < parents.size }
  claim if result is some(depths) { is_layered(parents, depths, top) }

  var depths: List<Size> = List.filled(parents.size, 0)
  for item in reverse order { depths[item] = depths[parents[item]] + 1 }
  for item, parent in parents {
    expected = if item == top { 0 } else { depths[parent] + 1 }
    if depths[item] != expected or expected >= parents.size { return none }
  }

  depths
}

fn tips_of(parents: [Size], depths: [Size], top: Size, order: [Size]) -> List<Size> {
  proved require is_layered(parents, depths, top), not order.has(top)
  claim result.size == parents.size
  claim every item, tip in result { tip < parents.size and is_under(parents, depths, tip, item) }

  var tips: List<Size> = List.filled_by(parents.size, item => item)
  var sizes = List.filled(parents.size, 1), largest_child = List.filled(parents.size, 0)
  for item in order {
    parent = parents[item]
    proof under_in_turn(parents, depths, tips[item], item, parent)
    sizes[parent] += sizes[item]
    if sizes[item] > largest_child[parent] {
      largest_child[parent] = sizes[item]
      tips[parent] = tips[item]
    }
  }

  tips
}

pub proof fn under_in_turn(parents: [Size], depths: [Size], low: Int, middle: Int, high: Int) {
  claim if is_under(parents, depths, low, middle) and is_under(parents, depths, middle, high) {
    is_under(parents, depths, low, high)
  }
}

pub proof fn ancestors_are_higher(parents: [Size], depths: [Size], item: Int, ancestor: Int) {
  claim if is_under(parents, depths, item, ancestor) and item != ancestor {
    (depths.get(ancestor) else 0) < (depths.get(item) else 0)
  }
}

// Of two ancestors of an item, the deeper one is under the other.
proof fn ancestors_line_up(parents: [Size], depths: [Size], item: Int, low: Int, high: Int) {
  decreases depths.get(item) else 0
  claim if is_under(parents, depths, item, low)
      and is_under(parents, depths, item, high)
      and (depths.get(high) else 0) <= (depths.get(low) else 0) {
    is_under(parents, depths, low, high)
  }

  ancestors_are_higher(parents, depths, item, low)
  if parents.get(item) is some(parent) and (depths.get(parent) else 0) < (depths.get(item) else 0) {
    ancestors_line_up(parents, depths, parent, low, high)
  }
}
