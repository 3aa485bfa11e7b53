// A rooted tree of numbers, which finds the lowest common ancestor of two of them in O(log n)
// steps.
//
// It's cut into heavy paths: each item continues the path of its largest child. So the way from any
// item to the top changes paths at most log n times.

pub type Hierarchy {
  pub readonly top: Size,
  pub readonly parents: List<Size>,  // The top's entry isn't used.
  pub readonly depths: List<Size>,
  tips: List<Size>,   // The leaf at the bottom of an item's path, which names the path.
  exits: List<Size>,  // The first item above its path, or else the top.
}

// Returns none if following parents from some item never comes to the top.
pub fn Hierarchy.of(take parents: List<Size>, top: Size) -> Hierarchy? {
  order = children_first(parents, top)
  depths = try depths_of(parents, top, order)
  tips = tips_of(parents, order)
  var exits = copy parents
  exits[top] = top
  for item in reverse order {
    if tips[item] == tips[parents[item]] { exits[item] = exits[parents[item]] }
  }

  Hierarchy { top, parents, depths, tips, exits }
}

// Returns the lowest item that's at or above both.
pub fn Hierarchy.meet(self, first: Size, second: Size) -> Size {
  var a = first, b = second
  while @tips[a] != @tips[b] {
    if a != @top and @depths[@exits[a]] >= @depths[@exits[b]] {
      a = @exits[a]
    } else {
      b = @exits[b]
    }
  }

  if @depths[a] <= @depths[b] { a } else { b }
}

// Returns the items, each before its parent. It leaves out the top, and any items on a loop.
fn children_first(parents: [Size], top: Size) -> List<Size> {
  var children_left = List.filled(parents.size, 0)
  for item, parent in parents {
    if item != top { children_left[parent] += 1 }
  }

  var order = List<Size>()
  for start in 0..parents.size {
    var item: Size = start
    while item != top and children_left[item] == 0 {
      order.push(item)
      children_left[item] = -1
      item = parents[item]
      children_left[item] -= 1
    }
  }

  order
}

// Returns none if there's a loop, where no item can be deeper than its parent all the way round.
fn depths_of(parents: [Size], top: Size, order: [Size]) -> List<Size>? {
  var depths: List<Size> = List.filled(parents.size, 0)
  for item in reverse order { depths[item] = depths[parents[item]] + 1 }
  for item, parent in parents {
    if item != top and depths[item] != depths[parent] + 1 { return none }
  }

  depths
}

fn tips_of(parents: [Size], order: [Size]) -> List<Size> {
  var tips: List<Size> = List.filled_by(parents.size, item => item)
  var sizes = List.filled(parents.size, 1), largest_child = List.filled(parents.size, 0)
  for item in order {
    parent = parents[item]
    sizes[parent] += sizes[item]
    if sizes[item] > largest_child[parent] {
      largest_child[parent] = sizes[item]
      tips[parent] = tips[item]
    }
  }

  tips
}
