import random

fn path_to_top(parents: [Size], top: Size, start: Size) -> List<Size> {
  var path: List<Size> = [start], item = start
  while item != top {
    item = parents[item]
    path.push(item)
  }

  path
}

test "two items meet where their paths to the top first join" (seed: Int) {
  var rng = random.new(seed)
  size = 1 + rng.below(24)
  var items: List<Size> = List.filled_by(size, item => item)
  rng.shuffle(edit items)

  // Each item hangs from one of the few before it, and the fewer they are the deeper the tree is.
  reach = 1 + rng.below(size)
  var parents = copy items
  for at in 1..size {
    parents[items[at]] = items[at - 1 - rng.below(min(at, reach))]
  }

  top = items[0]
  hierarchy = Hierarchy.of(parents, top) else panic("it's a tree")
  paths = List.filled_by(size, item => path_to_top(parents, top, item))
  for a in items {
    for b in items {
      expect paths[a].first_where(item => paths[b].has(item)) == hierarchy.meet(a, b)
    }
  }
}

test "parents that go round in a loop are refused" {
  expect Hierarchy.of([0, 1], 0) is none
  expect Hierarchy.of([0, 2, 1, 1], 0) is none
  expect Hierarchy.of([0, 2, 0, 1], 0) is not none
}
