part of choices

proof fn depth_is_enough(sources: [Int], shape: Hierarchy, node: Int, steps: Int) {
  require is_shape(shape, sources), 0 <= node <= sources.size, steps >= shape.depths[node]
  decreases steps
  claim reaches_top(sources, node, steps)

  if node != sources.size { depth_is_enough(sources, shape, sources[node], steps - 1) }
}

pub proof fn sealed_nodes_never_end(
  choices: Choices,
  sealed: [Int],
  slots: [Int],
  node: Int,
  steps: Int,
) {
  require choices.is_sealed(sealed), sealed.has(node), choices.is_tree(slots)
  decreases steps
  claim not reaches_top(choices.sources(slots), node, steps)

  if steps > 0 {
    sealed_nodes_never_end(choices, sealed, slots, choices.source(slots[node]), steps - 1)
  }
}

// Whether each node is marked if its source is. The last mark is the top's.
pub spec fn spread_down(sources: [Int], marks: [Bool]) -> Bool {
  marks.size == sources.size + 1
    and every node, source in sources { marks[node] or marks.get(source) != true }
}

// Marks the nodes that come to the top.
pub spec fn reaching(sources: [Int]) -> [Bool] {
  claim result.size == sources.size + 1
  claim every node, is_marked in result { is_marked == reaches_top(sources, node, sources.size) }

  range_list(0, sources.size + 1).map(node => reaches_top(sources, node, sources.size))
}

proof fn more_steps_will_do(sources: [Int], node: Int, steps: Int) {
  require reaches_top(sources, node, steps)
  decreases steps
  claim reaches_top(sources, node, steps + 1)

  if 0 <= node < sources.size { more_steps_will_do(sources, sources[node], steps - 1) }
}

spec fn count_reaching(sources: [Int], steps: Int, count: Int) -> Int {
  range_list(0, count).count(node => reaches_top(sources, node, steps))
}

spec fn is_enough(sources: [Int], steps: Int, count: Int) -> Bool {
  every node in 0..count {
    reaches_top(sources, node, steps) or not reaches_top(sources, node, steps + 1)
  }
}

proof fn one_more_step(sources: [Int], steps: Int, count: Int) {
  require count >= 0
  decreases count
  claim count_reaching(sources, steps + 1, count)
    >= count_reaching(sources, steps, count) + Int(not is_enough(sources, steps, count))

  if count > 0 {
    one_more_step(sources, steps, count - 1)
    if reaches_top(sources, count - 1, steps) { more_steps_will_do(sources, count - 1, steps) }
  }
}

// Each further step lets another node come to the top, until no step does.
proof fn steps_run_out(sources: [Int], steps: Int) {
  require steps >= 0
  decreases steps
  claim is_enough(sources, steps, sources.size)
    or count_reaching(sources, steps + 1, sources.size) > steps

  one_more_step(sources, steps, sources.size)
  if steps > 0 { steps_run_out(sources, steps - 1) }
}

pub proof fn reaching_spreads_down(sources: [Int]) {
  claim spread_down(sources, reaching(sources))

  steps_run_out(sources, sources.size)
}

// Whether following `sources` from any node ends at the top, which the falling ranks show.
pub spec fn is_ranked(sources: [Int], ranks: [Int]) -> Bool {
  ranks.size == sources.size + 1
    and (every rank in ranks { rank >= 0 })
    and every node, source in sources {
      0 <= source <= sources.size and ranks[source] < ranks[node]
    }
}

// How many steps the top is from a node, counting no further than `limit`.
spec fn distance(sources: [Int], node: Int, limit: Int) -> Int {
  decreases limit
  claim 0 <= result <= max(limit, 0)

  source = sources.get(node) else return 0
  if limit <= 0 { 0 } else { 1 + distance(sources, source, limit - 1) }
}

pub spec fn ranks_of(sources: [Int]) -> [Int] {
  range_list(0, sources.size + 1).map(node => distance(sources, node, sources.size))
}

proof fn distance_settles(sources: [Int], node: Int, limit: Int) {
  require reaches_top(sources, node, limit), limit >= 0
  decreases limit
  claim distance(sources, node, limit + 1) == distance(sources, node, limit)

  if node != sources.size { distance_settles(sources, sources[node], limit - 1) }
}

pub proof fn ranks_fall(sources: [Int]) {
  require every node in 0..sources.size { reaches_top(sources, node, sources.size) }
  claim is_ranked(sources, ranks_of(sources))

  prove every node, source in sources {
    0 <= source <= sources.size
      and distance(sources, source, sources.size) < distance(sources, node, sources.size)
  } by {
    distance_settles(sources, source, sources.size - 1)
  }
}
