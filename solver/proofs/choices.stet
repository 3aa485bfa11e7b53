part of choices

proof fn depth_is_enough(sources: [Int], shape: Hierarchy, node: Int, steps: Int) {
  require is_shape(shape, sources), 0 <= node <= sources.size, steps >= shape.depths[node]
  decreases steps
  claim reaches_top(sources, node, steps)

  if node != sources.size { depth_is_enough(sources, shape, sources[node], steps - 1) }
}

pub proof fn sealed_nodes_never_end(
  choices: Choices,
  sealed: [Int],
  slots: [Int],
  node: Int,
  steps: Int,
) {
  require choices.is_sealed(sealed), sealed.has(node), choices.is_tree(slots)
  decreases steps
  claim not reaches_top(choices.sources(slots), node, steps)

  if steps > 0 {
    sealed_nodes_never_end(choices, sealed, slots, choices.source(slots[node]), steps - 1)
  }
}

// Whether each node is marked if its source is. The last mark is the top's.
pub spec fn spread_down(sources: [Int], marks: [Bool]) -> Bool {
  marks.size == sources.size + 1
    and every node, source in sources { marks[node] or marks.get(source) != true }
}

// Marks the nodes that come to the top.
pub spec fn reaching(sources: [Int]) -> [Bool] {
  claim result.size == sources.size + 1
  claim every node, is_marked in result { is_marked == reaches_top(sources, node, sources.size) }

  range_list(0, sources.size + 1).map(node => reaches_top(sources, node, sources.size))
}

proof fn more_steps_will_do(sources: [Int], node: Int, steps: Int) {
  require reaches_top(sources, node, steps)
  decreases steps
  claim reaches_top(sources, node, steps + 1)

  if 0 <= node < sources.size { more_steps_will_do(sources, sources[node], steps - 1) }
}

spec fn count_reaching(sources: [Int], steps: Int, count: Int) -> Int {
  range_list(0, count).count(node => reaches_top(sources, node, steps))
}

spec fn is_enough(sources: [Int], steps: Int, count: Int) -> Bool {
  every node in 0..count {
    reaches_top(sources, node, steps) or not reaches_top(sources, node, steps + 1)
  }
}

proof fn one_more_step(sources: [Int], steps: Int, count: Int) {
  require count >= 0
  decreases count
  claim count_reaching(sources, steps + 1, count)
    >= count_reaching(sources, steps, count) + Int(not is_enough(sources, steps, count))

  if count > 0 {
    one_more_step(sources, steps, count - 1)
    if reaches_top(sources, count - 1, steps) { more_steps_will_do(sources, count - 1, steps) }
  }
}

// Each further step lets another node come to the top, until no step does.
proof fn steps_run_out(sources: [Int], steps: Int) {
  require steps >= 0
  decreases steps
  claim is_enough(sources, steps, sources.size)
    or count_reaching(sources, steps + 1, sources.size) > steps

  one_more_step(sources, steps, sources.size)
  if steps > 0 { steps_run_out(sources, steps - 1) }
}

pub proof fn reaching_spreads_down(sources: [Int]) {
  claim spread_down(sources, reaching(sources))

  steps_run_out(sources, sources.size)
  prove is_enough(sources, sources.size, sources.size)
  prove every node, source in sources {
    reaches_top(sources, node, sources.size + 1) == reaches_top(sources, source, sources.size)
  }
}
