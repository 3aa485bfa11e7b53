part of choices

proof fn depth_is_enough(sources: [Int], shape: Hierarchy, node: Int, steps: Int) {
  require is_shape(shape, sources), 0 <= node <= sources.size, steps >= shape.depths[node]
  decreases steps
  claim reaches_top(sources, node, steps)

  if node != sources.size { depth_is_enough(sources, shape, sources[node], steps - 1) }
}

pub proof fn sealed_nodes_never_end(
  choices: Choices,
  sealed: [Int],
  slots: [Int],
  node: Int,
  steps: Int,
) {
  require choices.is_sealed(sealed), sealed.has(node), choices.is_tree(slots)
  decreases steps
  claim not reaches_top(choices.sources(slots), node, steps)

  if steps > 0 {
    sealed_nodes_never_end(choices, sealed, slots, choices.source(slots[node]), steps - 1)
  }
}
