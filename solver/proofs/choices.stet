part of choices

proof fn depth_is_enough(sources: [Int], shape: Hierarchy, node: Int, steps: Int) {
  require is_shape(shape, sources), 0 <= node <= sources.size, steps >= shape.depths[node]
  decreases steps
  claim reaches_top(sources, node, steps)

  if node != sources.size { depth_is_enough(sources, shape, sources[node], steps - 1) }
}
