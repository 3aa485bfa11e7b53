part of solution

// No arc costs less than its tolls.
spec fn covers(choices: Choices, tolls: Tolls) -> Bool {
  tolls.node_count() == choices.top and every usable in choices.arcs {
    if usable is some(arc) { arc.cost >= tolls.due(arc.from, arc.to) }
  }
}

pub proof fn best_is_cheapest(solution: Solution, rival: [Int]) {
  require solution.choices.is_tree(rival)
  claim solution.choices.cost(rival) >= solution.choices.cost(solution.slots)

  choices = solution.choices
  sources = choices.sources(rival)
  ranks_fall(sources)
  every_tree_pays(solution.tolls, sources, ranks_of(sources))
  sum_le(
    range_list(0, choices.top),
    node => solution.tolls.due(sources.get(node) else 0, node),
    node => choices.cost_at(rival, node),
  )
}

// How many steps the top is from a node, counting no further than `limit`.
spec fn distance(sources: [Int], node: Int, limit: Int) -> Int {
  decreases limit
  claim result >= 0

  source = sources.get(node) else return 0
  if limit <= 0 { 0 } else { 1 + distance(sources, source, limit - 1) }
}

spec fn ranks_of(sources: [Int]) -> [Int] {
  range_list(0, sources.size + 1).map(node => distance(sources, node, sources.size))
}

proof fn distance_settles(sources: [Int], node: Int, limit: Int) {
  require reaches_top(sources, node, limit), limit >= 0
  decreases limit
  claim distance(sources, node, limit + 1) == distance(sources, node, limit)

  if node != sources.size { distance_settles(sources, sources[node], limit - 1) }
}

proof fn ranks_fall(sources: [Int]) {
  require every node in 0..sources.size { reaches_top(sources, node, sources.size) }
  claim is_ranked(sources, ranks_of(sources))

  prove every node, source in sources {
    0 <= source <= sources.size
      and distance(sources, source, sources.size) < distance(sources, node, sources.size)
  } by {
    distance_settles(sources, source, sources.size - 1)
  }
}
