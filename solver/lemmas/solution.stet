part of solution

// No arc costs less than its tolls.
spec fn covers(choices: Choices, tolls: Tolls) -> Bool {
  tolls.node_count() == choices.top and every usable in choices.arcs {
    if usable is some(arc) { arc.cost >= tolls.due(arc.from, arc.to) }
  }
}

pub proof fn best_is_cheapest(solution: Solution, rival: [Int]) {
  require solution.choices.is_tree(rival)
  claim solution.choices.cost(rival) >= solution.choices.cost(solution.slots)

  choices = solution.choices
  sources = choices.sources(rival)
  ranks_fall(sources)
  every_tree_pays(solution.tolls, sources, ranks_of(sources))
  sum_le(
    range_list(0, choices.top),
    node => solution.tolls.due(sources.get(node) else 0, node),
    node => choices.cost_at(rival, node),
  )
}

// Whether the detour's arc isn't in the best tree, and its fork is where its ends meet.
spec fn is_detour(solution: Solution, detour: Detour) -> Bool {
  arc = (solution.choices.arcs.get(detour.slot) else none) else return false
  solution.slots.get(arc.to) != detour.slot
    and detour.fork <= solution.choices.top
    and detour.fork != arc.to
    and solution.shape.is_meet(detour.fork, arc.from, arc.to)
}

// Whether every arc outside the best tree either closes a loop, or adds no less than `least` does.
spec fn is_least(solution: Solution, least: Detour?, count: Int) -> Bool {
  every slot in 0..count {
    any fork in 0..=solution.choices.top { is_no_cheaper(solution, least, slot, fork) }
  }
}

spec fn is_no_cheaper(solution: Solution, least: Detour?, slot: Int, fork: Int) -> Bool {
  arc = (solution.choices.arcs.get(slot) else none) else return true
  solution.slots.get(arc.to) == slot
    or (solution.shape.holds(fork, arc.from)
      and (fork == arc.to
        or (least is some(detour)
          and detour.extra_cost <= arc.cost - solution.tolls.due(fork, arc.to))))
}

proof fn other_trees_take_detours(solution: Solution, least: Detour?, rival: [Int]) {
  require is_least(solution, least, solution.choices.arcs.size)
  require solution.choices.is_tree(rival), rival != solution.slots
  claim least is some(detour)
    and solution.choices.cost(rival) >= solution.choices.cost(solution.slots) + detour.extra_cost

  sources = solution.choices.sources(rival)
  ranks_fall(sources)
  if range_list(0, rival.size).first_where(node => rival[node] != solution.slots[node])
      is some(node) {
    detour_at_or_above(solution, least, rival, ranks_of(sources), node)
  }
}

// Take the node nearest to the top whose arc differs. The way to its parent is the same in both
// trees, so it passes the fork. If the node hung straight from the fork there would still be a
// tree, which has to pay all the tolls. The rival pays the detour on top of that.
proof fn detour_at_or_above(
  solution: Solution,
  least: Detour?,
  rival: [Int],
  ranks: [Int],
  node: Int,
) {
  require is_least(solution, least, solution.choices.arcs.size)
  require solution.choices.is_tree(rival), is_ranked(solution.choices.sources(rival), ranks)
  require 0 <= node < rival.size, rival[node] != solution.slots[node]
  decreases ranks[node]
  claim least is some(detour)
    and solution.choices.cost(rival) >= solution.choices.cost(solution.slots) + detour.extra_cost

  choices = solution.choices
  nodes = range_list(0, choices.top)
  if nodes.first_where(
    other => ranks[other] < ranks[node] and rival[other] != solution.slots[other]
  ) is some(higher) {
    detour_at_or_above(solution, least, rival, ranks, higher)
  } else if range_list(0, choices.top + 1)
        .first_where(fork => is_no_cheaper(solution, least, rival[node], fork))
      is some(fork) {
    shared_way_rises(solution, rival, ranks, choices.source(rival[node]), fork)
    shortcut = choices.sources(rival).with_item_at(node, fork)
    every_tree_pays(solution.tolls, shortcut, ranks)
    extra = least?.extra_cost else 0
    sum_le(
      nodes,
      other => solution.tolls.due(shortcut.get(other) else 0, other)
        + if other == node { extra } else { 0 },
      other => choices.cost_at(rival, other),
    )
    sum_differs_at(
      nodes,
      node,
      other => solution.tolls.due(shortcut.get(other) else 0, other)
        + if other == node { extra } else { 0 },
      other => solution.tolls.due(shortcut.get(other) else 0, other),
    )
  }
}

// Where the rival agrees with the best tree, the best tree's ancestors are the rival's too.
proof fn shared_way_rises(
  solution: Solution,
  rival: [Int],
  ranks: [Int],
  node: Int,
  ancestor: Int,
) {
  require solution.choices.is_tree(rival), is_ranked(solution.choices.sources(rival), ranks)
  require 0 <= node <= rival.size, 0 <= ancestor <= rival.size, solution.shape.holds(ancestor, node)
  require every other, slot in rival {
    if ranks[other] <= ranks[node] { slot == solution.slots[other] }
  }

  decreases ranks[node]
  claim ranks[ancestor] <= ranks[node]

  if node != ancestor {
    shared_way_rises(solution, rival, ranks, solution.choices.source(rival[node]), ancestor)
  }
}
