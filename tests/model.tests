// A slow model, written from the spec's words. It tries every way of giving each node an incoming
// edge or none, and shares no code with the package.

import arborescence { Problem, Tree }

// Returns every permitted tree, cheapest first.
pub fn all_trees(problem: Problem) -> List<Tree> {
  var assignments: List<List<Int?>> = [[]]
  for node in 0..problem.node_count {
    var options: List<Int?> = [none]
    for index, edge in problem.edges {
      if edge.to == node { options.push(index) }
    }

    assignments = assignments.flat_map(start => options.map(option => start + [option]))
  }

  assignments.filter_map(edges => as_tree(problem, edges)).sorted_by(tree => tree.total)
}

fn as_tree(problem: Problem, edges: [Int?]) -> Tree? {
  parents = edges.map(incoming => incoming.map(edge => problem.edges[edge].from))
  if problem.roots is :free and parents.count(parent => parent is none) > 1 { return none }
  var total = i128(0)
  for node, incoming in edges {
    if not ends_at_root(parents, node) { return none }
    total += if incoming is some(edge) {
      problem.edges[edge].cost
    } else {
      try price(problem, node)
    }
  }

  Tree { edges, parents, total }
}

fn price(problem: Problem, node: Int) -> Int? {
  match problem.roots {
    :fixed(root) => if node == root { 0 } else { none }
    :free => 0
    :priced(prices) => prices[node]
  }
}

fn ends_at_root(parents: [Int?], start: Int) -> Bool {
  var node = start
  for _ in parents { node = parents[node] else return true }
  false
}

// Returns the nodes that some path from one of the starts leads to, and the starts themselves.
fn reached_from(problem: Problem, starts: [Int]) -> Set<Int> {
  var reached = Set.of(starts)
  for _ in 0..problem.node_count {
    for edge in problem.edges {
      if reached.has(edge.from) { reached.add(edge.to) }
    }
  }

  reached
}

fn nodes(problem: Problem) -> List<Int> { List.filled_by(problem.node_count, node => node) }

pub fn unreachable_nodes(problem: Problem) -> List<Int> {
  reached = reached_from(problem, nodes(problem).filter(node => price(problem, node) is not none))
  nodes(problem).filter(node => not reached.has(node))
}

// Returns the smallest groups that can't be reached from outside. A node is in one if it reaches
// every node that reaches it.
pub fn sealed_groups(problem: Problem) -> List<List<Int>> {
  reach = nodes(problem).map(node => reached_from(problem, [node]))
  var groups = List<List<Int>>()
  for node in nodes(problem) {
    sources = nodes(problem).filter(source => reach[source].has(node))
    if sources.all(source => reach[node].has(source)) { groups.push_unique(sources) }
  }

  groups
}
