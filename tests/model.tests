// A slow model, written from the spec's words. It tries every way of giving each node an incoming
// edge or none, and shares no code with the package.

import arborescence { Clash, Difference, Edge, NoTree, Problem, Roots, Tree }

// Returns every permitted tree, cheapest first.
pub fn all_trees(problem: Problem) -> List<Tree> {
  var assignments: List<List<Int?>> = [[]]
  for node in 0..problem.node_count {
    var options: List<Int?> = [none]
    for index, edge in problem.edges {
      if edge.to == node { options.push(index) }
    }

    assignments = assignments.flat_map(start => options.map(option => start + [option]))
  }

  assignments.filter_map(edges => as_tree(problem, edges)).sorted_by(tree => tree.total)
}

// The same, but by parents each choice of parents counts once, as the cheapest tree that has them.
pub fn different_trees(problem: Problem, differ_by: Difference) -> List<Tree> {
  var trees = List<Tree>()
  for tree in all_trees(problem) {
    if not trees.any(other => are_same(tree, other, differ_by)) { trees.push(tree) }
  }

  trees
}

pub fn are_same(a: Tree, b: Tree, differ_by: Difference) -> Bool {
  match differ_by {
    :edges => a.edges == b.edges
    :parents => a.parents == b.parents
  }
}

fn as_tree(problem: Problem, edges: [Int?]) -> Tree? {
  parents = edges.map(incoming => incoming.map(edge => problem.edges[edge].from))
  if problem.roots is :free and parents.count(parent => parent is none) > 1 { return none }
  if problem.required.any(edge => not edges.has(edge)) { return none }
  if problem.forbidden.any(edge => edges.has(edge)) { return none }
  if edges.any(incoming => incoming is some(edge) and is_dear(problem, edge)) { return none }
  var total = i128(0)
  for node, incoming in edges {
    if not ends_at_root(parents, node) { return none }
    total += if incoming is some(edge) {
      problem.edges[edge].cost
    } else {
      try price(problem, node)
    }
  }

  Tree { edges, parents, total }
}

fn is_dear(problem: Problem, edge: Int) -> Bool {
  problem.ceiling is some(ceiling) and problem.edges[edge].cost > ceiling
}

fn price(problem: Problem, node: Int) -> Int? {
  match problem.roots {
    :fixed(root) => if node == root { 0 } else { none }
    :free => 0
    :priced(prices) => prices[node]
  }
}

fn ends_at_root(parents: [Int?], start: Int) -> Bool {
  var node = start
  for _ in parents { node = parents[node] else return true }
  false
}

// Whether a refusal names the right nodes or edges. A clash comes before any other reason.
pub fn explains(problem: Problem, reason: NoTree) -> Bool {
  if has_clash(problem) { return reason is :clash(clash) and is_real(problem, clash) }
  match reason {
    :unreachable(named) => not named.is_empty() and named == unreachable_nodes(problem)
    :no_common_root(groups) =>
      problem.roots is :free and groups.size > 1 and groups == sealed_groups(problem)
    :clash(_) => false
  }
}

fn has_clash(problem: Problem) -> Bool {
  var parents: List<Int?> = List.filled(problem.node_count, none)
  for index in problem.required {
    edge = problem.edges[index]
    if problem.forbidden.has(index) or problem.roots == :fixed(edge.to) { return true }
    if is_dear(problem, index) { return true }
    if required_into(problem, edge.to).any(other => other != index) { return true }
    parents[edge.to] = edge.from
  }

  nodes(problem).any(node => not ends_at_root(parents, node))
}

// Returns the nodes that some path from one of the starts leads to, and the starts themselves.
fn reached_from(problem: Problem, starts: [Int]) -> Set<Int> {
  var reached = Set.of(starts)
  for _ in 0..problem.node_count {
    for index, edge in problem.edges {
      is_allowed = not problem.forbidden.has(index)
        and not is_dear(problem, index)
        and required_into(problem, edge.to).all(other => other == index)
      if is_allowed and reached.has(edge.from) { reached.add(edge.to) }
    }
  }

  reached
}

fn required_into(problem: Problem, node: Int) -> List<Int> {
  problem.required.filter(edge => problem.edges[edge].to == node)
}

fn nodes(problem: Problem) -> List<Int> { List.filled_by(problem.node_count, node => node) }

fn unreachable_nodes(problem: Problem) -> List<Int> {
  may_be_root = nodes(problem)
    .filter(node => price(problem, node) is not none and required_into(problem, node).is_empty())
  reached = reached_from(problem, may_be_root)
  nodes(problem).filter(node => not reached.has(node))
}

// Returns the smallest groups that can't be reached from outside. A node is in one if it reaches
// every node that reaches it.
fn sealed_groups(problem: Problem) -> List<List<Int>> {
  reach = nodes(problem).map(node => reached_from(problem, [node]))
  var groups = List<List<Int>>()
  for node in nodes(problem) {
    sources = nodes(problem).filter(source => reach[source].has(node))
    if sources.all(source => reach[node].has(source)) { groups.push_unique(sources) }
  }

  groups
}

// Whether the edges are required, and clash in the way that's named.
fn is_real(problem: Problem, clash: Clash) -> Bool {
  edges = problem.edges
  match clash {
    :also_forbidden(edge) => problem.required.has(edge) and problem.forbidden.has(edge)
    :over_ceiling(edge) => problem.required.has(edge) and is_dear(problem, edge)
    :enters_root(edge) => problem.required.has(edge) and problem.roots == :fixed(edges[edge].to)
    :same_target(a, b) =>
      a != b and [a, b].all(edge => required_into(problem, edges[a].to).has(edge))
    :cycle(members) => {
      sources = members.map(edge => edges[edge].from)
      targets = members.map(edge => edges[edge].to)
      members.all(edge => problem.required.has(edge))
        and Set.of(targets).size == members.size
        and sources == targets[1..] + targets[..1]
    }
  }
}

test "the model won't take a loop of required edges for unreachable nodes" {
  edges: List<Edge> = [Edge { from: 1, to: 2, cost: 0 }, Edge { from: 2, to: 1, cost: 0 }]
  problem = Problem { node_count: 3, edges, roots: :fixed(0), required: [0, 1] }
  expect explains(problem, :clash(:cycle([0, 1])))
  expect not explains(problem, :unreachable([1, 2]))
}

test "the model won't ask for a common root unless the root is free" {
  problem = Problem { node_count: 2, edges: [], roots: each(Roots.free, Roots.fixed(0)) }
  expect explains(problem, :no_common_root([[0], [1]])) == (problem.roots is :free)
}
