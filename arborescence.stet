// Finds the cheapest directed tree in a graph, also called its minimum spanning arborescence.
//
// Nodes are numbered from 0, and an edge is named by its position in the problem's list.

pub module

part rules, idle_ceiling

must not panic

import ./solver/choices {
  Choices, arcs_as_tree, order_is_kept, roots_hang_from_top, sealed_nodes_never_end, tree_as_arcs,
}
import ./solver/contraction { root_groups_are_right }
import ./solver/parallels { Thinned, ranking_carries_over, renumber, renumbered }
import ./solver/ranker { Ranker, stay_alike }
import ./solver/solution { Solution, best_is_cheapest }

// Lets `from` be the parent of `to`. The cost may be negative.
pub data Edge { from: Int, to: Int, cost: Int }

// Which nodes may go without a parent.
pub type Roots =
  | fixed(Int)          // This node is the only root.
  | free                // There's one root, which is whichever node gives the lowest total.
  | priced(List<Int?>)  // Any nodes that have a price here, and each root adds its price.

pub data Problem {
  node_count: Size,
  edges: List<Edge>,
  roots: Roots,
  required: List<Int> = [],   // The edges that the tree has to have.
  forbidden: List<Int> = [],  // The edges that it can't have.
  ceiling: Int? = none,       // An edge that costs more than this is passed over.
}

pub data Tree {
  edges: List<Int?>,    // Each node's incoming edge, or none for a root.
  parents: List<Int?>,  // Each node's parent, or none for a root.
  total: i128,          // The edges' costs and the roots' prices. It's exact, even beyond an Int.
}

// Returns the nodes that have no parent, in order.
pub fn Tree.roots(self) -> List<Int> {
  claim every node: Int {
    result.has(node) == (0 <= node < @parents.size and @parents[node] is none)
  }

  claim is_rising(result)

  var roots = List<Int>()
  for node, parent in @parents {
    if parent is none { roots.push(node) }
  }

  roots
}

// The runner-up may tie with the best tree. It's none if no other tree is permitted.
pub data BestTwo { best: Tree, runner_up: Tree? }

// What makes two trees different in a ranking.
pub type Difference =
  | edges    // Some node has a different incoming edge.
  | parents  // Some node has a different parent, or is a root in just one of them.

pub data Ranking {
  trees: List<Tree>,  // Cheapest first.
  next_total: i128?,  // That of the cheapest tree that differs from all these, if there is one.
}

// Why a problem has no tree. A path can't use a forbidden edge, one that costs more than the
// ceiling, or one that a required edge to the same node displaces.
pub type NoTree =
  // No path leads to these nodes from any node that may be a root.
  | unreachable(List<Int>)
  // The root is free, but no path leads into any of these groups of nodes from outside it.
  | no_common_root(List<List<Int>>)
  | clash(Clash)

// Required edges that no tree can have.
pub type Clash =
  | also_forbidden(Int)
  | enters_root(Int)       // It leads to the fixed root.
  | same_target(Int, Int)  // They lead to the same node.
  | cycle(List<Int>)       // They form a loop. Each begins where the next one ends.
  | over_ceiling(Int)      // It costs more than the ceiling.

NoTree is Shown {
  fn text(self) -> Text {
    match self {
      :unreachable(nodes) => "no root can reach the nodes {nodes}"
      :no_common_root(groups) => "each of the groups {groups} would need its own root"
      :clash(:also_forbidden(edge)) => "the required edge {edge} is also forbidden"
      :clash(:enters_root(edge)) => "the required edge {edge} leads to the root"
      :clash(:same_target(a, b)) => "the required edges {a} and {b} lead to the same node"
      :clash(:cycle(edges)) => "the required edges {edges} form a loop"
      :clash(:over_ceiling(edge)) => "the required edge {edge} costs more than the ceiling"
    }
  }
}

// The problem refers to a node or an edge that it doesn't have, or a ranking's limit is negative.
pub type Invalid =
  | edge_leaves_graph(Int)  // An end of this edge isn't a node.
  | no_such_edge(Int)       // This number is required or forbidden, but isn't an edge.
  | no_such_root(Int)
  | wrong_price_count(Int)  // There are this many prices, and not one for each node.
  | negative_count(Int)
  | negative_margin(i128)

Invalid is Shown {
  fn text(self) -> Text {
    match self {
      :edge_leaves_graph(edge) => "an end of edge {edge} isn't a node"
      :no_such_edge(edge) => "there's no edge {edge} to require or forbid"
      :no_such_root(node) => "the root {node} isn't a node"
      :wrong_price_count(count) => "there are {count} prices, and not one for each node"
      :negative_count(count) => "the count {count} is negative"
      :negative_margin(margin) => "the margin {margin} is negative"
    }
  }
}

// Returns a tree with the lowest total.
pub fn cheapest(problem: Problem) -> Tree fails Invalid | NoTree {
  claim (fails Invalid) == not problem.is_valid()
  claim (fails NoTree) == (problem.is_valid() and not problem.has_tree())
  claim if fails Invalid(mistake) { problem.has_mistake(mistake) }
  claim if fails NoTree(reason) { problem.is_explained_by(reason) }
  claim if succeeds { problem.is_best(result) }
  claim never panics
  claim terminates

  problem.best_tree(problem.solve())
}

// Returns the tree that `cheapest` does, and the cheapest one that differs from it in any edge.
pub fn best_two(problem: Problem) -> BestTwo fails Invalid | NoTree {
  claim (fails Invalid) == not problem.is_valid()
  claim (fails NoTree) == (problem.is_valid() and not problem.has_tree())
  claim if fails Invalid(mistake) { problem.has_mistake(mistake) }
  claim if fails NoTree(reason) { problem.is_explained_by(reason) }
  claim if succeeds { problem.is_best(result.best) }
  claim if succeeds { problem.is_runner_up(result.runner_up, result.best.edges) }
  claim never panics
  claim terminates

  solution = problem.solve()
  BestTwo { best: problem.best_tree(solution), runner_up: problem.runner_up_tree(solution) }
}

// Lists the cheapest trees, up to `count` of them, and none that costs over `margin` more than the
// best. Raising either limit only adds trees at the end. By parents, each choice of parents counts
// once, as the cheapest tree that has them.
pub fn rank(
  problem: Problem,
  count: Int,
  margin: i128? = none,
  differ_by: Difference = :edges,
) -> Ranking fails Invalid | NoTree {
  spec is_valid = problem.is_valid() and are_valid_limits(count, margin)

  claim (fails Invalid) == not is_valid
  claim (fails NoTree) == (is_valid and not problem.has_tree())
  claim if fails Invalid(mistake) {
    if problem.is_valid() {
      is_negative_limit(mistake, count, margin)
    } else {
      problem.has_mistake(mistake)
    }
  }

  claim if fails NoTree(reason) { problem.is_explained_by(reason) }
  claim if succeeds {
    problem.is_ranking(result, differ_by) and result.stops_at(count, margin)
  }

  claim if succeeds and count > 0 { result.trees.size > 0 and problem.is_best(result.trees[0]) }

  // The order is that of a ranker, which isn't given the limits, so they have no say in it.
  claim if succeeds and cheapest(problem) returns best {
    match differ_by {
      :edges => if Ranker.new(problem, best) returns start {
        every at, tree in result.trees { start.tree_at(at) == tree }
      }
      :parents => if Thinned.of(problem, best) returns thinned
          and Ranker.new(thinned.problem, thinned.best) returns start {
        every at, tree in result.trees {
          start.tree_at(at) is some(found) and renumbered(found, thinned.originals) == tree
        }
      }
    }
  }

  claim never panics
  claim terminates

  problem.validate()
  if count < 0 { fail Invalid.negative_count(count) }
  if margin is some(most) and most < 0 { fail Invalid.negative_margin(most) }

  best = cheapest(problem)
  if differ_by is :edges { return Ranker.new(problem, best).list(count, margin) }

  thinned = Thinned.of(problem, best)
  spec intact = thinned  // The ranker takes its problem, which the proof below still has to name.
  found = Ranker.new(thinned.problem, thinned.best).list(count, margin)
  ranking = renumber(found, thinned.originals)
  proof ranking_carries_over(intact, problem, found, ranking)
  ranking
}

fn Problem.solve(self) -> Solution {
  claim (fails Invalid) == not @is_valid()
  claim if fails Invalid(mistake) { @has_mistake(mistake) }
  claim if fails NoTree(reason) { @is_explained_by(reason) and not @has_tree() }
  claim if succeeds { result.choices.restate(self) and @is_free_of_clashes() }
  claim never panics
  claim terminates

  @validate()
  choices = Choices.of(self)
  unreachable = choices.unreachable_nodes()
  if not unreachable.is_empty() {
    prove every rival: [Int?] {
      if @permits(rival) { false }
    } by {
      tree_as_arcs(self, choices, rival)
      sealed_nodes_never_end(
        choices,
        unreachable,
        choices.slots_for(rival),
        unreachable[0],
        choices.top,
      )
    }

    fail NoTree.unreachable(unreachable)
  }

  Solution.of(choices)
}

// Fails if even the cheapest arcs need a second free root.
fn Problem.best_tree(self, solution: Solution) -> Tree fails NoTree {
  proved require @is_valid(), @is_free_of_clashes(), solution.choices.restate(self)
  claim if succeeds { @is_best(result) } else { not @has_tree() }
  claim if fails NoTree(reason) { @is_explained_by(reason) }
  claim if succeeds { result.edges == solution.choices.edges_of(solution.slots) }
  claim never panics
  claim terminates

  choices = solution.choices
  edges = choices.edges_of(solution.slots)
  proof arcs_as_tree(self, choices, solution.slots, edges)
  prove every rival: [Int?] {
    if @permits(rival) { @permits(edges) and @total(edges) <= @total(rival) }
  } by {
    tree_as_arcs(self, choices, rival)
    best_is_cheapest(solution, choices.slots_for(rival))
    order_is_kept(self, choices, solution.slots, edges, rival)
  }

  if @has_too_many_roots(edges) {
    groups = solution.contraction.root_groups(choices)
    proof roots_hang_from_top(self, choices, solution.slots, edges)
    proof root_groups_are_right(self, solution.contraction, choices, solution.slots, groups)
    fail :no_common_root(groups)
  }

  @tree_of(edges)
}

fn Problem.runner_up_tree(self, solution: Solution) -> Tree? {
  proved require @is_valid(), solution.choices.restate(self)
  claim @is_runner_up(result, solution.choices.edges_of(solution.slots))
  claim never panics
  claim terminates

  choices = solution.choices
  spec best = choices.edges_of(solution.slots)
  prove every rival: [Int?] {
    if @permits(rival) and rival != best {
      choices.is_tree(choices.slots_for(rival)) and choices.slots_for(rival) != solution.slots
    }
  } by {
    tree_as_arcs(self, choices, rival)
  }

  slots = try solution.runner_up()
  edges = choices.edges_of(slots)
  proof arcs_as_tree(self, choices, slots, edges)
  prove every rival: [Int?] {
    if @permits(rival) and rival != best { @permits(edges) and @total(edges) <= @total(rival) }
  } by {
    order_is_kept(self, choices, slots, edges, rival)
  }

  if @has_too_many_roots(edges) { none } else { @tree_of(edges) }
}

fn Problem.has_too_many_roots(self, edges: [Int?]) -> Bool {
  @roots is :free and edges.count(edge => edge is none) > 1
}

fn Problem.tree_of(self, take edges: List<Int?>) -> Tree {
  proved require @is_valid(), @permits(edges)
  claim result.edges == old edges and @accepts(result)
  claim never panics

  var total = i128(0)
  for node, incoming in edges {
    total += if incoming is some(edge) {
      @edges[edge].cost
    } else {
      @price(node) else panic("a root has a price")
    }
  }

  parents = edges.map(incoming => incoming.map(edge => @edges[edge].from))
  Tree { edges, parents, total }
}

// What it costs to make a node a root, or none if it can't be one.
internal fn Problem.price(self, node: Int) -> Int? {
  proved require if @roots is :priced(prices) { 0 <= node < prices.size }

  match @roots {
    :fixed(root) => if node == root { 0 } else { none }
    :free => 0
    :priced(prices) => prices[node]
  }
}

internal fn Problem.can_afford(self, edge: Edge) -> Bool {
  if @ceiling is some(most) { edge.cost <= most } else { true }
}

fn Problem.has_node(self, node: Int) -> Bool { 0 <= node < @node_count }

fn Problem.validate(self) fails Invalid {
  claim succeeds == @is_valid()
  claim if fails Invalid(mistake) { @has_mistake(mistake) }
  claim never panics
  claim terminates

  if @edges.find_where(edge => not (@has_node(edge.from) and @has_node(edge.to))) is some(edge) {
    fail :edge_leaves_graph(edge)
  }

  for edge in @required + @forbidden {
    if not 0 <= edge < @edges.size { fail :no_such_edge(edge) }
  }

  match @roots {
    :fixed(root) => if not @has_node(root) { fail :no_such_root(root) }
    :free => {}
    :priced(prices) => if prices.size != @node_count { fail :wrong_price_count(prices.size) }
  }
}
