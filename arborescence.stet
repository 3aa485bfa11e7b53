// Finds the cheapest directed tree in a graph, also called its minimum spanning arborescence.
//
// Nodes are numbered from 0, and an edge is named by its position in the problem's list.

pub module

import ./solver/choices { Choices }
import ./solver/contraction { Contraction }

// Lets `from` be the parent of `to`. The cost may be negative.
pub data Edge { from: Int, to: Int, cost: Int }

// Which nodes may go without a parent.
pub type Roots =
  | fixed(Int)  // This node is the only root.

pub data Problem { node_count: Size, edges: List<Edge>, roots: Roots }

pub data Tree {
  edges: List<Int?>,    // Each node's incoming edge, or none for a root.
  parents: List<Int?>,  // Each node's parent, or none for a root.
  total: i128,          // The cost of the edges. It's exact, even if it's too large for an Int.
}

// Why a problem has no tree.
pub type NoTree =
  | unreachable(List<Int>)  // No path leads from a root to these nodes.

NoTree is Shown {
  fn text(self) -> Text {
    match self {
      :unreachable(nodes) => "no root can reach the nodes {nodes}"
    }
  }
}

// The problem refers to a node or an edge that it doesn't have.
pub type Invalid =
  | edge_leaves_graph(Int)  // An end of this edge isn't a node.
  | no_such_root(Int)

Invalid is Shown {
  fn text(self) -> Text {
    match self {
      :edge_leaves_graph(edge) => "an end of edge {edge} isn't a node"
      :no_such_root(node) => "the root {node} isn't a node"
    }
  }
}

// Returns a tree with the lowest total.
pub fn cheapest(problem: Problem) -> Tree fails Invalid | NoTree {
  problem.validate()
  choices = Choices.of(problem)
  unreachable = choices.unreachable_nodes()
  if not unreachable.is_empty() { fail NoTree.unreachable(unreachable) }
  problem.tree_of(choices.edges_of(Contraction.of(choices).reopen()))
}

fn Problem.tree_of(self, take edges: List<Int?>) -> Tree {
  var total = i128(0)
  for incoming in edges {
    if incoming is some(edge) { total += @edges[edge].cost }
  }

  parents = edges.map(incoming => incoming.map(edge => @edges[edge].from))
  Tree { edges, parents, total }
}

fn Problem.has_node(self, node: Int) -> Bool { 0 <= node < @node_count }

fn Problem.validate(self) fails Invalid {
  if @edges.find_where(edge => not (@has_node(edge.from) and @has_node(edge.to))) is some(edge) {
    fail :edge_leaves_graph(edge)
  }

  match @roots {
    :fixed(root) => if not @has_node(root) { fail :no_such_root(root) }
  }
}
