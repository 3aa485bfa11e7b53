# arborescence

Finds the cheapest directed tree in a graph. It picks one incoming edge for each node, so that
everything hangs from a root at the least total cost, by Edmonds' loop-contracting algorithm.

Add the package with `stet add PATH/TO/THIS/FOLDER trees/arborescence`, and then:

```stet
import trees/arborescence { Edge, NoTree, Problem }

fn main() {
  // Nodes 1 and 2 would each rather hang from the other than from the root.
  edges: List<Edge> = [
    Edge { from: 0, to: 1, cost: 10 },
    Edge { from: 0, to: 2, cost: 11 },
    Edge { from: 1, to: 2, cost: 5 },
    Edge { from: 2, to: 1, cost: 1 },
  ]

  problem = Problem { node_count: 3, edges, roots: :fixed(0) }
  tree = arborescence.cheapest(problem)
  Console.print("{tree.parents} costs {tree.total}")  // [none, some(2), some(0)] costs 12

  if arborescence.best_two(problem).runner_up is some(other) {
    Console.print("{other.parents} costs {other.total}")  // [none, some(0), some(1)] costs 15
  }

  _ = arborescence.cheapest(Problem { ..problem, required: [2, 3] }) catch NoTree(reason) {
    Console.print("{reason}")  // the required edges [3, 2] form a loop
  }
}
```

demo/main.stet parses a sentence and plans how to store a file's versions. Build it with
`stet build demo/main.stet -o tmp/demo`.

## Problems and answers

Nodes are numbered from 0, and an edge is named by its position in `edges`. A cost or a price is any
Int, so to find the highest score, negate your scores. Parallel edges are fine, and an edge from a
node to itself is never picked. `required` and `forbidden` are optional lists of edges.

| `roots` | Which nodes go without a parent |
|-|-|
| `:fixed(node)` | Just this one. |
| `:free` | Just one, whichever gives the lowest total. |
| `:priced(prices)` | Any number. Each root adds its entry in `prices`, and a node whose entry is `none` can't be one. |

`cheapest(problem)` returns a `Tree`. Its `edges` and `parents` have each node's incoming edge and
parent, or `none` for a root, and `roots()` lists the roots. Its `total` is an i128, so it's exact
whatever the costs are. `best_two(problem)` returns that tree as `best`, and as `runner_up` the
cheapest one that differs in any edge, or `none` if there's no other. The two may tie.

Both calls fail with `Invalid` if the problem mentions a node or an edge that it doesn't have, or has
the wrong number of prices. They fail with `NoTree` if no tree is permitted:

| `NoTree` | What it names |
|-|-|
| `:unreachable(nodes)` | All the nodes that no possible root has a path to. |
| `:no_common_root(groups)` | With a free root, the smallest groups of nodes that can't be reached from outside. Each would need its own root. |
| `:clash(clash)` | Required edges that are `:also_forbidden`, lead to the fixed root (`:enters_root`), have the `:same_target` or form a `:cycle`. |

A path can't use a forbidden edge. A required edge displaces every other edge to its node, and keeps
that node from being a root, so it can make nodes unreachable.

With m edges and nodes in all, a call takes O(m log² m) time at worst, and O(m) memory.
Nothing recurses, so depth is no problem. `best_two` takes about a second for a complete graph of
2,000 nodes, and about 6 seconds and 850 MB for a million nodes with five million random edges.

## How far you can trust it

**Proved,** for every call that returns or fails. rules.stet defines the terms.
- Every node except a root has exactly one parent, and following parents always ends at a root.
- A tree has all the required edges, no forbidden ones, and only the roots that you allowed.
- Its total is what its edges and roots cost, and no permitted tree has a lower one.
- The runner-up is another permitted tree, and only the best tree can cost less. It's `none` only if
  there's no other.
- A call fails with `Invalid` exactly when the problem is invalid, and with `NoTree` exactly when
  it's valid and no tree is permitted.

**Checked on every call.** The proofs about trees don't cover the contraction itself. They cover a
check of its answer, which tests that it's a tree and that it meets a lower bound on all trees
(solver/tolls.stet). A wrong answer would panic, and would never be returned.

**Only tested:** that calls finish and don't panic, that a failure names the right nodes or edges,
that both calls pick the same best tree in a tie, and the speed. Random problems of up to 6 nodes are
compared with a model that tries every tree. Those of up to 30 have their runner-up compared with one
more solve for each edge, and a script runs problems of 100,000 nodes.
