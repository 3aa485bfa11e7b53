# arborescence

Finds the cheapest directed tree in a graph. It picks one incoming edge for each node, so that
everything hangs from a root at the least total cost, by Edmonds' loop-contracting algorithm.

Add the package with `stet add PATH/TO/THIS/FOLDER trees/arborescence`, and then:

```stet
import trees/arborescence { Edge, NoTree, Problem }

fn main() {
  // Nodes 1 and 2 would each rather hang from the other than from the root.
  edges: List<Edge> = [
    Edge { from: 0, to: 1, cost: 10 },
    Edge { from: 0, to: 2, cost: 11 },
    Edge { from: 1, to: 2, cost: 5 },
    Edge { from: 2, to: 1, cost: 1 },
  ]

  problem = Problem { node_count: 3, edges, roots: :fixed(0) }
  tree = arborescence.cheapest(problem)
  Console.print("{tree.parents} costs {tree.total}")  // [none, some(2), some(0)] costs 12

  if arborescence.best_two(problem).runner_up is some(other) {
    Console.print("{other.parents} costs {other.total}")  // [none, some(0), some(1)] costs 15
  }

  _ = arborescence.cheapest(Problem { ..problem, required: [2, 3] }) catch NoTree(reason) {
    Console.print("{reason}")  // the required edges [3, 2] form a loop
  }
}
```

demo/main.stet parses a sentence and plans how to store a file's versions. Build it with
`stet build demo/main.stet -o tmp/demo`.

## Problems and answers

Nodes are numbered from 0, and an edge is named by its position in `edges`. A cost or a price is any
Int, so to find the highest score, negate your scores. Parallel edges are fine, and an edge from a
node to itself is never picked. `required` and `forbidden` are optional lists of edges.

| `roots` | Which nodes go without a parent |
|-|-|
| `:fixed(node)` | Just this one. |
| `:free` | Just one, whichever gives the lowest total. |
| `:priced(prices)` | Any number. Each root adds its entry in `prices`, and a node whose entry is `none` can't be one. |

`cheapest(problem)` returns a `Tree`. Its `edges` and `parents` have each node's incoming edge and
parent, or `none` for a root, and `roots()` lists the roots. Its `total` is an i128, so it's exact
whatever the costs are. `best_two(problem)` returns that tree as `best`, and as `runner_up` the
cheapest one that differs in any edge, or `none` if there's no other. The two may tie.

Both calls fail with `Invalid` if the problem mentions a node or an edge that it doesn't have, or has
the wrong number of prices. They fail with `NoTree` if no tree is permitted:

| `NoTree` | What it names |
|-|-|
| `:unreachable(nodes)` | All the nodes that no possible root has a path to. |
| `:no_common_root(groups)` | With a free root, the smallest groups of nodes that can't be reached from outside. Each would need its own root. |
| `:clash(clash)` | Required edges that are `:also_forbidden`, lead to the fixed root (`:enters_root`), have the `:same_target` or form a `:cycle`. |

A path can't use a forbidden edge. A required edge displaces every other edge to its node, and keeps
that node from being a root, so it can make nodes unreachable.

With m edges and nodes in all, a call takes O(m log² m) time at worst, and O(m) memory.
Nothing recurses, so depth is no problem. `best_two` takes 1 to 2 seconds for a complete graph of
2,000 nodes, and 3 to 12 seconds and 800 MB for a million nodes with five million random edges.

Every number below `node_count` is a node, so renumber sparse ids first. Limit a count that comes
from outside, since one that's too large for memory stops the program.

## How far you can trust it

**Proved,** for every problem, of both `cheapest` and `best_two`. rules.stet defines the terms.
- A call always ends, and never panics unless it runs out of memory. So a valid problem that has a
  tree gets one.
- Every node except a root has exactly one parent, and following parents always ends at a root.
- A tree has all the required edges, no forbidden ones, and only the roots that you allowed.
- `roots()` lists just the nodes that have no parent, once each, in rising order.
- A tree's total is what its edges and roots cost, and no permitted tree has a lower one.
- The runner-up is another permitted tree, and only the best tree can cost less. It's `none` only if
  there's no other.
- Both calls pick the same best tree, even in a tie, or else give the same refusal.
- A call fails with `Invalid` exactly when the problem is invalid, and what it names really is
  missing or miscounted.
- A call fails with `NoTree` exactly when the problem is valid and no tree is permitted. The reason
  is a clash exactly when some required edges clash, and:
  - The edges of a `:clash` are required, and clash in the way that it says. A `:cycle` lists its
    edges in order, once each.
  - `:unreachable` names all the nodes that no possible root has a path to, and no others.
  - `:no_common_root` only comes with a free root. It names all the smallest groups that can't be
    reached from outside, and there are at least two.
  - Nodes are in rising order, and groups in the order of their lowest nodes.

The proofs stop at the values that the calls return. They don't say which of several tied trees,
clashes or mistakes you get, or how long a call takes.

**Checked on every call as well.** The contraction's answer is tested for being a tree that meets a
lower bound on all trees (solver/tolls.stet), and the proof that none is cheaper rests on that. The
search is proved to pass that test every time (solver/soundness.stet says what it promises).

**Only tested:**
- Time and memory. test/large.stet runs nine shapes of problem, three of which are refused, with
  200,000 to 600,000 nodes and edges in all. Each has to finish in the time that sorting 80 numbers
  takes for each node and edge, under a cap of 500 bytes for each. That catches work that grows with
  the square of the size, but a slowdown of a few times would pass.
- That a program which imports the package can rely on these proofs, even if it says
  `must not panic` or `must terminate`. test/importer.sh proves the example above in a new project,
  and a caller that passes on any problem.
- The text of a refusal.
- That listing an edge twice changes nothing in the answer.
- That rules.stet says what the spec means. Random problems of up to 6 nodes are compared with a
  separate model that tries every tree. Those of up to 30 have their refusals compared with it, and
  their runner-up with one more solve for each edge.
