# arborescence

Finds the cheapest directed tree in a graph. It picks one incoming edge for each node, so that
everything hangs from a root at the least total cost, by Edmonds' loop-contracting algorithm.

Add the package with `stet add PATH/TO/THIS/FOLDER trees/arborescence`. That can take about a
minute, since it proves again that the package can't panic. Then:

```stet
import trees/arborescence { Edge, NoTree, Problem }

fn main() {
  // Nodes 1 and 2 would each rather hang from the other than from the root.
  edges: List<Edge> = [
    Edge { from: 0, to: 1, cost: 10 },
    Edge { from: 0, to: 2, cost: 11 },
    Edge { from: 1, to: 2, cost: 5 },
    Edge { from: 2, to: 1, cost: 1 },
  ]

  problem = Problem { node_count: 3, edges, roots: :fixed(0) }
  tree = arborescence.cheapest(problem)
  Console.print("{tree.parents} costs {tree.total}")  // [none, some(2), some(0)] costs 12

  if arborescence.best_two(problem).runner_up is some(other) {
    Console.print("{other.parents} costs {other.total}")  // [none, some(0), some(1)] costs 15
  }

  // This passes over the edge that costs 11.
  modest = arborescence.cheapest(Problem { ..problem, ceiling: 10 })
  Console.print("{modest.parents} costs {modest.total}")  // [none, some(0), some(1)] costs 15

  _ = arborescence.cheapest(Problem { ..problem, required: [2, 3] }) catch NoTree(reason) {
    Console.print("{reason}")  // the required edges [3, 2] form a loop
  }
}
```

demo/main.stet ranks a sentence's readings, and plans for storing a file's versions. Build it with
`stet build demo/main.stet -o tmp/demo`.

## Problems and answers

Nodes are numbered from 0, and an edge is named by its position in `edges`. A cost or a price is any
Int, so to find the highest score, negate your scores. Parallel edges are fine, and an edge from a
node to itself is never picked. `required` and `forbidden` are optional lists of edges.

`ceiling` is optional too, and may be any Int. Every call passes over an edge that costs more, and
answers for the edges that are left, which keep their numbers. One that costs exactly the ceiling
stays. It doesn't limit a root's price or a tree's total. An edge that's passed over still needs
both its ends to be nodes, and requiring one is a clash.

| `roots` | Which nodes go without a parent |
|-|-|
| `:fixed(node)` | Just this one. |
| `:free` | Just one, whichever gives the lowest total. |
| `:priced(prices)` | Any number. Each root adds its entry in `prices`, and a node whose entry is `none` can't be one. |

`cheapest(problem)` returns a `Tree`. Its `edges` and `parents` have each node's incoming edge and
parent, or `none` for a root, and `roots()` lists the roots. Its `total` is an i128, so it's exact
whatever the costs are. `best_two(problem)` returns that tree as `best`, and as `runner_up` the
cheapest one that differs in any edge, or `none` if there's no other. The two may tie.

Every call fails with `Invalid` if the problem mentions a node or an edge that it doesn't have, or
has the wrong number of prices. It fails with `NoTree` if no tree is permitted:

| `NoTree` | What it names |
|-|-|
| `:unreachable(nodes)` | All the nodes that no possible root has a path to. |
| `:no_common_root(groups)` | With a free root, each group of nodes that can't be reached from outside, and has no smaller such group inside it. Each would need its own root. |
| `:clash(clash)` | Required edges that are `:also_forbidden` or `:over_ceiling`, lead to the fixed root (`:enters_root`), have the `:same_target` or form a `:cycle`. |

A path can't use a forbidden edge, or one above the ceiling. A required edge displaces every other
edge to its node, and keeps that node from being a root, so it can make nodes unreachable.

With m edges and nodes in all, `cheapest` and `best_two` take O(m log² m) time at worst, and O(m)
memory. Nothing recurses, so depth is no problem. `best_two` takes 1 to 2 seconds for a complete
graph of 2,000 nodes, and 3 to 12 seconds and 800 MB for a million nodes with five million random
edges.

Every number below `node_count` is a node, so renumber sparse ids first. Limit a count that comes
from outside, since one that's too large for memory stops the program.

## Ranking

`rank(problem, count, margin: …, differ_by: …)` lists the cheapest trees of any problem.

```stet
import trees/arborescence { Edge, Problem }

fn main() {
  // The last two edges are one link with two labels.
  rows = [(0, 1, 10), (0, 2, 11), (1, 2, 5), (2, 1, 1), (2, 1, 2)]
  edges = rows.map(((from, to, cost)) => Edge { from, to, cost })
  problem = Problem { node_count: 3, edges, roots: :fixed(0) }

  ranking = arborescence.rank(problem, count: 50)
  Console.print("{ranking.trees.map(tree => tree.total)}")  // [12, 13, 15, 21]

  near = arborescence.rank(problem, count: 50, margin: 3, differ_by: :parents)
  Console.print("{near.trees.map(tree => tree.total)}")  // [12, 15]
  if near.next_total is some(total) {
    Console.print("the next costs {total}")  // the next costs 21
  }
}
```

| Argument | What it means |
|-|-|
| `count` | The most trees to list. It may be 0, or `Int.max_value()` to go by the margin alone. |
| `margin` | Optional. A tree is listed only if its total is at most the best total plus this. It's an i128, like a total. |
| `differ_by: :edges` | The default. Two trees differ if any node has a different incoming edge. |
| `differ_by: :parents` | They differ only if some node has a different parent, or is a root in just one. Each choice of parents counts once, as the cheapest permitted tree that has them. Use this when labels are parallel edges. |

The `Ranking` has the `trees`, cheapest first, and the `next_total`. That's the total of the
cheapest tree that differs from all those listed, whatever the limits were, or `none` if you have
them all.

The first tree is the one that `cheapest` gives, and by edges the second is the runner-up. Other
ties come in any order, but raising the count or the margin only adds trees at the end.

A negative count or margin fails with `Invalid`, after the problem's own mistakes and before any
`NoTree`. Otherwise `rank` is refused just as `cheapest` is, even for a count of 0.

By edges, each listed tree takes about as long as two calls of `best_two`. By parents, a ranking
takes about as long as it would with one edge on each link, plus a few calls of `best_two` in all,
so there's no need to thin the labels yourself. Memory is what `best_two` needs, two copies of the
problem, and a few times the size of the listed trees. Neither time nor memory depends on the count,
but a margin of 0 can still take in a vast number of tied trees.

## Using a published release

`stet publish DIR arborescence LABEL` writes a release. A program lists `source trees DIR` in its
package.stet, and runs `stet add trees/arborescence LABEL`. If it then writes `trusted` at the end
of the package's entry there, it assumes the package's claims, and needn't prove them again. That
covers all that `cheapest`, `best_two` and `rank` each promise about their answers and refusals, and
that they end and never panic. It also gives the package all of the program's rights, though it uses
none. Any other program proves the claims that it relies on.

These claims only compare calls or restate those promises, and are proved for the package alone:
- All of proved.stet. Its comparisons are that the three calls agree on the best tree, the runner-up
  and a refusal, that raising a limit only adds trees at the end, that no cheaper tree is missing
  from a shorter ranking, and that a ceiling that no edge exceeds changes no outcome. The rest
  restate the promises in a caller's terms.
- For a program that trusts the release, that such a ceiling changes no runner-up and no ranking.
  Any other program can cite `idle_ceiling_changes_no_tree` and `idle_ceiling_changes_no_ranking`
  for those. Both kinds can cite the first for `cheapest`.

So if your own proof compares calls, leave out `trusted`.

## How far you can trust it

**Proved,** for every problem, of both `cheapest` and `best_two`. rules.stet defines the terms.
- A call always ends, and never panics unless it runs out of memory. So a valid problem that has a
  tree gets one.
- Every node except a root has exactly one parent, and following parents always ends at a root.
- A tree has all the required edges, no forbidden ones, none that costs more than the ceiling, and
  only the roots that you allowed. Any such tree counts as permitted.
- `roots()` lists just the nodes that have no parent, once each, in rising order.
- A tree's total is what its edges and roots cost, and no permitted tree has a lower one.
- The runner-up is another permitted tree, and only the best tree can cost less. It's `none` only if
  there's no other.
- Both calls pick the same best tree, even in a tie, or else give the same refusal.
- A call fails with `Invalid` exactly when the problem is invalid, and what it names really is
  missing or miscounted.
- A call fails with `NoTree` exactly when the problem is valid and no tree is permitted. The reason
  is a clash exactly when some required edges clash, and:
  - The edges of a `:clash` are required, and clash in the way that it says. A `:cycle` lists its
    edges in order, once each.
  - `:unreachable` names all the nodes that no possible root has a path to, and no others.
  - `:no_common_root` only comes with a free root. It names every group that can't be reached from
    outside and has no smaller such group inside it. There are at least two.
  - Nodes are in rising order, and groups in the order of their lowest nodes.

**Proved of `rank`,** for every problem, count and margin, both by edges and by parents.
- It always ends, and never panics unless it runs out of memory.
- Every listed tree is permitted and has its exact total, and no two are the same in the way that
  you chose. By parents, each is the cheapest permitted tree that has its parents.
- Nothing is skipped. Totals never fall, and a permitted tree that differs from all those listed
  costs at least as much as the last. The next total is exactly the lowest of those, and is `none`
  only if there are none.
- The list keeps within the count and the margin, and stops only at one of them or when no different
  tree is left.
- The first tree is the very one that `cheapest` gives. By edges, the second is the very runner-up.
- Raising the count or the margin only adds trees at the end, even among ties.
- An invalid problem gets the refusal that `cheapest` gives. A valid one fails with `Invalid`
  exactly when the count or the margin is negative, and that names a negative one. Otherwise the
  call is refused just when `cheapest` is, and for the same reason.

**Proved of a ceiling that no edge exceeds.** All three calls give the very trees and next total
that they give with no ceiling, even among ties, and refuse the same problems (idle_ceiling.stet
and proved.stet).

The proofs stop at the values that the calls return. They don't say which of several tied trees,
clashes or mistakes you get, or how long a call takes.

**Checked on every call as well.** Before it answers, the package works out a total that no tree can
beat, and checks that its best tree costs just that (solver/tolls.stet). The proof that no tree is
cheaper rests on this check, and the check is proved to pass every time (solver/soundness.stet).

**Only tested:**
- Time and memory. test/large.stet runs ten shapes of problem, four of which are refused, with
  200,000 to 600,000 nodes and edges in all. Each has to finish in the time that sorting 80 numbers
  takes for each node and edge, under a cap of 500 bytes for each. That catches work that grows with
  the square of the size, but a slowdown of a few times would pass.
- A ranking's time and memory. test/large_ranking.stet ranks four shapes of problem, with up to
  10,000 trees, 100,000 nodes or 78,000 parallel edges. Each listed tree may take as long as eight
  calls of `best_two`, under a cap of 500 bytes for each node and edge of the problem and the list.
- That labels don't slow a ranking by parents. test/labeled_ranking.stet ranks graphs with 50 or
  3,000 labels on each link, with each kind of root, and with labels that are dearer, tied,
  forbidden, above the ceiling or displaced. Each may take three times as long as with one edge on
  each link, plus eight calls of `best_two`. It's only proved that the problem which is solved again
  for each tree has at most one edge on each link.
- That a program which imports the package can rely on these proofs, even if it says
  `must not panic` or `must terminate`. test/importer.sh proves the first example above in a new
  project, and callers of `cheapest` and `best_two` that pass on any problem.
  slow/importer.sh does the same for `rank`, and has `stet add` check the package's own
  `must not panic`. That can take over a minute, so `stet test --scripts` leaves it out. Run it by
  hand from this folder after changing a claim.
- That publishing finds no problem, that both examples above can be released from what it writes,
  and that a program which trusts it assumes the three calls' promises. Run slow/publish.sh by hand
  in the same way. It takes a few minutes.
- The text of a refusal.
- That naming an edge twice in `required` or `forbidden` is the same as naming it once. Repeating
  one in `edges` is different: it makes a parallel edge, which can give a runner-up that ties.
- That a ceiling that no edge exceeds leaves a refusal the same, down to which clash it names.
- That rules.stet says what the spec means. Random problems of up to 6 nodes are compared with a
  separate model that tries every tree. Those of up to 30 have their refusals compared with it, and
  their runner-up with one more solve for each edge. Rankings of up to 5 nodes are compared with the
  model's whole list of trees. The small problems and the rankings are tried with a ceiling too.
