# arborescence

This Stet package is for programs in which each item has to choose one parent, and the favorite
choices form loops. A sentence analyzer has to decide which word each word depends on. A storage
planner has to decide whether to keep each version of a file whole, or as the changes from another.

You give the package every possible choice as a directed edge with a cost. It picks one incoming
edge for each node, so that everything hangs from a root at the least total cost. It uses Edmonds'
loop-contracting algorithm, and it can also give you the runner-up, or rank the cheapest trees.

## Finding the cheapest tree

Make a program, and add the package to it. Adding it can take about a minute, because Stet proves
again that the package can't panic.

```sh
stet new planner tool empty
cd planner
stet add PATH/TO/THIS/FOLDER trees/arborescence
```

Put this in src/main.stet, and run it with `stet run`. The comments show what it prints.

```stet
import trees/arborescence { Edge, NoTree, Problem }

fn main() {
  // Nodes 1 and 2 would each rather hang from the other than from the root.
  edges: List<Edge> = [
    Edge { from: 0, to: 1, cost: 10 },
    Edge { from: 0, to: 2, cost: 11 },
    Edge { from: 1, to: 2, cost: 5 },
    Edge { from: 2, to: 1, cost: 1 },
  ]

  problem = Problem { node_count: 3, edges, roots: :fixed(0) }
  tree = arborescence.cheapest(problem)
  Console.print("{tree.parents} costs {tree.total}")  // [none, some(2), some(0)] costs 12

  if arborescence.best_two(problem).runner_up is some(other) {
    Console.print("{other.parents} costs {other.total}")  // [none, some(0), some(1)] costs 15
  }

  // This passes over the edge that costs 11.
  modest = arborescence.cheapest(Problem { ..problem, ceiling: 10 })
  Console.print("{modest.parents} costs {modest.total}")  // [none, some(0), some(1)] costs 15

  _ = arborescence.cheapest(Problem { ..problem, required: [2, 3] }) catch NoTree(reason) {
    Console.print("{reason}")  // the required edges [3, 2] form a loop
  }
}
```

For a longer example, run `stet run demo/main.stet` in the package's folder. It ranks the readings
of a sentence, and plans how to store a file's versions.

## Stating a problem

Nodes are numbered from 0, and an edge is named by its position in `edges`. An edge lets `from` be
the parent of `to`. A cost or a price is any Int, so to find the highest score, negate your scores.
Parallel edges are fine, and an edge from a node to itself is never picked.

| `roots` | Which nodes go without a parent |
|-|-|
| `:fixed(node)` | This node is the only root. |
| `:free` | There's one root, which is whichever node gives the lowest total. |
| `:priced(prices)` | There may be many. Each adds its entry in `prices`, and a node whose entry is `none` can't be one. |

Three more fields are optional:
- `required` lists edges that the tree has to have. A required edge displaces every other edge to
  its node, and keeps that node from being a root.
- `forbidden` lists edges that the tree can't have. In either list, naming an edge twice is the same
  as naming it once.
- `ceiling` is the most that an edge may cost, and may be any Int. Dearer edges are passed over, and
  all edges keep their numbers. It doesn't limit a root's price or a tree's total.

## Answers and refusals

`cheapest(problem)` returns a `Tree`. Its `edges` and `parents` have each node's incoming edge and
parent, or `none` for a root, and `roots()` lists the roots. Its `total` is an i128, so it's exact
whatever the costs are. Which of several tied trees you get isn't promised.

`best_two(problem)` returns that tree as `best`. Its `runner_up` is the cheapest tree that differs
in any edge, even a parallel one, or `none` if there's no other. The two may tie.

Every call fails with `Invalid` if the problem has the wrong number of prices, or mentions a node or
an edge that it doesn't have, even in an edge that's passed over. A valid problem that has no tree
fails with `NoTree`, which names a clash if there is one:

| `NoTree` | What it names |
|-|-|
| `:clash(clash)` | Required edges that are `:also_forbidden` or `:over_ceiling`, lead to the fixed root (`:enters_root`), have the `:same_target` or form a `:cycle`. |
| `:unreachable(nodes)` | All the nodes that no possible root has a path to. |
| `:no_common_root(groups)` | With a free root, the smallest groups of nodes that can't be reached from outside. Each would need its own root. |

A path can't use an edge that's forbidden, above the ceiling or displaced by a required one. Nodes
are named in rising order, and groups in the order of their lowest nodes.

## Ranking

`rank` lists a problem's cheapest trees, in order.

```stet
import trees/arborescence { Edge, Problem }

fn main() {
  // The last two edges are one link with two labels.
  rows = [(0, 1, 10), (0, 2, 11), (1, 2, 5), (2, 1, 1), (2, 1, 2)]
  edges = rows.map(((from, to, cost)) => Edge { from, to, cost })
  problem = Problem { node_count: 3, edges, roots: :fixed(0) }

  ranking = arborescence.rank(problem, count: 50)
  Console.print("{ranking.trees.map(tree => tree.total)}")  // [12, 13, 15, 21]

  near = arborescence.rank(problem, count: 50, margin: 3, differ_by: :parents)
  Console.print("{near.trees.map(tree => tree.total)}")  // [12, 15]
  if near.next_total is some(total) {
    Console.print("the next costs {total}")  // the next costs 21
  }
}
```

| Argument | What it means |
|-|-|
| `count` | This is the most trees to list. It may be 0, or `Int.max_value()` to go by the margin alone. |
| `margin` | If you give one, a tree is listed only if its total is at most the best total plus this. It's an i128, like a total. |
| `differ_by: :edges` | This is the default. Two trees differ if any node has a different incoming edge. |
| `differ_by: :parents` | Two trees differ only if some node has a different parent, or is a root in just one. Each choice of parents counts once, as the cheapest tree that has them. Use this when parallel edges are the labels of one link. |

The `Ranking` has the `trees` and the `next_total`. That's the total of the cheapest tree that
differs from all those listed, whatever the limits were, or `none` if you have them all.

A negative count or margin fails with `Invalid`, after the problem's own mistakes and before any
`NoTree`. Otherwise `rank` is refused just as `cheapest` is, even for a count of 0.

## Time and memory

With m edges and nodes in all, `cheapest` and `best_two` take O(m log² m) time at worst, and O(m)
memory. Nothing recurses, so depth is no problem. `best_two` takes 1 to 2 seconds for a complete
graph of 2,000 nodes, and 3 to 12 seconds and 800 MB for a million nodes with five million random
edges.

A ranking's time and memory follow the trees that it lists, and not the count. By edges, each tree
takes about as long as two calls of `best_two`. By parents, a ranking takes about as long as it
would with one edge on each link, plus a few calls of `best_two`, so you needn't thin the labels
yourself. It needs the memory that `best_two` does, two copies of the problem, and a few times the
size of the listed trees. Even a margin of 0 can take in a vast number of tied trees.

Every number below `node_count` is a node, so renumber sparse ids first. Only memory limits the
number of nodes, and running out stops the program, so put a limit on one that comes from outside.

## What is proved

These hold for every problem, count and margin. rules.stet defines their terms.
- Every call ends, and never panics unless it runs out of memory.
- Every tree that you get is permitted. That means that each node except a root has exactly one
  parent, and following parents always ends at a root. The tree has all the required edges, none
  that's forbidden or above the ceiling, and only the roots that you allowed.
- A tree's total is what its edges and roots cost, and `roots()` lists just its roots, in order.
- No permitted tree costs less than the best one. The runner-up is another tree, and only the best
  can cost less. It's `none` only if there's no other.
- A call is refused just when what you gave it is invalid, or no tree is permitted. The refusal is of
  the kind described above, and what it names really is the cause.
- No two trees in a ranking are the same in the way that you chose. By parents, each is the cheapest
  tree that has its parents.
- A ranking skips nothing. Its totals never fall, and a permitted tree that differs from all those
  listed costs at least as much as the last. The next total is exactly the lowest of those.
- A ranking keeps within the count and the margin, and stops only at one of them or when no
  different tree is left. Raising either only adds trees at the end, even among ties.
- The three calls give the same best tree, even in a tie, and a ranking by edges has the runner-up
  second. Unless a ranking's limit is negative, they also give the same refusal.
- A ceiling that no edge exceeds changes no tree and no next total, even among ties, and the same
  problems are refused.

Before it answers, the package also works out a total that no tree can beat, and checks that its
best tree costs just that. The proof that no tree is cheaper rests on this check, which runs on
every call, and is itself proved to pass.

## What is only tested

- Time and memory are tested on large problems of many shapes. That would catch work that grows with
  the square of the size, or a ranking by parents that labels slow down. A slowdown of a few times
  would pass.
- The proofs are only as good as the terms in rules.stet. So the answers to random problems of up to
  6 nodes, and rankings of up to 5, are compared with a separate model that tries every tree.
  Refusals and runner-ups are also checked on problems of up to 30 nodes.
- Tests check the text of each refusal, that naming a required or forbidden edge twice changes
  nothing, and that a ceiling that no edge exceeds leaves a refusal's reason the same.
- Scripts test that the examples above run as shown, and that a program which imports the package
  can rely on the proofs, even if it says `must not panic` or `must terminate`.

## Using a published release

If the package was published to the folder DIR, add the line `source trees DIR` to your
package.stet, and run `stet add trees/arborescence LABEL` with the release's label.

Your program proves again whichever of the package's claims it relies on. To save that time, write
`trusted` at the end of the package's entry in package.stet. The program then assumes all that each
call promises. That also gives the package all of your program's rights, though it uses none.

If a proof of your own compares one call with another, you may have to leave out `trusted`. For
instance, the lemmas `idle_ceiling_changes_no_tree` and `idle_ceiling_changes_no_ranking` say that a
ceiling that no edge exceeds changes no answer. With `trusted`, you can use them only for
`cheapest`. The claims in proved.stet are proved for the package alone, and can't be imported.

## For maintainers

| Where | What's there |
|-|-|
| arborescence.stet, rules.stet | The three calls, and the terms of their claims |
| proved.stet, idle_ceiling.stet | Harms that can't happen, and proofs that compare calls |
| solver/ | The algorithm, with its lemmas in solver/lemmas/ |
| arborescence.tests, tests/ | The tests, by subject, and the slow model |
| test/ | The timing programs, whose limits are at their tops, and a check of an importer |
| slow/ | The checks of importers and of publishing that take minutes |
| callers/ | The programs that those checks prove, as an importer would |

Run `sh .ci/run` after any change. After changing a claim, also run `sh slow/importer.sh` and
`sh slow/publish.sh`, since a proof can pass here and fail for an importer. To publish, run
`stet publish DIR arborescence LABEL`.
