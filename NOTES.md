# Notes

## Open questions about the spec
- May a program that marks the release `trusted` lose a proof that compares calls? Before releases
  could be assumed, it could prove that a ranking begins with the other calls' trees, that a higher
  limit only adds trees, and that an idle ceiling changes no runner-up. Now it has to leave out
  `trusted` for those, and I found no wording that avoids it. I took them to be the claims that "may
  stay proved for the package alone", and not a breach of "can rely on as much as it can today".

## Rules that must always hold
1. Every node except a root has exactly one parent, and following parents always ends at a root.
2. My tree has every edge that I required, none that I forbade, and only the roots that I allowed.
3. The total is exactly what my tree's edges and roots cost, and no permitted tree costs less.
4. I'm told that there's no tree only when there is none, and the nodes or required edges that are
   named really are the cause.
5. The runner-up is a different permitted tree, and only the best tree can cost less. It's missing
   only when there is no other tree.
6. Every call ends with an answer or a refusal, and never panics while there's memory.
7. Every tree in a ranking is permitted and has its exact total, and no two are the same in the way
   that I chose.
8. A ranking skips nothing. Totals never fall, and a permitted tree that differs from all those
   listed costs at least as much as the last. The next total is exactly the lowest of those.
9. No tree that I'm given has an edge that costs more than the ceiling.
10. A ceiling that no edge exceeds changes nothing in the answer, even among tied trees.
11. By parents, the time that each further tree takes doesn't grow with the number of labels on a
    link.

## Other rules that a user would notice
- The same problem always gets the same answer, but which of several tied trees wins isn't promised.
- An invalid problem is reported before a clash, and a clash before unreachable nodes. If there are
  several clashes, only one is named.
- Listing an edge twice as required, or twice as forbidden, is the same as listing it once.
- Nodes are named in rising order, and groups in the order of their lowest nodes.
- A graph with no nodes has the empty tree, whose total is 0, unless its root is fixed.
- A required edge from a node to itself is a clash, since it's a loop of one edge.
- With a free root, a refusal names the smallest groups of nodes that can't be reached from outside.
- The runner-up may tie with the best tree, or differ from it only by a parallel edge.
- Each node has its own price, and one with no price can't be a root.
- Nodes that a required edge cuts off are named as unreachable, without the edge.
- The number of nodes has no limit but memory.
- A ranking stops only at the count, at the margin, or when no different tree is left. A tree is
  within the margin if its total is at most the best total plus the margin, exactly.
- By edges, two trees differ if any node has a different incoming edge. By parents, they differ only
  if some node has a different parent or is a root in just one, and each choice of parents counts
  once, as the cheapest permitted tree that has them.
- A ranking begins with the very tree that `cheapest` gives. By edges, the runner-up comes second.
- Raising the count or the margin only adds trees at the end, even among tied trees.
- A count of 0 lists nothing, and its next total is the best total.
- A negative count or margin is invalid. It's reported after the problem's own mistakes and before a
  clash, and the count before the margin. Otherwise a ranking is refused just as `cheapest` is.
- A ranking's time and memory follow the trees that it lists, and not the count. By edges, each
  takes about as long as a few runner-ups. By parents, the call takes about as long as it would with
  one edge on each link, plus a few runner-ups of the whole problem.
- An edge that costs more than the ceiling is passed over, by trees, next totals and paths alike.
  One that costs exactly the ceiling stays, and all edges keep their numbers.
- The ceiling may be any Int, and doesn't limit a root's price or a tree's total.
- An edge that's passed over still makes the problem invalid if one of its ends isn't a node.
- A required edge that costs more than the ceiling is a clash, `:over_ceiling`. It isn't passed
  over, since a tree without it would break rule 2.
- Publishing prints no errors, and a program that trusts the release assumes what the three calls
  promise about their answers, their refusals, ending and not panicking.
