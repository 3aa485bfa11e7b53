# Notes

## Open questions about the spec
- **Which nodes are unreachable when the root is chosen freely?** That depends on the root, so the
  answer doesn't pick one. It lists the smallest groups of nodes that can't be reached from outside
  the group. There are at least two, and each would need a root of its own.
- **May the runner-up tie with the best tree?** Yes. It's the cheapest other tree, where two trees
  differ if any node has a different incoming edge, even one from the same parent.
- **Is "a price each" one price, or one for each node?** One for each node, which covers both. A
  node with no price can't be a root.
- **Should a required edge be named when it cuts nodes off?** It isn't. With the root 0 and the edges
  0→1, 1→2 and 2→1, requiring 2→1 displaces the only way in. The answer is that no root can reach 1
  and 2, though the graph has a path to both. Naming the edge too would change `NoTree`.
- **Should a huge `node_count` be refused?** It isn't, since the spec gives no limit. A count such as
  10¹² runs out of memory and stops the program, even with one edge.

## Rules that must always hold
1. Every node except a root has exactly one parent, and following parents always ends at a root.
2. My tree has every edge that I required, none that I forbade, and only the roots that I allowed.
3. The total is exactly what my tree's edges and roots cost, and no permitted tree costs less.
4. I'm told that there's no tree only when there is none, and the nodes or required edges that are
   named really are the cause.
5. The runner-up is a different permitted tree, and only the best tree can cost less. It's missing
   only when there is no other tree.
6. Every call ends with an answer or a refusal, and never panics while there's memory.

## Other rules that a user would notice
- The same problem always gets the same answer, but which of several tied trees wins isn't promised.
- An invalid problem is reported before a clash, and a clash before unreachable nodes. If there are
  several clashes, only one is named.
- Listing an edge twice as required, or twice as forbidden, is the same as listing it once.
- Nodes are named in rising order, and groups in the order of their lowest nodes.
- A graph with no nodes has the empty tree, whose total is 0, unless its root is fixed.
- A required edge from a node to itself is a clash, since it's a loop of one edge.
