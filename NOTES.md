# Notes

## Open questions about the spec
None.

## Rules that must always hold
1. Every tree that I'm given is permitted. Each node except a root has exactly one parent, and
   following parents always ends at a root. It has every edge that I required, none that I forbade,
   none that costs more than the ceiling, and only the roots that I allowed.
2. A tree's total is exactly what its edges and roots cost.
3. No cheaper tree is skipped. No permitted tree costs less than the best one, and only the best can
   cost less than the runner-up. A ranking's totals never fall, and a tree that differs from all
   those listed costs at least as much as the last. The next total is exactly the lowest of those.
4. No tree is given twice. The runner-up differs from the best tree, and no two trees in a ranking
   are the same in the way that I chose.
5. I'm told that there's no tree, no runner-up or no next total only when there is none. The nodes
   or required edges that a refusal names really are the cause.
6. Every call ends with an answer or a refusal, and never panics while there's memory.
7. A ceiling that no edge exceeds changes nothing in the answer, even among tied trees.
8. By parents, the time that each further tree takes doesn't grow with the number of labels on a
   link.

## Other rules that a user would notice
- The same problem always gets the same answer, even among tied trees.
- A refusal gives one reason. If the count and the margin are both negative, it names the count.
- A graph with no nodes has the empty tree, whose total is 0. With a fixed root, it's invalid.
- A required edge from a node to itself is a clash, since it's a loop of one edge.
- Nodes that a required edge cuts off are named as unreachable, without the edge.
- Publishing the package prints no errors.
