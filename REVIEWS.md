# Reviews

## 2027-01-07, of b0e3b58: no bug found

### What I tried
All of it went through a separate program that added the package with `stet add`.
- 40,000 random problems of up to 7 nodes, against a new brute force in Python. They mixed the three
  kinds of root, ceilings, required and forbidden edges, ties, costs at both ends of Int, invalid
  input, and counts and margins from negative to huge. Every total, ranking, next total and list of
  named nodes agreed, and every tree was permitted. For a clash, I checked only that there's no tree.
- Large graphs through `best_two`: complete ones of 2,000 nodes with eight patterns of cost, and
  random graphs, bands, grids, stars and cubes with up to 6 million edges. None took over 6 seconds
  or 850 MB. Ties, and a ceiling, made little difference.
- Long rankings: all 2,097,152 trees of a complete graph of 8 nodes, and a ranking whose decisions
  go 100,000 deep. Neither panicked, and memory kept to what README.md says.
- The demo, slow/importer_ranking.sh, and `stet prove deps` in the importing program. All passed.

### For the owner to decide
README.md or NOTES.md gives each of these, so I don't count them as bugs.
1. **A required edge above the ceiling is refused, and not passed over.** The ticket's graph A, with
   edge 1 required and a ceiling of 10, gives "the required edge 1 costs more than the ceiling".
   Passing it over would give [–, 0, 2] at 15. This is the open question in NOTES.md. Refusing seems
   the safer answer to me.
2. **A refusal doesn't name a required edge that cuts nodes off.** Take the fixed root 0 and the
   edges 0→1, 1→2 and 2→1, and require the last. The answer is "no root can reach the nodes [1, 2]",
   though the caller can see the edge 0→1. Nothing points to the requirement, which is the cause.
3. **A huge `node_count` stops the calling program.** With 2^50 nodes and one edge, it exits with
   "The program ran out of memory", and not with a refusal. Using sparse ids as nodes would do that.
4. **A margin alone puts no useful limit on tied trees.** A complete graph of 8 nodes with a free
   root and equal costs has 2,097,152 best trees, and listing them took 26 seconds and 460 MB. With
   10 nodes there would be a billion.
5. **Each listed tree pays for the whole problem again.** Ranking 100 nodes by parents, for 100
   trees, took 4 seconds with 50 labels on each link and 0.3 with one, though only the cheapest label
   can be picked. Listing all 100,000 parallel edges between two nodes took nearly 10 minutes on a
   busy machine, and 10,000 took 3 seconds.
