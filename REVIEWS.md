# Reviews

## 2027-01-07, of b0e3b58: no bug found

### What I tried
All of it went through a separate program that added the package with `stet add`.
- 40,000 random problems of up to 7 nodes, against a new brute force in Python. They mixed the three
  kinds of root, ceilings, required and forbidden edges, ties, costs at both ends of Int, invalid
  input, and counts and margins from negative to huge. Every total, ranking, next total and list of
  named nodes agreed, and every tree was permitted. For a clash, I checked only that there's no tree.
- Large graphs through `best_two`: complete ones of 2,000 nodes with eight patterns of cost, and
  random graphs, bands, grids, stars and cubes with up to 6 million edges. None took over 6 seconds
  or 850 MB. Ties, and a ceiling, made little difference.
- Long rankings: all 2,097,152 trees of a complete graph of 8 nodes, and a ranking whose decisions
  go 100,000 deep. Neither panicked, and memory kept to what README.md says.
- The demo, slow/importer_ranking.sh, and `stet prove deps` in the importing program. All passed.

### For the owner to decide
README.md or NOTES.md gives each of these, so I don't count them as bugs.
1. **A required edge above the ceiling is refused, and not passed over.** The ticket's graph A, with
   edge 1 required and a ceiling of 10, gives "the required edge 1 costs more than the ceiling".
   Passing it over would give [–, 0, 2] at 15. This is the open question in NOTES.md. Refusing seems
   the safer answer to me.
2. **A refusal doesn't name a required edge that cuts nodes off.** Take the fixed root 0 and the
   edges 0→1, 1→2 and 2→1, and require the last. The answer is "no root can reach the nodes [1, 2]",
   though the caller can see the edge 0→1. Nothing points to the requirement, which is the cause.
3. **A huge `node_count` stops the calling program.** With 2^50 nodes and one edge, it exits with
   "The program ran out of memory", and not with a refusal. Using sparse ids as nodes would do that.
4. **A margin alone puts no useful limit on tied trees.** A complete graph of 8 nodes with a free
   root and equal costs has 2,097,152 best trees, and listing them took 26 seconds and 460 MB. With
   10 nodes there would be a billion.
5. **Each listed tree pays for the whole problem again.** Ranking 100 nodes by parents, for 100
   trees, took 4 seconds with 50 labels on each link and 0.3 with one, though only the cheapest label
   can be picked. Listing all 100,000 parallel edges between two nodes took nearly 10 minutes on a
   busy machine, and 10,000 took 3 seconds.

## 2027-01-07, of 30dafa6: no bug found

### What I tried
I looked where the review above didn't, again from programs that added the package.
- 4,000 problems of 8 to 70 nodes, which is too many to try every tree, against a new solver in
  Python. It checked the best total, the runner-up, both rankings with their next totals, and the
  nodes or edges that each refusal names, with about 1,400 clashes of all five kinds. All agreed.
- The same problems with the dear edges forbidden by hand in place of the ceiling. The answers were
  the very same, even among ties, apart from required edges above the ceiling. The package from
  before the ceiling (c8d99be) gave those answers too, and was about as fast on three large graphs.
- Other builds of a caller. JavaScript, WebAssembly and development builds printed just what the
  native one did, for 2,000 of those problems, 100,000 nested loops, refusals that name up to
  300,000 nodes, and rankings whose decisions go 12,000 deep.
- Both ways of ranking on eight shapes with 1 to 4 million edges, among them a ceiling that passes
  over 99% of the edges, and one edge repeated two million times. Each tree took at most about three
  calls of `best_two`, or five for a lone tree by parents, and no run took over 720 MB. Four tasks
  that ranked one problem at once all got the answer that a lone call did.
- Shipping: `stet release --scripts` and `stet publish` of the package, `stet add` of the published
  file, and `stet release` of a caller. All passed, and the callers' answers were the same.

### For the owner to decide
Neither gives a wrong answer, so I don't count them as bugs. The five above still stand.
1. **The ceiling can stop an older caller from compiling.** A `match` with an arm for each of the
   four old kinds of `Clash` passes with c8d99be, and now fails with "This match doesn't cover every
   case", even in a program that sets no ceiling. The ticket only promises that stating a problem
   needs no change, and one more arm mends it. It comes with the open question in NOTES.md.
2. **A published release can't spare its users the proofs.** `stet publish` passes, but prints five
   `malformed-claim` errors, for claims in solver/ that use terms from solver/proofs/. It says that
   programs "will have to prove the claims that they rely on". `stet add` of the folder took about a
   minute, and my caller's first release a minute and a half. README.md doesn't mention the wait.
