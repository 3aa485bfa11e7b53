// Shows that an idle ceiling, which is one that no edge exceeds, changes no answer, even in a tie.
// It's only here for its proofs. Throughout, `capped` is the problem `plain` with such a ceiling.
//
// 1. The two problems have the same trees, and give the solver the very same arcs.
// 2. So `cheapest` and `best_two` give the same trees.
// 3. So a region splits the same way, since that only asks `best_two` about narrower problems
//    (solver/lemmas/idle_ceiling/region.stet).
// 4. So two rankers hand out the same trees in the same order
//    (solver/lemmas/idle_ceiling/ranker.stet).
// 5. By parents, both problems are thinned to the same edges, so step 4 applies to what's left.
// 6. Rankings in the same order stop at the same place, so `rank` gives the same answer.
// 7. So each call refuses both problems or neither (`idle_ceiling_changes_no_outcome`, in
//    proved.stet).
//
// Steps 3 and 4 lie with their modules, whose private names they use. Step 7 can't be proved for
// every importer, so it's among the package's own claims, and those here suppose that calls return.

part of arborescence

// Step 1.
proof fn trees_are_alike(plain: Problem, capped: Problem) {
  require capped.adds_idle_ceiling_to(plain)
  claim every edges: [Int?] { capped.permits(edges) == plain.permits(edges) }
  claim every edges: [Int?] { capped.total(edges) == plain.total(edges) }
}

proof fn arcs_are_alike(plain: Problem, capped: Problem, a: Choices, b: Choices) {
  require capped.adds_idle_ceiling_to(plain), a.restate(plain), b.restate(capped)
  claim identical(a, b)
}

proof fn solutions_are_alike(plain: Problem, capped: Problem) {
  require capped.adds_idle_ceiling_to(plain)
  claim if plain.solve() returns a and capped.solve() returns b { identical(a, b) }

  if plain.solve() returns a and capped.solve() returns b {
    arcs_are_alike(plain, capped, a.choices, b.choices)
  }
}

// Step 2, which importers can cite.
pub proof fn idle_ceiling_changes_no_tree(plain: Problem, capped: Problem) {
  require capped.adds_idle_ceiling_to(plain)
  claim plain.is_valid() == capped.is_valid() and plain.has_tree() == capped.has_tree()
  claim if cheapest(plain) returns a and cheapest(capped) returns b { a == b }
  claim if best_two(plain) returns a and best_two(capped) returns b { a == b }

  // The solver finds the same arcs, and those stand for the same trees.
  solutions_are_alike(plain, capped)
  trees_are_alike(plain, capped)
}

// Step 4, for the rankers that `rank` starts with.
proof fn orders_are_alike(plain: Problem, capped: Problem, best: Tree, at: Int) {
  require capped.adds_idle_ceiling_to(plain), plain.is_valid(), capped.is_valid()
  require plain.is_best(best), capped.is_best(best)
  claim if Ranker.new(plain, best) returns a and Ranker.new(capped, best) returns b {
    if a.tree_at(at) is some(in_a) and b.tree_at(at) is some(in_b) { in_a == in_b }
  }

  if Ranker.new(plain, best) returns a and Ranker.new(capped, best) returns b {
    stay_alike(a, b, at)
  }
}

// Step 5.
proof fn thins_alike(plain: Problem, capped: Problem, best: Tree) {
  require capped.adds_idle_ceiling_to(plain), plain.is_valid()
  require plain.is_best(best), capped.is_best(best)
  claim if Thinned.of(plain, best) returns a and Thinned.of(capped, best) returns b {
    b.problem.adds_idle_ceiling_to(a.problem) and a.best == b.best and a.originals == b.originals
  }
}

// Step 6, which importers can cite.
pub proof fn idle_ceiling_changes_no_ranking(
  plain: Problem,
  capped: Problem,
  count: Int,
  margin: i128?,
  differ_by: Difference,
) {
  require capped.adds_idle_ceiling_to(plain), Int.min_value() <= count <= Int.max_value()
  claim plain.is_valid() == capped.is_valid() and plain.has_tree() == capped.has_tree()
  claim if rank(plain, count, margin, differ_by) returns a
      and rank(capped, count, margin, differ_by) returns b {
    a == b
  }

  idle_ceiling_changes_no_tree(plain, capped)
  if rank(plain, count, margin, differ_by) returns a
      and rank(capped, count, margin, differ_by) returns b
      and cheapest(plain) returns best {
    prove every at in 0..min(a.trees.size, b.trees.size) { a.trees[at] == b.trees[at] } by {
      if differ_by is :edges {
        orders_are_alike(plain, capped, best, at)
      } else if Thinned.of(plain, best) returns thin_a and Thinned.of(capped, best) returns thin_b {
        thins_alike(plain, capped, best)
        orders_are_alike(thin_a.problem, thin_b.problem, thin_a.best, at)
      }
    }

    ranking_is_alike(plain, capped, b, differ_by)
    order_fixes_the_ranking(plain, a, b, count, margin, differ_by)
  }
}

proof fn ranking_is_alike(
  plain: Problem,
  capped: Problem,
  ranking: Ranking,
  differ_by: Difference,
) {
  require capped.adds_idle_ceiling_to(plain), capped.is_ranking(ranking, differ_by)
  claim plain.is_ranking(ranking, differ_by)

  trees_are_alike(plain, capped)
  prove every a: [Int?] {
    every b: [Int?] {
      plain.are_same(a, b, differ_by) == capped.are_same(a, b, differ_by)
    }
  }

  prove every edges: [Int?] {
    plain.is_unlisted(edges, ranking.trees, differ_by)
      == capped.is_unlisted(edges, ranking.trees, differ_by)
  }
}

// Two rankings that agree as far as both go, and have the same limits, stop at the same place.
proof fn order_fixes_the_ranking(
  problem: Problem,
  a: Ranking,
  b: Ranking,
  count: Int,
  margin: i128?,
  differ_by: Difference,
) {
  require problem.is_ranking(a, differ_by), a.stops_at(count, margin)
  require problem.is_ranking(b, differ_by), b.stops_at(count, margin)
  require every at in 0..min(a.trees.size, b.trees.size) { a.trees[at] == b.trees[at] }
  claim a == b

  prove if a.trees.size < b.trees.size {
    problem.is_unlisted(b.trees[a.trees.size].edges, a.trees, differ_by)
  }

  prove if b.trees.size < a.trees.size {
    problem.is_unlisted(a.trees[b.trees.size].edges, b.trees, differ_by)
  }
}
