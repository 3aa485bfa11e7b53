// Claims that follow from those of the three calls. This file is only here for its proofs, which
// are of two kinds:
// - Harms that must never happen. They're stated without the terms in rules.stet, so that a mistake
//   in those would show.
// - Comparisons of one call with another, which may use those terms.
// allow(not-assumed): Nothing imports these, and they only compare calls or restate their claims.

import ./arborescence {
  Difference, Invalid, NoTree, Problem, Tree, are_valid_limits, best_two, cheapest, rank,
  idle_ceiling_changes_no_ranking, idle_ceiling_changes_no_tree,
}
import ./solver/constraints { no_other_root }

// Harms that must never happen.

pub proof fn parents_are_other_nodes(problem: Problem) {
  claim if cheapest(problem) returns tree {
    every node, parent in tree.parents {
      if parent is some(other) { 0 <= other < problem.node_count and other != node }
    }
  }
}

pub proof fn fixed_root_is_the_only_root(problem: Problem) {
  claim if problem.roots is :fixed(root) and cheapest(problem) returns tree {
    tree.roots().has(root) and every node in tree.roots() { node == root }
  }

  if problem.node_count > 0 and cheapest(problem) returns tree {
    no_other_root(problem, tree.edges, 0, problem.node_count)
  }
}

// With no edges required or forbidden, a node that has an edge from the root is never blamed,
// unless that edge costs more than the ceiling.
pub proof fn children_of_the_root_are_reachable(problem: Problem, index: Size) {
  require problem.required.is_empty(), problem.forbidden.is_empty()
  claim if problem.edges.get(index) is some(edge)
      and problem.roots == :fixed(edge.from)
      and (if problem.ceiling is some(most) { edge.cost <= most })
      and cheapest(problem) fails NoTree(reason) {
    reason is :unreachable(nodes) and not nodes.has(edge.to)
  }
}

pub proof fn runner_up_never_beats_the_best(problem: Problem) {
  claim if best_two(problem) returns two and two.runner_up is some(other) {
    other.total >= two.best.total
  }
}

// Whoever reads a ranking by parents is never shown one structure twice, whatever labels its links
// have.
pub proof fn no_structure_is_listed_twice(problem: Problem, count: Int, a: Size, b: Size) {
  claim if rank(problem, count, differ_by: :parents) returns ranking
      and a < b < ranking.trees.size {
    ranking.trees[a].parents != ranking.trees[b].parents
  }

  if rank(problem, count, differ_by: :parents) returns ranking and a < b < ranking.trees.size {
    parents_are_read_alike(problem, ranking.trees[a], ranking.trees[b])
  }
}

proof fn parents_are_read_alike(problem: Problem, a: Tree, b: Tree) {
  require problem.accepts(a), problem.accepts(b)
  claim if a.parents == b.parents { problem.have_same_parents(a.edges, b.edges) }
}

// A planner is never handed a change that's larger than the ceiling, by any call.
pub proof fn no_tree_has_a_dear_edge(
  problem: Problem,
  count: Int,
  margin: i128?,
  differ_by: Difference,
) {
  claim if cheapest(problem) returns tree { keeps_under_ceiling(problem, tree) }
  claim if best_two(problem) returns two {
    keeps_under_ceiling(problem, two.best)
      and if two.runner_up is some(tree) { keeps_under_ceiling(problem, tree) }
  }

  claim if rank(problem, count, margin, differ_by) returns ranking {
    every tree in ranking.trees { keeps_under_ceiling(problem, tree) }
  }
}

spec fn keeps_under_ceiling(problem: Problem, tree: Tree) -> Bool {
  every incoming in tree.edges {
    if incoming is some(index) and problem.ceiling is some(most) {
      problem.edges.get(index) is some(edge) and edge.cost <= most
    }
  }
}

// Comparisons of one call with another.

// A problem that has a tree gets one, and it's the same from both calls, even in a tie. This one
// makes the calls, since a lemma could only say that they return, and memory may run out first.
pub fn both_calls_agree(problem: Problem) -> Bool {
  claim if problem.is_valid() and problem.has_tree() { succeeds }
  claim if succeeds { result }
  claim never panics
  claim terminates

  best_two(problem).best == cheapest(problem)
}

// A problem may have several mistakes or clashes, and both calls name the same one.
pub proof fn both_calls_refuse_alike(problem: Problem) {
  claim if cheapest(problem) fails Invalid(mistake) {
    best_two(problem) fails Invalid(other) and other == mistake
  }

  claim if cheapest(problem) fails NoTree(reason) {
    best_two(problem) fails NoTree(other) and other == reason
  }
}

// Even in a tie, `cheapest` gives the first tree, and by edges the runner-up is the second. The top
// of solver/ranker.stet says why.
pub proof fn ranking_begins_as_the_other_calls_do(
  problem: Problem,
  count: Int,
  margin: i128?,
  differ_by: Difference,
) {
  claim if count > 0 and rank(problem, count, margin, differ_by) returns ranking {
    ranking.trees.first() == cheapest(problem)
  }

  claim if rank(problem, count, margin, :edges) returns ranking and ranking.trees.size > 1 {
    best_two(problem).runner_up == ranking.trees[1]
  }
}

pub proof fn ranking_is_refused_alike(
  problem: Problem,
  count: Int,
  margin: i128?,
  differ_by: Difference,
) {
  claim if cheapest(problem) fails Invalid(mistake) {
    rank(problem, count, margin, differ_by) fails Invalid(other) and other == mistake
  }

  claim if are_valid_limits(count, margin) and cheapest(problem) fails NoTree(reason) {
    rank(problem, count, margin, differ_by) fails NoTree(other) and other == reason
  }
}

// Raising the count or the margin only adds trees at the end. No margin is the highest of all.
pub proof fn higher_limits_only_add_trees(
  problem: Problem,
  differ_by: Difference,
  counts: (Int, Int),
  margins: (i128?, i128?),
) {
  require counts.0 <= counts.1,
    if margins.1 is some(higher) { margins.0 is some(lower) and lower <= higher }
  claim if rank(problem, counts.0, margins.0, differ_by) returns few
      and rank(problem, counts.1, margins.1, differ_by) returns more {
    few.trees == more.trees.first_items(few.trees.size)
  }

  if rank(problem, counts.0, margins.0, differ_by) returns few
      and rank(problem, counts.1, margins.1, differ_by) returns more {
    prove every at in 0..min(few.trees.size, more.trees.size) { few.trees[at] == more.trees[at] }
    prove if more.trees.size < few.trees.size {
      problem.is_unlisted(few.trees[more.trees.size].edges, more.trees, differ_by)
    }
  }
}

// A planner who's told that there's no next total has every plan, and one who's told of a next
// total isn't missing a cheaper plan.
pub proof fn no_cheaper_plan_is_missing(
  problem: Problem,
  count: Int,
  margin: i128?,
  other_count: Int,
  at: Size,
) {
  claim if rank(problem, count, margin) returns ranking
      and rank(problem, other_count) returns other
      and other.trees.get(at) is some(plan) {
    ranking.trees.any(tree => tree.edges == plan.edges)
      or (ranking.next_total is some(total) and total <= plan.total)
  }
}

// With a ceiling that no edge exceeds, each call refuses the same problems and answers the others
// alike. This is the last step of the argument in idle_ceiling.stet.
pub proof fn idle_ceiling_changes_no_outcome(
  plain: Problem,
  capped: Problem,
  count: Int,
  margin: i128?,
  differ_by: Difference,
) {
  require capped.adds_idle_ceiling_to(plain)
  claim (cheapest(plain) fails Invalid) == (cheapest(capped) fails Invalid)
  claim (cheapest(plain) fails NoTree) == (cheapest(capped) fails NoTree)
  claim if cheapest(plain) returns tree { cheapest(capped) returns same and same == tree }
  claim if best_two(plain) returns two { best_two(capped) returns same and same == two }
  claim if rank(plain, count, margin, differ_by) returns ranking {
    rank(capped, count, margin, differ_by) returns same and same == ranking
  }

  idle_ceiling_changes_no_tree(plain, capped)
  idle_ceiling_changes_no_ranking(plain, capped, count, margin, differ_by)
}
