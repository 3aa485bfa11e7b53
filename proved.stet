// Harms that must never happen, in terms of what a caller reads and not of the rules in rules.stet.
// This file is only here for its proofs.
// allow(not-assumed): Nothing imports these, and they only compare calls or restate their claims.

import ./arborescence {
  Difference, Invalid, NoTree, Problem, Tree, are_valid_limits, best_two, cheapest, rank,
  idle_ceiling_changes_no_ranking, idle_ceiling_changes_no_tree,
}
import ./solver/constraints { no_other_root }

pub fn parents_are_other_nodes(problem: Problem) -> Tree {
  claim if succeeds {
    every node, parent in result.parents {
      if parent is some(other) { 0 <= other < problem.node_count and other != node }
    }
  }

  cheapest(problem)
}

pub fn fixed_root_is_the_only_root(problem: Problem) -> List<Int> {
  claim if succeeds and problem.roots is :fixed(root) {
    result.has(root) and every node in result { node == root }
  }

  tree = cheapest(problem)
  proof if problem.node_count > 0 { no_other_root(problem, tree.edges, 0, problem.node_count) }
  tree.roots()
}

pub fn runner_up_never_beats_the_best(problem: Problem) -> Bool {
  claim if succeeds { result }

  two = best_two(problem)
  other = two.runner_up else return true
  other.total >= two.best.total and two.best.total == cheapest(problem).total
}

// A problem that has a tree gets one, and it's the same from both calls, even in a tie.
pub fn both_calls_agree(problem: Problem) -> Bool {
  claim if problem.is_valid() and problem.has_tree() { succeeds }
  claim if succeeds { result }
  claim never panics
  claim terminates

  best_two(problem).best == cheapest(problem)
}

// A problem may have several mistakes or clashes, and both calls name the same one.
pub proof fn both_calls_refuse_alike(problem: Problem) {
  claim if cheapest(problem) fails Invalid(mistake) {
    best_two(problem) fails Invalid(other) and other == mistake
  }

  claim if cheapest(problem) fails NoTree(reason) {
    best_two(problem) fails NoTree(other) and other == reason
  }
}

// With no edges required or forbidden, a node that has an edge from the root is never blamed,
// unless that edge costs more than the ceiling.
pub fn children_of_the_root_are_reachable(problem: Problem, index: Size) -> Bool {
  claim if succeeds { result }

  edge = problem.edges.get(index) else return true
  if problem.ceiling is some(most) and edge.cost > most { return true }
  is_plain = problem.required.is_empty() and problem.forbidden.is_empty()
  if not is_plain or problem.roots != :fixed(edge.from) { return true }
  _ = cheapest(problem) catch NoTree(reason) {
    return reason is :unreachable(nodes) and not nodes.has(edge.to)
  }

  true
}

// Even in a tie, `cheapest` gives the first tree, and by edges the runner-up is the second. The top
// of solver/ranker.stet says why.
pub proof fn ranking_begins_as_the_other_calls_do(
  problem: Problem,
  count: Int,
  margin: i128?,
  differ_by: Difference,
) {
  claim if count > 0 and rank(problem, count, margin, differ_by) returns ranking {
    ranking.trees.first() == cheapest(problem)
  }

  claim if rank(problem, count, margin, :edges) returns ranking and ranking.trees.size > 1 {
    best_two(problem).runner_up == ranking.trees[1]
  }
}

pub proof fn ranking_is_refused_alike(
  problem: Problem,
  count: Int,
  margin: i128?,
  differ_by: Difference,
) {
  claim if cheapest(problem) fails Invalid(mistake) {
    rank(problem, count, margin, differ_by) fails Invalid(other) and other == mistake
  }

  claim if are_valid_limits(count, margin) and cheapest(problem) fails NoTree(reason) {
    rank(problem, count, margin, differ_by) fails NoTree(other) and other == reason
  }
}

// Raising the count or the margin only adds trees at the end. No margin is the highest of all.
pub fn higher_limits_only_add_trees(
  problem: Problem,
  differ_by: Difference,
  counts: (Int, Int),
  margins: (i128?, i128?),
) -> Bool {
  require counts.0 <= counts.1,
    if margins.1 is some(higher) { margins.0 is some(lower) and lower <= higher }
  claim if succeeds { result }

  few = rank(problem, counts.0, margins.0, differ_by).trees
  more = rank(problem, counts.1, margins.1, differ_by).trees
  prove every at in 0..min(few.size, more.size) { few[at] == more[at] }

  prove if more.size < few.size { problem.is_unlisted(few[more.size].edges, more, differ_by) }
  few == more.first_items(few.size)
}

// The second judge is never shown one structure twice, whatever labels its links have.
pub fn no_structure_is_listed_twice(problem: Problem, count: Int, a: Size, b: Size) -> Bool {
  claim if succeeds { result }

  trees = rank(problem, count, differ_by: :parents).trees
  if not a < b < trees.size { return true }
  proof parents_are_read_alike(problem, trees[a], trees[b])
  trees[a].parents != trees[b].parents
}

proof fn parents_are_read_alike(problem: Problem, a: Tree, b: Tree) {
  require problem.accepts(a), problem.accepts(b)
  claim if a.parents == b.parents { problem.have_same_parents(a.edges, b.edges) }
}

// A planner who's told that there's no next total has every plan, and one who's told of a next
// total isn't missing a cheaper plan.
pub fn no_cheaper_plan_is_missing(
  problem: Problem,
  count: Int,
  margin: i128?,
  other_count: Int,
  at: Size,
) -> Bool {
  claim if succeeds { result }

  ranking = rank(problem, count, margin)
  plan = rank(problem, other_count).trees.get(at) else return true
  ranking.trees.any(tree => tree.edges == plan.edges)
    or (ranking.next_total is some(total) and total <= plan.total)
}

// A planner is never handed a change that's larger than the ceiling, by any call.
pub proof fn no_tree_has_a_dear_edge(
  problem: Problem,
  count: Int,
  margin: i128?,
  differ_by: Difference,
) {
  claim if cheapest(problem) returns tree { keeps_under_ceiling(problem, tree) }
  claim if best_two(problem) returns two {
    keeps_under_ceiling(problem, two.best)
      and if two.runner_up is some(tree) { keeps_under_ceiling(problem, tree) }
  }

  claim if rank(problem, count, margin, differ_by) returns ranking {
    every tree in ranking.trees { keeps_under_ceiling(problem, tree) }
  }
}

spec fn keeps_under_ceiling(problem: Problem, tree: Tree) -> Bool {
  every incoming in tree.edges {
    if incoming is some(index) and problem.ceiling is some(most) {
      problem.edges.get(index) is some(edge) and edge.cost <= most
    }
  }
}

// With a ceiling that no edge exceeds, each call refuses the same problems and answers the others
// alike. This is the last step of the argument in idle_ceiling.stet.
pub proof fn idle_ceiling_changes_no_outcome(
  plain: Problem,
  capped: Problem,
  count: Int,
  margin: i128?,
  differ_by: Difference,
) {
  require capped.adds_idle_ceiling_to(plain)
  claim (cheapest(plain) fails Invalid) == (cheapest(capped) fails Invalid)
  claim (cheapest(plain) fails NoTree) == (cheapest(capped) fails NoTree)
  claim if cheapest(plain) returns tree { cheapest(capped) returns same and same == tree }
  claim if best_two(plain) returns two { best_two(capped) returns same and same == two }
  claim if rank(plain, count, margin, differ_by) returns ranking {
    rank(capped, count, margin, differ_by) returns same and same == ranking
  }

  idle_ceiling_changes_no_tree(plain, capped)
  idle_ceiling_changes_no_ranking(plain, capped, count, margin, differ_by)
}
