// A region is a share of the trees that a ranking hasn't listed yet. Taking out its cheapest tree
// leaves two smaller regions, as in Lawler's method, and each costs one call of `best_two`.

part lemmas/idle_ceiling/region

import ../arborescence { Problem, Tree, best_two, idle_ceiling_changes_no_tree }

// An edge that a region requires or forbids. Regions share the decisions that were made before they
// split, since a copy for each could take memory for the square of their number.
data Decision { edge: Int, is_required: Bool, earlier: Frozen<Decision>? }

// The permitted trees that keep to some decisions, apart from the one that's already listed.
pub data Region {
  decisions: Frozen<Decision>?,
  listed: List<Int?>?,  // That tree's edges. Only the first region has none.
  cheapest: Tree,
}

// Every permitted tree.
pub fn Region.whole(take best: Tree) -> Region {
  Region { decisions: none, listed: none, cheapest: best }
}

// Shares out the region's trees, apart from the cheapest. A share that would be empty is none.
pub fn Region.split(self, problem: Problem) -> (Region?, Region?) {
  proved require problem.is_valid(), @is_sound(problem)
  claim if result.0 is some(share) { share.is_sound(problem) }
  claim if result.1 is some(share) { share.is_sound(problem) }
  claim every rival: [Int?] {
    if problem.permits(rival) {
      Int(is_in(result.0, rival)) + Int(is_in(result.1, rival))
        == Int(@has(rival) and rival != @cheapest.edges)
    }
  }

  // Step 2 of making a ranking's second tree the runner-up (ranker.stet).
  claim if @is_whole() and best_two(problem) returns two and two.best == @cheapest {
    result.0?.cheapest == two.runner_up and result.1 is none
  }

  claim never panics
  claim terminates

  cheapest = @cheapest.edges
  listed = @listed else return (Region.of(problem, @decisions, cheapest), none)

  // An edge that only one of the two trees has leaves each share with just one listed tree.
  (edge, having, lacking) = tell_apart(problem, listed, cheapest)
  required = Frozen.of(Decision { edge, is_required: true, earlier: @decisions })
  forbidden = Frozen.of(Decision { edge, is_required: false, earlier: @decisions })
  (Region.of(problem, required, having), Region.of(problem, forbidden, lacking))
}

// Returns an edge that just one of two different trees has, then that tree, and then the other.
fn tell_apart(problem: Problem, a: [Int?], b: [Int?]) -> (Int, [Int?], [Int?]) {
  proved require problem.permits(a), problem.permits(b), a != b
  claim (result.1 == a and result.2 == b) or (result.1 == b and result.2 == a)
  claim result.1.has(some(result.0)) and not result.2.has(some(result.0))
  claim 0 <= result.0 < problem.edges.size
  claim never panics
  claim terminates

  for node, incoming in a {
    if incoming == b[node] { continue }
    if incoming is some(edge) { return (edge, a, b) }
    if b[node] is some(edge) { return (edge, b, a) }
  }

  panic("the trees differ")
}

// Returns none if no tree but the listed one keeps to the decisions.
fn Region.of(problem: Problem, take decisions: Frozen<Decision>?, listed: [Int?]) -> Region? {
  proved require problem.is_valid(), are_on_edges(problem, decisions)
  proved require problem.permits(listed), keeps_to(decisions, listed)
  claim if result is some(region) { region.is_sound(problem) }
  claim every rival: [Int?] {
    if problem.permits(rival) {
      is_in(result, rival) == (keeps_to(old decisions, rival) and rival != listed)
    }
  }

  // Step 1 of making a ranking's second tree the runner-up (ranker.stet).
  claim if old decisions is none and best_two(problem) returns two and two.best.edges == listed {
    result?.cheapest == two.runner_up
  }

  claim never panics
  claim terminates

  narrowed = narrow(problem, decisions)
  two = best_two(narrowed) catch _ { panic("the listed tree is permitted") }

  // In a tie, the listed tree needn't be the one that the solver puts first.
  cheapest = if two.best.edges == listed { try two.runner_up } else { two.best }
  prove narrowed.accepts(cheapest) and cheapest.edges != listed

  Region { decisions, listed: copy listed, cheapest }
}

fn narrow(problem: Problem, decisions: Frozen<Decision>?) -> Problem {
  proved require problem.is_valid(), are_on_edges(problem, decisions)
  claim result.is_valid() and share_graph(problem, result)
  claim if decisions is none { identical(result, problem) }  // For the runner-up, in `Region.of`.
  claim every rival: [Int?] {
    result.permits(rival) == (problem.permits(rival) and keeps_to(decisions, rival))
  }

  // Step 3 of idle_ceiling.stet needs these two, to know that the ceiling has no say in the lists.
  claim result.required == problem.required + decided(decisions, true)
  claim result.forbidden == problem.forbidden + decided(decisions, false)

  claim never panics
  claim terminates

  var narrowed = copy problem, rest = copy decisions
  while rest is some(decision) {
    invariant every rival: [Int?] {
      (obeys(narrowed, rival) and keeps_to(rest, rival))
        == (obeys(problem, rival) and keeps_to(decisions, rival))
    }

    decreases count_of(rest)

    if decision.is_required {
      narrowed.required.push(decision.edge)
    } else {
      narrowed.forbidden.push(decision.edge)
    }

    rest = decision.earlier
  }

  narrowed
}

// Whether a permitted tree is one of the region's.
pub spec fn Region.has(self, edges: [Int?]) -> Bool {
  keeps_to(@decisions, edges) and not (@listed is some(listed) and listed == edges)
}

pub spec fn Region.is_whole(self) -> Bool { @decisions is none and @listed is none }

pub spec fn is_in(region: Region?, edges: [Int?]) -> Bool { region is some(r) and r.has(edges) }

// Whether `cheapest` is the cheapest of the region's trees, and `listed` keeps to its decisions.
pub spec fn Region.is_sound(self, problem: Problem) -> Bool {
  are_on_edges(problem, @decisions)
    and (if @listed is some(listed) { problem.permits(listed) and keeps_to(@decisions, listed) })
    and problem.accepts(@cheapest)
    and @has(@cheapest.edges)
    and every rival: [Int?] {
      if problem.permits(rival) and @has(rival) { @cheapest.total <= problem.total(rival) }
    }
}

// Whether two problems differ only in the edges that they require and forbid.
spec fn share_graph(a: Problem, b: Problem) -> Bool {
  a.node_count == b.node_count
    and a.edges == b.edges
    and a.roots == b.roots
    and a.ceiling == b.ceiling
}

// Whether a tree has all of a problem's required edges, and none of its forbidden ones.
spec fn obeys(problem: Problem, edges: [Int?]) -> Bool {
  (every edge in problem.required { edges.has(some(edge)) })
    and every edge in problem.forbidden { not edges.has(some(edge)) }
}

spec fn keeps_to(decisions: Frozen<Decision>?, edges: [Int?]) -> Bool {
  decision = decisions else return true
  edges.has(some(decision.edge)) == decision.is_required and keeps_to(decision.earlier, edges)
}

spec fn are_on_edges(problem: Problem, decisions: Frozen<Decision>?) -> Bool {
  decision = decisions else return true
  0 <= decision.edge < problem.edges.size and are_on_edges(problem, decision.earlier)
}

spec fn count_of(decisions: Frozen<Decision>?) -> Int {
  claim result >= 0

  decision = decisions else return 0
  1 + count_of(decision.earlier)
}
