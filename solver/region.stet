// A region is a share of the trees that a ranking hasn't listed yet. Taking out its cheapest tree
// leaves two smaller regions, as in Lawler's method, and each costs one call of `best_two`.

import ../arborescence { Problem, Tree, best_two }

// An edge that a region requires or forbids. Regions share the decisions that were made before they
// split, since a copy for each could take memory for the square of their number.
pub data Decision { edge: Int, is_required: Bool, earlier: Frozen<Decision>? }

// The permitted trees that keep to some decisions, apart from the one that's already listed.
pub data Region {
  decisions: Frozen<Decision>?,
  listed: List<Int?>?,  // That tree's edges. Only the first region has none.
  cheapest: Tree,
}

// Every permitted tree.
pub fn Region.whole(take best: Tree) -> Region {
  Region { decisions: none, listed: none, cheapest: best }
}

// Shares out the region's trees, apart from the cheapest. A share that would be empty is none.
pub fn Region.split(self, problem: Problem) -> (Region?, Region?) {
  cheapest = @cheapest.edges
  listed = @listed else return (Region.of(problem, @decisions, cheapest), none)

  // An edge that only one of the two trees has leaves each share with just one listed tree.
  (edge, having, lacking) = tell_apart(listed, cheapest)
  required = Frozen.of(Decision { edge, is_required: true, earlier: @decisions })
  forbidden = Frozen.of(Decision { edge, is_required: false, earlier: @decisions })
  (Region.of(problem, required, having), Region.of(problem, forbidden, lacking))
}

// Returns an edge that just one of two different trees has, then that tree, and then the other.
fn tell_apart(a: [Int?], b: [Int?]) -> (Int, [Int?], [Int?]) {
  for node, incoming in a {
    if incoming == b[node] { continue }
    if incoming is some(edge) { return (edge, a, b) }
    if b[node] is some(edge) { return (edge, b, a) }
  }

  panic("the trees differ")
}

// Returns none if no tree but the listed one keeps to the decisions.
fn Region.of(problem: Problem, take decisions: Frozen<Decision>?, listed: [Int?]) -> Region? {
  two = best_two(narrow(problem, decisions)) catch _ { panic("the listed tree is permitted") }

  // In a tie, the listed tree needn't be the one that the solver puts first.
  cheapest = if two.best.edges == listed { try two.runner_up } else { two.best }
  Region { decisions, listed: copy listed, cheapest }
}

fn narrow(problem: Problem, decisions: Frozen<Decision>?) -> Problem {
  var narrowed = copy problem, rest = copy decisions
  while rest is some(decision) {
    if decision.is_required {
      narrowed.required.push(decision.edge)
    } else {
      narrowed.forbidden.push(decision.edge)
    }

    rest = decision.earlier
  }

  narrowed
}
