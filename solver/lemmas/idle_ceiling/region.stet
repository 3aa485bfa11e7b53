// Step 3 of idle_ceiling.stet: a ceiling that no edge exceeds has no say in how a region is split.

part of region

pub proof fn splits_alike(plain: Problem, capped: Problem, region: Region) {
  require capped.adds_idle_ceiling_to(plain),
    plain.is_valid(),
    region.is_sound(plain),
    region.is_sound(capped)
  claim if region.split(plain) returns a and region.split(capped) returns b { identical(a, b) }

  if region.listed is some(listed) {
    (edge, _, _) = tell_apart(plain, listed, region.cheapest.edges)
    required = Frozen.of(Decision { edge, is_required: true, earlier: region.decisions })
    forbidden = Frozen.of(Decision { edge, is_required: false, earlier: region.decisions })
    narrows_alike(plain, capped, required)
    narrows_alike(plain, capped, forbidden)
  } else {
    narrows_alike(plain, capped, region.decisions)
  }
}

// Both problems get the same lists of required and forbidden edges, as `narrow` claims. So they
// still differ only by the ceiling, and step 2 applies to them.
proof fn narrows_alike(plain: Problem, capped: Problem, decisions: Frozen<Decision>?) {
  require capped.adds_idle_ceiling_to(plain), plain.is_valid(), are_on_edges(plain, decisions)
  require are_on_edges(capped, decisions)
  claim if narrow(plain, decisions) returns a and narrow(capped, decisions) returns b {
    if best_two(a) returns in_a and best_two(b) returns in_b { in_a == in_b }
  }

  if narrow(plain, decisions) returns a and narrow(capped, decisions) returns b {
    idle_ceiling_changes_no_tree(a, b)
  }
}

// The edges that are required, or else those that are forbidden, latest first.
spec fn decided(decisions: Frozen<Decision>?, is_required: Bool) -> [Int] {
  decision = decisions else return []
  earlier = decided(decision.earlier, is_required)
  if decision.is_required == is_required { [decision.edge] + earlier } else { earlier }
}
