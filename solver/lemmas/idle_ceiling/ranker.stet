// Step 4 of idle_ceiling.stet: a ceiling that no edge exceeds has no say in the order of a ranker's
// trees.

part of ranker

spec fn are_alike(plain: Ranker, capped: Ranker) -> Bool {
  capped.problem.adds_idle_ceiling_to(plain.problem) and identical(plain.regions, capped.regions)
}

pub proof fn stay_alike(plain: Ranker, capped: Ranker, pops: Int) {
  require are_alike(plain, capped)
  decreases pops
  claim if plain.after(pops) is some(a) and capped.after(pops) is some(b) { are_alike(a, b) }

  if pops > 0 {
    stay_alike(plain, capped, pops - 1)
    if plain.after(pops - 1) is some(a) and capped.after(pops - 1) is some(b) { pops_alike(a, b) }
  }
}

proof fn pops_alike(plain: Ranker, capped: Ranker) {
  require are_alike(plain, capped)
  claim if plain.popped() returns some(a) and capped.popped() returns some(b) { are_alike(a, b) }

  if plain.next() is not none {
    splits_alike(plain.problem, capped.problem, plain.regions.items()[0])
  }
}
