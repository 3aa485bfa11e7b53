// Shows that a ceiling that no edge exceeds has no say in how a region is split.

part of region

proof fn regions_are_alike(
  plain: Problem,
  capped: Problem,
  decisions: Frozen<Decision>?,
  listed: [Int?],
) {
  require capped.adds_idle_ceiling_to(plain), plain.is_valid(), are_on_edges(plain, decisions)
  require are_on_edges(capped, decisions), plain.permits(listed), keeps_to(decisions, listed)
  claim identical(Region.of(plain, decisions, listed), Region.of(capped, decisions, listed))

  idle_ceiling_changes_no_tree(narrow(plain, decisions), narrow(capped, decisions))
}

pub proof fn splits_alike(plain: Problem, capped: Problem, region: Region) {
  require capped.adds_idle_ceiling_to(plain),
    plain.is_valid(),
    region.is_sound(plain),
    region.is_sound(capped)
  claim identical(region.split(plain), region.split(capped))

  if region.listed is some(listed) {
    (edge, having, lacking) = tell_apart(plain, listed, region.cheapest.edges)
    regions_are_alike(
      plain,
      capped,
      Frozen.of(Decision { edge, is_required: true, earlier: region.decisions }),
      having,
    )
    regions_are_alike(
      plain,
      capped,
      Frozen.of(Decision { edge, is_required: false, earlier: region.decisions }),
      lacking,
    )
  } else {
    regions_are_alike(plain, capped, region.decisions, region.cheapest.edges)
  }
}
