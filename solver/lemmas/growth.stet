// A contraction stays sound as the search adds to it.

part of contraction

// Whether a later contraction only adds to this one.
spec fn Contraction.grows_into(self, later: Contraction) -> Bool {
  @is_nested()
    and later.is_nested()
    and later.top == @top
    and later.owners.size >= @owners.size
    and every group, owner in @owners {
      later_owner = later.owners[group]
      (later_owner == owner or (owner == @top and later_owner >= @owners.size))
        and later.rings[group] == @rings[group]
        and ((@picks[group] is none and owner == @top)
          or (later.picks[group] == @picks[group] and later.tolls[group] == @tolls[group]))
    }
}

// Whether a group holds the same items in a later contraction, and they've paid the same.
spec fn Contraction.keeps(self, later: Contraction, group: Int) -> Bool {
  every item in 0..later.owners.size {
    later.holds(group, item) == @holds(group, item)
      and later.paid(item, group) == @paid(item, group)
  }
}

proof fn past_is_kept(before: Contraction, after: Contraction, choices: Choices) {
  require before.is_sound(choices), before.grows_into(after)
  claim every group in 0..before.owners.size { before.keeps(after, group) }
  claim every group, pick in before.picks { pick is none or after.has_best_pick(choices, group) }
  claim every group in before.top + 1..before.owners.size { after.is_loop(choices, group) }
  claim every at, group in before.attached {
    if after.attached == before.attached and after.owners[group] == before.top {
      after.hangs_from_earlier(choices, at)
    }
  }
}

// Whether these are outermost groups that have picked, each from the next, and the last from `end`.
spec fn Contraction.is_chain(self, choices: Choices, groups: [Int], end: Int) -> Bool {
  (every group in groups {
    @owners.get(group) == @top and (@picks.get(group) else none) is not none
  })
    and groups.all_distinct(group => group)
    and every at, group in groups {
      @holds(if at + 1 < groups.size { groups[at + 1] } else { end }, @origin(choices, group))
    }
}

// Whether a later contraction has made a ring of groups into a loop, and changed nothing else.
spec fn Contraction.closes_into(self, later: Contraction, ring: [Int]) -> Bool {
  later.top == @top
    and later.owners.size == @owners.size + 1
    and later.owners[@owners.size] == @top
    and (every group, owner in @owners {
      later.owners[group] == if ring.has(group) { @owners.size } else { owner }
    })
    and later.picks == @picks + [none]
    and later.tolls == @tolls + [0]
    and later.rings == @rings + [ring]
    and later.attached == @attached
}

proof fn closing_is_sound(before: Contraction, after: Contraction, choices: Choices, ring: [Int]) {
  require before.is_sound(choices), ring.size > 0, before.is_chain(choices, ring, ring[0])
  require before.closes_into(after, ring), every member in ring { not before.attached.has(member) }
  claim after.is_sound(choices) and before.grows_into(after)

  past_is_kept(before, after, choices)
}
