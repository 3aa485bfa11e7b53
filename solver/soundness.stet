// What the search promises of a contraction. All that comes after it is proved from this.

part of contraction

// Whether each group that has picked an arc picked the cheapest, and each loop is a ring of picks.
// It's true at every stage of the search.
pub spec fn Contraction.is_sound(self, choices: Choices) -> Bool {
  choices.is_well_formed()
    and @top == choices.top
    and @is_nested()
    and (every group, pick in @picks {
      if pick is none {
        @owners[group] == @top and @tolls[group] == 0
      } else {
        group != @top and @has_best_pick(choices, group)
      }
    })
    and (every group in @top + 1..@owners.size { @is_loop(choices, group) })
    and every at in 0..@attached.size { @hangs_from_earlier(choices, at) }
}

// Whether the search has also finished, so that every group has picked and hangs from the top.
pub spec fn Contraction.is_complete(self, choices: Choices) -> Bool {
  @is_sound(choices) and every group, owner in @owners {
    group == @top or (@picks[group] is not none and (owner != @top or @attached.has(group)))
  }
}

pub spec fn Contraction.is_nested(self) -> Bool {
  @top < @owners.size
    and @picks.size == @owners.size
    and @tolls.size == @owners.size
    and @rings.size == @owners.size
    and @owners[@top] == @top
    and every group, owner in @owners {
      owner == @top or (@top < owner < @owners.size and group < owner)
    }
}

// Whether the group's pick enters it, its toll is what was left of that arc's cost, and no arc that
// enters it has less left.
spec fn Contraction.has_best_pick(self, choices: Choices, group: Int) -> Bool {
  pick = (@picks.get(group) else none) else return false
  choices.leads_to(pick.slot, pick.to)
    and @is_entered_by(choices, group, pick.slot)
    and @toll(group) == @cost_left(choices, group, pick.slot)
    and every slot in 0..choices.arcs.size {
      if @is_entered_by(choices, group, slot) { @toll(group) <= @cost_left(choices, group, slot) }
    }
}

// Whether the group's ring lists its members, and each one's pick comes from the next.
spec fn Contraction.is_loop(self, choices: Choices, group: Int) -> Bool {
  ring = @rings.get(group) else return false
  ring.size > 0
    and (every member, owner in @owners { owner != group or ring.has(member) })
    and every at, member in ring {
      @owners.get(member) == group and @holds(ring[next_in(ring, at)], @origin(choices, member))
    }
}

spec fn next_in(ring: [Int], at: Int) -> Int {
  if at + 1 < ring.size { at + 1 } else { 0 }
}

spec fn Contraction.hangs_from_earlier(self, choices: Choices, at: Int) -> Bool {
  group = @attached.get(at) else return false
  origin = @origin(choices, group)
  @owners.get(group) == @top
    and (@picks.get(group) else none) is not none
    and (origin == @top or any earlier in 0..at { @holds(@attached[earlier], origin) })
}

// Whether an item is the group itself, or lies inside it. Nothing lies inside the top.
pub spec fn Contraction.holds(self, group: Int, item: Int) -> Bool {
  decreases group - item
  claim if result { item <= group }

  if item == group { return true }
  owner = @owners.get(item) else return false
  owner != @top and item < owner <= group and @holds(group, owner)
}

// The tolls of the groups that hold an item, and lie inside `group`.
pub spec fn Contraction.paid(self, item: Int, group: Int) -> Int {
  decreases group - item

  owner = @owners.get(item) else return 0
  if owner != @top and item < owner <= group { @toll(item) + @paid(owner, group) } else { 0 }
}

spec fn Contraction.is_entered_by(self, choices: Choices, group: Int, slot: Int) -> Bool {
  arc = (choices.arcs.get(slot) else none) else return false
  @holds(group, arc.to) and not @holds(group, arc.from)
}

spec fn Contraction.cost_left(self, choices: Choices, group: Int, slot: Int) -> Int {
  arc = (choices.arcs.get(slot) else none) else return 0
  arc.cost - @paid(arc.to, group)
}

pub spec fn Contraction.toll(self, group: Int) -> Int { @tolls.get(group) else 0 }

// The slot of a group's pick, the node that it leads to, and the one that it comes from.
pub spec fn Contraction.slot(self, group: Int) -> Int { slot_in(@picks, group) }
pub spec fn Contraction.entry(self, group: Int) -> Int { entry_in(@picks, group) }

pub spec fn Contraction.origin(self, choices: Choices, group: Int) -> Int {
  choices.source(@slot(group))
}
