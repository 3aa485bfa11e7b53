// What's true of a search between its steps.

part of contraction

spec fn Search.is_sound(self, choices: Choices) -> Bool {
  top = @found.top
  @found.is_sound(choices)
    and @found.has_shortcuts(@shortcuts)
    and @progress.size == @found.owners.size
    and @offers.size == @found.owners.size
    and @progress[top] is :attached
    and (every group, progress in @progress {
      group == top
        or ((progress is :waiting) == (@found.picks[group] is none)
          and (progress is :attached) == @found.attached.has(group))
    })
    and every group, owner in @found.owners {
      if owner == top and @progress[group] is not :attached {
        @found.is_offered(choices, group, @offers[group])
      }
    }
}

// Whether the search has followed picks along this path, and has come to the group `next`.
spec fn Search.is_at(self, choices: Choices, path: [Int], next: Int) -> Bool {
  @is_sound(choices)
    and @found.owners.get(next) == @found.top
    and @found.is_chain(choices, path, next)
    and every group, owner in @found.owners {
      path.has(group) == (owner == @found.top and @progress[group] is :on_path)
    }
}

spec fn Contraction.has_shortcuts(self, shortcuts: [Int]) -> Bool {
  @is_nested() and shortcuts.size == @owners.size and every group, shortcut in shortcuts {
    group <= shortcut < shortcuts.size
      and @holds(shortcut, group)
      and (shortcut == group) == (@owners[group] == @top)
  }
}

spec fn Search.waiting_count(self) -> Int { @progress.count(progress => progress is :waiting) }

// Whether every group that's waiting was already waiting in an earlier search.
spec fn Search.waits_only_as(self, earlier: Search) -> Bool {
  @progress.size >= earlier.progress.size and every group, progress in @progress {
    progress is not :waiting or earlier.progress.get(group) == :waiting
  }
}

proof fn picking_is_sound(
  before: Search,
  after: Search,
  choices: Choices,
  path: [Int],
  group: Int,
  source: Int,
) {
  require before.is_at(choices, path, group), before.progress[group] is :waiting
  require after.found.is_sound(choices), before.found.grows_into(after.found)
  require after.found.owners == before.found.owners, after.found.attached == before.found.attached
  require after.found.picks[group] is not none
  require after.progress == before.progress.with_item_at(group, :on_path)
  require after.offers.size == before.offers.size,
    every other, offers in before.offers {
      other == group
        or (identical(after.offers[other], offers)
          and after.found.picks[other] == before.found.picks[other]
          and after.found.tolls[other] == before.found.tolls[other])
    }

  require before.found.has_shortcuts(after.shortcuts)
  require after.found.is_offered(choices, group, after.offers[group])
  require before.found.owners.get(source) == before.found.top
  require before.found.holds(source, after.found.origin(choices, group))
  claim after.is_at(choices, path + [group], source)

  past_is_kept(before.found, after.found, choices)
  prove every other, owner in after.found.owners {
    if owner == after.found.top and after.progress[other] is not :attached and other != group {
      after.found.is_offered(choices, other, after.offers[other])
    }
  } by {
    offers_are_kept(before.found, after.found, choices, other, before.offers[other])
  }

  prove after.is_sound(choices)
}

proof fn ring_can_close(search: Search, choices: Choices, path: [Int], start: Int) {
  require 0 <= start < path.size, search.is_at(choices, path, path[start])
  claim search.found.is_chain(choices, path[start..], path[start]) and start <= path.size - 2
  claim every member in path[start..] {
    not search.found.attached.has(member)
      and search.found.is_offered(choices, member, search.offers[member])
      and search.offers[member].is_bounded()
  }

  prove every member in path { search.offers[member].is_bounded() } by {
    offers_are_bounded(search.found, choices, member, search.offers[member])
  }
}

proof fn contracting_is_sound(
  before: Search,
  after: Search,
  choices: Choices,
  path: [Int],
  start: Int,
) {
  spec owner = before.found.owners.size
  spec ring = path[start..]

  require 0 <= start < path.size, before.is_at(choices, path, path[start])
  require after.found.is_sound(choices), before.found.grows_into(after.found)
  require before.found.closes_into(after.found, ring)
  require after.progress == before.progress + [:waiting]
  require after.shortcuts.size == owner + 1, after.shortcuts[owner] == owner
  require every group, shortcut in before.shortcuts {
    after.shortcuts[group] == if ring.has(group) { owner } else { shortcut }
  }

  require after.offers.size == owner + 1,
    after.found.is_offered(choices, owner, after.offers[owner])
  require every group, offers in before.offers {
    ring.has(group) or identical(after.offers[group], offers)
  }

  claim after.is_at(choices, path[..start], owner)

  past_is_kept(before.found, after.found, choices)
  prove after.found.has_shortcuts(after.shortcuts)
  prove every group in 0..owner {
    if after.found.owners[group] == after.found.top and after.progress[group] is not :attached {
      after.found.is_offered(choices, group, after.offers[group])
    }
  }

  prove every group in path[..start] { not ring.has(group) }
  if start > 0 {
    owner_holds(after.found, path[start], after.found.origin(choices, path[start - 1]))
  }

  prove after.found.is_chain(choices, path[..start], owner)
}

proof fn attaching_is_sound(
  before: Search,
  after: Search,
  choices: Choices,
  path: [Int],
  member: Int,
  next: Int,
) {
  require before.is_at(choices, path + [member], next), before.progress[next] is :attached
  require identical(after.found, Contraction { ..before.found, attached: after.found.attached })
  require after.found.attached == before.found.attached + [member]
  require after.shortcuts == before.shortcuts
  require after.progress == before.progress.with_item_at(member, :attached)
  require after.offers.size == before.offers.size,
    every group, offers in before.offers {
      group == member or identical(after.offers[group], offers)
    }

  claim after.is_at(choices, path, member)

  past_is_kept(before.found, after.found, choices)
  origin = before.found.origin(choices, member)
  only_loops_hold(before.found, next, origin)
  prove every at in 0..after.found.attached.size { after.found.hangs_from_earlier(choices, at) }

  prove every group, owner in after.found.owners {
    if owner == after.found.top and after.progress[group] is not :attached {
      after.found.is_offered(choices, group, after.offers[group])
    }
  }

  prove after.found.is_chain(choices, path, member)
}
