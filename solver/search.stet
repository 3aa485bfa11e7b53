// The search that makes a contraction.

part of contraction

// About how many arcs a pass over a large heap can test in the time that it takes to pop one.
const arcs_swept_per_pop = 64

type Progress = waiting | on_path | attached

// The lists are indexed by group, as a Contraction's are.
type Search {
  found: Contraction,
  shortcuts: List<Int>,  // A loop that holds the group, or the group itself if there's none.
  progress: List<Progress>,
  offers: List<Offers>,
}

fn Search.new(choices: Choices) -> Search {
  proved require choices.is_well_formed()
  claim result.is_sound(choices) and result.progress.size == choices.top + 1
  claim every progress in result.progress { progress is not :on_path }
  claim never panics
  claim terminates

  top = choices.top
  var incoming = List.filled(top + 1, List<Offer>())
  for slot, usable in choices.arcs {
    invariant every node, offers in incoming { are_offers_to(choices, node, offers, slot) }

    if usable is some(arc) {
      incoming[arc.to].push(Offer { slot, from: arc.from, cost: arc.cost })
    }
  }

  found = Contraction {
    top,
    owners: List.filled(top + 1, top),
    picks: List.filled(top + 1, none),
    tolls: List.filled(top + 1, 0),
    rings: proof_only(range_list(0, top + 1).map(_ => [])),
  }

  prove found.is_sound(choices)
  var heaps = List<Offers>()
  for node, offers in take incoming {
    invariant heaps.size == node
    invariant every done in 0..node { found.is_offered(choices, done, heaps[done]) }

    heaps.push(Offers.of(offers))
  }

  var progress = List.filled(top + 1, Progress.waiting)
  progress[top] = :attached
  Search { found, shortcuts: List.filled_by(top + 1, group => group), progress, offers: heaps }
}

// Follows picks backward from a node, contracting each loop that they close, until they come to a
// group that already hangs from the top.
fn Search.attach(edit self, choices: Choices, node: Int) {
  proved require choices.reach_every_node(), @is_at(choices, [], node)
  claim @is_at(choices, [], @found.top) and @progress.size >= old @progress.size
  claim @progress[node] is not :waiting and @waits_only_as(old self)
  claim never panics
  claim terminates

  var path = List<Int>(), group = node
  while @progress[group] is not :attached {
    // Each group on the path has picked an arc from the next, and the last one from `group`.
    invariant @is_at(choices, path, group) and @waits_only_as(old self)
    invariant group == node or @progress[node] is not :waiting
    decreases 2 * @waiting_count() + path.size

    if @progress[group] is :on_path { group = @contract(choices, edit path, group) }
    group = @advance(choices, edit path, group)
  }

  while path.pop() is some(member) {
    // The last group on the path has picked an arc from one that hangs from the top.
    invariant @is_at(choices, path, group) and @progress[group] is :attached

    spec before = self
    @progress[member] = :attached
    @offers[member] = Offers.empty()
    @found.attached = proof_only(@found.attached + [member])
    proof attaching_is_sound(before, self, choices, path, member, group)
    group = member
  }
}

// Puts a group on the path, and has it pick the cheapest arc that enters it from outside. Returns
// the group that the arc comes from.
fn Search.advance(edit self, choices: Choices, edit path: List<Int>, group: Int) -> Int {
  proved require choices.reach_every_node(), @is_at(choices, path, group)
  proved require @progress[group] is :waiting
  claim @is_at(choices, path, result) and path == old path + [group]
  claim @progress == (old @progress).with_item_at(group, :on_path)
  claim never panics
  claim terminates

  spec before = self
  proof group_has_a_way_in(@found, choices, group, @offers[group])
  (offer, source) = pop_entering(edit @offers[group], edit @shortcuts, @found, group)
  proof offer_is_best(@found, choices, group, before.offers[group], @offers[group], offer)
  @found.pick(choices, group, offer.slot, offer.cost)
  spec rest = @offers[group]
  @offers[group].take_off(offer.cost)
  proof rest_is_offered(
    before.found,
    @found,
    choices,
    group,
    before.offers[group],
    rest,
    @offers[group],
  )
  @progress[group] = :on_path
  proof picking_is_sound(before, self, choices, path, group, source)
  path.push(group)
  source
}

// Removes the cheapest offer from outside a group, and returns it with the group that it comes
// from. It drops any offers from inside that it meets.
fn pop_entering(
  edit offers: Offers,
  edit shortcuts: [Int],
  found: Contraction,
  group: Int,
) -> (Offer, Int) {
  proved require found.has_shortcuts(shortcuts), found.owners.get(group) == found.top
  proved require offers.is_bounded(), every offer in offers.items() { offer.from <= found.top }
  proved require any offer in offers.items() { not found.holds(group, offer.from) }
  claim found.has_shortcuts(shortcuts)
  claim found.owners.get(result.1) == found.top and found.holds(result.1, result.0.from)
  claim found.is_cheapest_entry(group, old offers, offers, result.0)
  claim never panics
  claim terminates

  var discarded = 0
  loop {
    invariant found.has_shortcuts(shortcuts) and found.keeps_entries(group, old offers, offers)
    decreases offers.items().size

    offer = offers.pop() else panic("every node is reachable from the top")
    source = outermost(edit shortcuts, found, offer.from)
    proof is_source_or_apart(found, group, source, offer.from)
    if source != group { return (offer, source) }

    // In a dense graph most arcs end up inside a loop, and it's far quicker to drop them together.
    discarded += 1
    if discarded * arcs_swept_per_pop > offers.size() {
      drop_inner(edit offers, edit shortcuts, found, group)
    }
  }
}

fn drop_inner(edit offers: Offers, edit shortcuts: [Int], found: Contraction, group: Int) {
  proved require found.has_shortcuts(shortcuts), found.owners.get(group) == found.top
  proved require every offer in offers.items() { offer.from <= found.top }
  claim found.has_shortcuts(shortcuts) and found.keeps_entries(group, old offers, offers)
  claim offers.items().size <= (old offers).items().size
  claim never panics
  claim terminates

  var kept = List<Offer>()
  for at, offer in offers.stored() {
    invariant every other in kept { offers.items().has(other) }
    invariant every done in 0..at {
      found.holds(group, offers.items()[done].from) or kept.has(offers.items()[done])
    }

    source = outermost(edit shortcuts, found, offer.from)
    if source != group { kept.push(offer) }
  }

  offers = Offers.of(kept, offers.discount)
}

// Takes the groups from `first` onward off the path, and returns the loop that they make.
fn Search.contract(edit self, choices: Choices, edit path: List<Int>, first: Int) -> Int {
  proved require @is_at(choices, path, first), @progress[first] is :on_path
  claim @is_at(choices, path, result) and path.size <= old path.size - 2
  claim result == old @progress.size and @progress == old @progress + [:waiting]
  claim never panics
  claim terminates

  spec before = self
  start = path.find_last_where(group => group == first) else panic("it's on the path")
  ring = path[start..]
  owner = @found.owners.size
  proof ring_can_close(self, choices, path, start)
  @found.close_loop(choices, ring)
  for member in ring { @shortcuts[member] = owner }
  @shortcuts.push(owner)
  merged = take_offers(edit @offers, ring)
  proof loop_is_offered(before.found, @found, choices, ring, before.offers, merged)
  @offers.push(merged)
  @progress.push(:waiting)
  proof contracting_is_sound(before, self, choices, path, start)
  path.truncate(start)
  owner
}

// Empties the heaps of a ring's members into one.
fn take_offers(edit offers: [Offers], ring: [Int]) -> Offers {
  proved require ring.all_distinct(member => member)
  proved require every member in ring { 0 <= member < offers.size and offers[member].is_bounded() }
  claim is_merged(result, old offers, ring)
  claim every group, kept in offers { ring.has(group) or identical(kept, (old offers)[group]) }
  claim never panics
  claim terminates

  var merged = Offers.empty()
  for at, member in ring {
    invariant every group, kept in offers {
      ring[..at].has(group) or identical(kept, (old offers)[group])
    }

    merged.merge(replace(edit offers[member], Offers.empty()))
  }

  merged
}

// Returns the largest group that holds a node, and shortens the way there for next time.
fn outermost(edit shortcuts: [Int], found: Contraction, node: Int) -> Int {
  proved require found.has_shortcuts(shortcuts), 0 <= node < shortcuts.size
  claim found.has_shortcuts(shortcuts)
  claim found.owners.get(result) == found.top and found.holds(result, node)
  claim never panics
  claim terminates

  var group = node
  while shortcuts[group] != group {
    invariant found.has_shortcuts(shortcuts) and 0 <= group < shortcuts.size
    decreases shortcuts.size - group

    proof holds_in_turn(found, group, shortcuts[group], shortcuts[shortcuts[group]])
    shortcuts[group] = shortcuts[shortcuts[group]]
    group = shortcuts[group]
  }

  group
}
