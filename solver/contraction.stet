// Edmonds' algorithm, with Tarjan's heaps.
//
// A group is a single node, or a loop of smaller groups. Each group picks the cheapest arc that
// enters it, and pays for it by taking that cost off all the arcs that enter it. When the picks
// close a loop, the loop becomes a new group, which picks in its turn.
//
// search.stet does that, soundness.stet says what's true of its result, and this file reopens the
// loops.

part search
part soundness
part lemmas/nesting
part lemmas/growth
part lemmas/offered
part lemmas/search
part lemmas/reopening
part lemmas/root_groups, lemmas/tree

import ../arborescence { Problem, is_rising, is_subset }
import ./choices {
  Choices, closed_is_sealed, reaches_top, reaching, reaching_spreads_down, spread_down,
}
import ./offers { Offer, Offers }

// Each list has an item for each group. The nodes come first, then the top, and then the loops,
// each after its members.
pub data Contraction {
  top: Size,
  owners: List<Size>,  // The loop that a group is a member of, or else the top.
  picks: List<Pick?>,  // Only the top has none.
  tolls: List<i128>,   // What was left of that arc's cost.

  // A loop's members, each of which picked an arc from the next.
  rings: ProofOnly<List<List<Int>>> = proof_only([]),

  // The outermost groups, in the order that they came to hang from the top.
  attached: ProofOnly<List<Int>> = proof_only([]),
}

// The arc that a group picked, and the node that it leads to.
pub data Pick { slot: Size, to: Size }

// Every node has to be reachable from the top.
pub fn Contraction.of(choices: Choices) -> Contraction {
  proved require choices.is_well_formed(), choices.reach_every_node()
  claim result.is_complete(choices)
  claim never panics
  claim terminates

  var search = Search.new(choices)
  for node in 0..choices.top {
    invariant search.is_at(choices, [], choices.top)
    invariant every group, progress in search.progress {
      progress is not :waiting or node <= group < choices.top
    }

    if search.progress[node] is :waiting { search.attach(choices, node) }
  }

  take search.found
}

// Reopens the loops from the outside in, and returns the slot of each node's arc. The arc that
// enters a loop replaces the pick of the member that it leads to, and the others keep theirs.
pub fn Contraction.reopen(self) -> List<Int> {
  proved require @can_reopen(@picks)
  claim @reopens_as(@picks, result)

  @reopen_with(@picks)
}

// Like `reopen`, but the member of `owner` that holds the node `to` picks the arc in `slot`.
pub fn Contraction.reopen_through(self, slot: Size, to: Size, owner: Size) -> List<Int> {
  spec changed = @picks.with_item_at(@member_of(owner, to), Pick { slot, to })
  proved require @can_reopen(@picks),
    to < @top,
    owner == @top or (@holds(owner, to) and owner != to)
  claim @can_reopen(changed) and @reopens_as(changed, result)
  claim never panics
  claim terminates

  proof member_holds(self, owner, to)
  var member = to
  while @owners[member] != owner {
    invariant member < @owners.size
      and member != @top
      and @member_of(owner, member) == @member_of(owner, to)
    decreases @owners.size - member

    member = @owners[member]
  }

  var picks = copy @picks
  picks[member] = Pick { slot, to }
  @reopen_with(picks)
}

fn Contraction.reopen_with(self, picks: [Pick?]) -> List<Int> {
  proved require @can_reopen(picks)
  claim @reopens_as(picks, result)
  claim never panics
  claim terminates

  prove every group in 0..picks.size { group <= @payer(picks, group) < picks.size } by {
    if group != @top { payer_holds(self, picks, group) }
  }

  var slots = List.filled(@top, 0), is_entered = List.filled(picks.size, false)
  for group, picked in reverse picks {
    invariant every other, entered in is_entered {
      entered == (@payer(picks, other) != other and @payer(picks, other) >= group)
    }

    invariant every node, slot in slots {
      @payer(picks, node) < group or slot == slot_in(picks, @payer(picks, node))
    }

    proof if group != @top { payer_pays_for(self, picks, group) }
    if is_entered[group] { continue }
    pick = picked else continue
    slots[pick.to] = pick.slot
    spec was_entered = is_entered
    var inner: Int = pick.to
    while inner != group {
      invariant every other, was in was_entered {
        is_entered[other] == (was or (other < inner and @holds(other, pick.to)))
      }

      decreases group - inner

      proof owner_is_next(self, pick.to, inner, group)
      is_entered[inner] = true
      inner = @owners[inner]
    }
  }

  slots
}

// Returns the nodes of each outermost group that hangs straight from the top, in order.
pub fn Contraction.root_groups(self, choices: Choices) -> List<List<Int>> {
  proved require @is_complete(choices)
  claim @has_root_groups(choices, result, @top)
  claim never panics
  claim terminates

  var holders = List.filled_by(@owners.size, group => group)
  for group, owner in reverse @owners {
    invariant holders.size == @owners.size and every other, holder in holders {
      holder == if other < group { other } else { @outermost(other) }
    }

    if owner != @top { holders[group] = holders[owner] }
  }

  var groups = List<List<Int>>(), places: List<Size?> = List.filled(holders.size, none)
  for node, holder in holders[..@top] {
    invariant @has_root_groups(choices, groups, node) and places.size == holders.size
    invariant every at, group in groups { places.get(@outermost(group[0])) == some(some(at)) }
    invariant every other, place in places {
      if place is some(at) { at < groups.size and @outermost(groups[at][0]) == other }
    }

    proof outermost_holds(self, choices, node)
    if @picks[holder] is some(pick) and choices.arc(pick.slot).from == @top {
      if places[holder] is some(place) {
        groups[place].push(node)
      } else {
        places[holder] = groups.size
        groups.push([node])
      }
    }
  }

  groups
}

fn Contraction.add_group(edit self, ring: ProofOnly<List<Int>>) {
  claim identical(self, Contraction {
    ..old self,
    owners: @owners,
    picks: @picks,
    tolls: @tolls,
    rings: @rings,
  })

  claim @owners == old @owners + [@top] and @rings == old @rings + [ring]
  claim @picks == old @picks + [none] and @tolls == old @tolls + [0]

  @owners.push(@top)
  @picks.push(none)
  @tolls.push(0)
  @rings = proof_only(@rings + [ring])
}

// Makes a loop of some groups that have each picked an arc from the next.
fn Contraction.close_loop(edit self, choices: Choices, ring: [Int]) {
  proved require @is_sound(choices), ring.size > 0, @is_chain(choices, ring, ring[0])
  proved require every member in ring { not @attached.has(member) }
  claim @is_sound(choices) and (old self).grows_into(self) and (old self).closes_into(self, ring)
  claim never panics

  for member in ring { @owners[member] = @owners.size }
  @add_group(proof_only(ring))
  proof closing_is_sound(old self, self, choices, ring)
}

// Has a group pick an arc, and pay what's left of its cost.
fn Contraction.pick(edit self, choices: Choices, group: Int, slot: Size, toll: i128) {
  proved require @is_sound(choices), @picks.get(group) == some(none)
  proved require @is_entered_by(choices, group, slot), toll == @cost_left(choices, group, slot)
  proved require every other in 0..choices.arcs.size {
    if @is_entered_by(choices, group, other) { toll <= @cost_left(choices, group, other) }
  }

  claim @is_sound(choices) and (old self).grows_into(self)
  claim @owners == old @owners and @attached == old @attached
  claim @slot(group) == slot and @tolls == (old @tolls).with_item_at(group, toll)
  claim @picks == (old @picks).with_item_at(group, @picks[group])
  claim never panics

  @picks[group] = Pick { slot, to: choices.arc(slot).to }
  @tolls[group] = toll
  proof past_is_kept(old self, self, choices)
}
