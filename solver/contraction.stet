// Edmonds' algorithm, with Tarjan's heaps.
//
// A group is a single node, or a loop of smaller groups. Each group picks the cheapest arc that
// enters it, and pays for it by taking that cost off all the arcs that enter it. When the picks
// close a loop, the loop becomes a new group, which picks in its turn.

part soundness, proofs/nesting

import ./choices { Choices }
import ./offers { Offer, Offers }

// Each list has an item for each group. The nodes come first, then the top, and then the loops,
// each after its members.
pub data Contraction {
  top: Size,
  owners: List<Size>,  // The loop that a group is a member of, or else the top.
  picks: List<Pick?>,  // Only the top has none.
  tolls: List<i128>,  // What was left of that arc's cost.
  rings: ProofOnly<List<List<Int>>> = proof_only([]),  // A loop's members, in order.
  // The outermost groups, in the order that they came to hang from the top.
  attached: ProofOnly<List<Int>> = proof_only([]),
}

// The arc that a group picked, and the node that it leads to.
pub data Pick { slot: Size, to: Size }

// Every node has to be reachable from the top.
pub fn Contraction.of(choices: Choices) -> Contraction {
  top = choices.top
  var search = Search.new(choices)
  for node in 0..top {
    if search.progress[node] is :waiting { search.attach(choices, node) }
  }

  Contraction {
    top,
    owners: take search.owners,
    picks: take search.picks,
    tolls: take search.tolls,
  }
}

// Reopens the loops from the outside in, and returns the slot of each node's arc. The arc that
// enters a loop replaces the pick of the member that it leads to, and the others keep theirs.
pub fn Contraction.reopen(self) -> List<Int> {
  var slots = List.filled(@top, 0), is_entered = List.filled(@picks.size, false)
  for group, picked in reverse @picks {
    if is_entered[group] { continue }
    pick = picked else continue
    slots[pick.to] = pick.slot
    var inner: Int = pick.to
    while inner != group {
      is_entered[inner] = true
      inner = @owners[inner]
    }
  }

  slots
}

// Like `reopen`, but the member of `owner` that holds the node `to` picks the arc in `slot`.
pub fn Contraction.reopen_through(self, slot: Size, to: Size, owner: Size) -> List<Int> {
  var member = to
  while @owners[member] != owner { member = @owners[member] }
  var changed = copy self
  changed.picks[member] = Pick { slot, to }
  changed.reopen()
}

// Returns the nodes of each outermost group that hangs straight from the top, in order.
pub fn Contraction.root_groups(self, choices: Choices) -> List<List<Int>> {
  var holders = List.filled_by(@owners.size, group => group)
  for group, owner in reverse @owners {
    if owner != @top { holders[group] = holders[owner] }
  }

  var members = Map<Int, List<Int>>()
  for node, group in holders[..@top] {
    if @picks[group] is some(pick) and choices.arc(pick.slot).from == @top {
      members.get_or_insert(group, []).push(node)
    }
  }

  members.values()
}

// About how many arcs a pass over a large heap can test in the time that it takes to pop one.
const arcs_swept_per_pop = 64

type Progress = waiting | on_path | attached

// The lists are indexed by group, as a Contraction's are.
type Search {
  top: Size,
  owners: List<Size>,
  picks: List<Pick?>,
  tolls: List<i128>,
  shortcuts: List<Int>,  // A loop that holds the group, or the group itself if there's none.
  progress: List<Progress>,
  offers: List<Offers>,
}

fn Search.new(choices: Choices) -> Search {
  top = choices.top
  var incoming = List.filled(top + 1, List<Offer>())
  for slot, usable in choices.arcs {
    if usable is some(arc) {
      incoming[arc.to].push(Offer { slot, from: arc.from, cost: arc.cost })
    }
  }

  var search = Search {
    top,
    owners: [],
    picks: [],
    tolls: [],
    shortcuts: [],
    progress: [],
    offers: [],
  }

  for offers in take incoming { search.add_group(Offers.of(offers)) }

  search.progress[top] = :attached
  search
}

fn Search.add_group(edit self, take offers: Offers) {
  @shortcuts.push(@owners.size)
  @owners.push(@top)
  @picks.push(none)
  @tolls.push(0)
  @progress.push(:waiting)
  @offers.push(offers)
}

// Follows picks backward from a node, contracting each loop that they close, until they come to a
// group that already hangs from the top.
fn Search.attach(edit self, choices: Choices, node: Int) {
  var path = List<Int>(), group = node
  while @progress[group] is not :attached {
    if @progress[group] is :on_path { group = @contract(edit path, group) }
    @progress[group] = :on_path
    path.push(group)
    group = @pick_arc(choices, group)
  }

  for member in path {
    @progress[member] = :attached
    @offers[member] = Offers.empty()
  }
}

// Picks the cheapest arc that enters a group from outside, and returns the group that it comes
// from.
fn Search.pick_arc(edit self, choices: Choices, group: Int) -> Int {
  var discarded = 0
  loop {
    offer = @offers[group].pop() else panic("every node is reachable from the top")
    source = outermost(edit @shortcuts, offer.from)
    if source != group {
      @offers[group].take_off(offer.cost)
      @picks[group] = Pick { slot: offer.slot, to: choices.arc(offer.slot).to }
      @tolls[group] = offer.cost
      return source
    }

    // In a dense graph most arcs end up inside a loop, and it's far quicker to drop them together.
    discarded += 1
    if discarded * arcs_swept_per_pop > @offers[group].size() {
      @offers[group].retain(other => outermost(edit @shortcuts, other.from) != group)
    }
  }
}

// Takes the groups from `first` onward off the path, and returns the loop that they make.
fn Search.contract(edit self, edit path: List<Int>, first: Int) -> Int {
  owner = @owners.size
  var offers = Offers.empty()
  while path.pop() is some(member) {
    @owners[member] = owner
    @shortcuts[member] = owner
    offers.merge(replace(edit @offers[member], Offers.empty()))
    if member == first { break }
  }

  @add_group(offers)
  owner
}

// Returns the largest group that holds a node, and shortens the way there for next time.
fn outermost(edit shortcuts: [Int], node: Int) -> Int {
  var group = node
  while shortcuts[group] != group {
    shortcuts[group] = shortcuts[shortcuts[group]]
    group = shortcuts[group]
  }

  group
}
