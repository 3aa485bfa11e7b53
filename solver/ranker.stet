// Hands out a problem's trees one at a time, cheapest first. The limits only say when to stop, so
// they can't change the order of tied trees.
//
// The second tree has to be the very runner-up that `best_two` gives, and not one that ties with it
// (`ranking_begins_as_the_other_calls_do`, in proved.stet). Four claims are there to show that:
// 1. `Region.of` finds the runner-up when nothing is decided, since it asks `best_two` itself.
// 2. So `Region.split` makes one share of the whole region, whose cheapest tree is the runner-up.
// 3. So after a new ranker's first `pop`, the runner-up is next.
// 4. So `Ranker.list` puts it second.

part lemmas/idle_ceiling/ranker

import ../arborescence { Problem, Ranking, Tree, are_valid_limits, best_two }
import ./choices { total_is_bounded }
import ./region { Region, is_in, splits_alike }

// Each tree that's left is in exactly one region, and no region is empty.
pub type Ranker { problem: Problem, regions: Heap<Region> }
  claim @problem.is_valid() and is_heap(@regions.items(), is_cheaper)
  claim every region in @regions.items() { region.is_sound(@problem) }
  claim every rival: [Int?] {
    if @problem.permits(rival) { holders(@regions.items(), rival) <= 1 }
  }

fn is_cheaper(a: Region, b: Region) -> Bool { a.cheapest.total < b.cheapest.total }

// `best` comes out first, whichever other trees tie with it.
pub fn Ranker.new(take problem: Problem, take best: Tree) -> Ranker {
  proved require problem.is_valid(), problem.is_best(best)
  claim result.problem == old problem and result.next() == old best and result.is_new()
  claim never panics
  claim terminates

  var regions = Heap<Region>()
  regions.push(Region.whole(best), is_cheaper)
  Ranker { problem, regions }
}

// Lists the trees as far as the limits allow.
pub fn Ranker.list(take self, count: Int, margin: i128?) -> Ranking {
  spec start = old self
  spec problem = start.problem

  proved require @is_new(), are_valid_limits(count, margin)
  claim problem.is_ranking(result, :edges) and result.stops_at(count, margin)
  claim every at, tree in result.trees { start.tree_at(at) == tree }
  claim if count > 0 { result.trees.first() == start.next() }

  // Step 4 of making the second tree the runner-up. The steps are at the top of this file.
  claim if result.trees.size > 1 and best_two(problem) returns two and start.next() == two.best {
    two.runner_up == result.trees[1]
  }

  claim never panics
  claim terminates

  lowest = @next_total() else panic("a new ranker has the best tree")
  proof if @next() is some(best) { total_is_bounded(problem, best.edges) }
  var trees = List<Tree>()
  while trees.size < count and @next_total() is some(total) {
    invariant @problem == problem and trees.size <= count
    invariant identical(start.after(trees.size), some(self))
    invariant every at, tree in trees { start.tree_at(at) == tree }
    invariant if trees.size > 0 and best_two(problem) returns two and start.next() == two.best {
      (trees.get(1) else @next()) == two.runner_up
    }

    invariant problem.are_in_order(trees, :edges)
    invariant every rival: [Int?] { @has(rival) == problem.is_unlisted(rival, trees, :edges) }
    invariant every tree in trees {
      problem.accepts(tree) and every rival: [Int?] {
        if @has(rival) { tree.total <= problem.total(rival) }
      }
    }

    invariant if margin is some(most) {
      every tree in trees { tree.total <= lowest + most }
    }

    decreases count - trees.size

    proof if @next() is some(next) { total_is_bounded(problem, next.edges) }

    // Adding the margin to the lowest total could overflow.
    if margin is some(most) and total - lowest > most { break }
    trees.push(@pop())
  }

  Ranking { trees, next_total: @next_total() }
}

// Returns the lowest total of the trees that are left, if there are any.
fn Ranker.next_total(self) -> i128? {
  claim if @next() is some(tree) {
    result == tree.total and @problem.accepts(tree) and @has(tree.edges)
  } else {
    result is none
  }

  claim every rival: [Int?] {
    if @has(rival) { result is some(total) and total <= @problem.total(rival) }
  }

  claim never panics

  @regions.peek()?.cheapest.total
}

// Removes the cheapest tree.
fn Ranker.pop(edit self) -> Tree {
  proved require @next() is not none
  claim (old self).next() == result and @problem == old @problem
  claim every rival: [Int?] {
    @has(rival) == ((old self).has(rival) and rival != result.edges)
  }

  // Step 3 of making the second tree the runner-up.
  claim if (old self).is_new() and best_two(@problem) returns two and two.best == result {
    @next() == two.runner_up
  }

  claim never panics
  claim terminates

  region = @regions.pop(is_cheaper) else panic("a tree is left")
  prove every rival: [Int?] {
    holders(@regions.items(), rival) + Int(region.has(rival))
      == holders((old @regions).items(), rival)
  }

  (first, second) = region.split(@problem)
  add(edit @regions, first)
  add(edit @regions, second)

  // The cheapest tree has left its region, and every other is in as many regions as before.
  prove every rival: [Int?] {
    if @problem.permits(rival) {
      holders(@regions.items(), rival) + Int(rival == region.cheapest.edges)
        == holders((old @regions).items(), rival)
    }
  }

  take region.cheapest
}

fn add(edit regions: Heap<Region>, take share: Region?) {
  // As a `proved require`, this would keep importers from relying on the claims
  // (slow/importer.sh).
  claim if is_heap((old regions).items(), is_cheaper) { is_heap(regions.items(), is_cheaper) }
  claim every region in regions.items() {
    identical(old share, some(region))
      or any other in (old regions).items() { identical(other, region) }
  }

  claim every rival: [Int?] {
    holders(regions.items(), rival)
      == holders((old regions).items(), rival) + Int(is_in(old share, rival))
  }

  if take share is some(region) { regions.push(region, is_cheaper) }
}

// Whether a tree is permitted, and hasn't been handed out.
spec fn Ranker.has(self, edges: [Int?]) -> Bool {
  @problem.permits(edges) and holders(@regions.items(), edges) > 0
}

// The tree that's handed out next.
spec fn Ranker.next(self) -> Tree? { @regions.items().first()?.cheapest }

// The tree that's handed out after so many others.
pub spec fn Ranker.tree_at(self, at: Int) -> Tree? { @after(at)?.next() }

// What the ranker becomes after so many pops, or none if it runs out first.
spec fn Ranker.after(self, pops: Int) -> Ranker? {
  decreases pops

  if pops <= 0 { return self }
  before = try @after(pops - 1)
  before.popped()
}

// This is only here for `after`, since a claim can't call a method that edits.
fn Ranker.popped(self) -> Ranker? {
  if @next_total() is none { return none }
  var ranker = copy self
  _ = ranker.pop()
  ranker
}

// Whether no tree has been handed out.
spec fn Ranker.is_new(self) -> Bool { @regions.items() is [region] and region.is_whole() }

spec fn holders(regions: [Region], edges: [Int?]) -> Int {
  regions.count(region => region.has(edges))
}
