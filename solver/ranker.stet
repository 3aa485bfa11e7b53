// Hands out a problem's trees one at a time, cheapest first. It isn't told how many are wanted, so
// that can't change the order of tied trees.

import ../arborescence { Problem, Tree, best_two }
import ./region { Region, is_in }

// Each tree that's left is in exactly one region, and no region is empty.
pub type Ranker { pub readonly problem: Problem, regions: Heap<Region> }
  claim @problem.is_valid() and is_heap(@regions.items(), is_cheaper)
  claim every region in @regions.items() { region.is_sound(@problem) }
  claim every rival: [Int?] {
    if @problem.permits(rival) { holders(@regions.items(), rival) <= 1 }
  }

fn is_cheaper(a: Region, b: Region) -> Bool { a.cheapest.total < b.cheapest.total }

// `best` comes out first, whichever other trees tie with it.
pub fn Ranker.new(take problem: Problem, take best: Tree) -> Ranker {
  proved require problem.is_valid(), problem.is_best(best)
  claim result.problem == old problem and result.next() == old best and result.is_new()
  claim every rival: [Int?] { result.has(rival) == (old problem).permits(rival) }
  claim never panics
  claim terminates

  var regions = Heap<Region>()
  regions.push(Region.whole(best), is_cheaper)
  Ranker { problem, regions }
}

// Returns the lowest total of the trees that are left, if there are any.
pub fn Ranker.next_total(self) -> i128? {
  claim if @next() is some(tree) {
    result == tree.total and @problem.accepts(tree) and @has(tree.edges)
  } else {
    result is none
  }

  claim every rival: [Int?] {
    if @has(rival) { result is some(total) and total <= @problem.total(rival) }
  }

  claim never panics

  prove every region in @regions.items() { not is_cheaper(region, @regions.items()[0]) }
  @regions.peek()?.cheapest.total
}

// Removes the cheapest tree.
pub fn Ranker.pop(edit self) -> Tree {
  proved require @next() is not none
  claim (old self).next() == result and @problem == old @problem
  claim every rival: [Int?] {
    @has(rival) == ((old self).has(rival) and rival != result.edges)
  }

  claim if (old self).is_new() and best_two(@problem) returns two and two.best == result {
    @next() == two.runner_up
  }

  claim never panics
  claim terminates

  region = @regions.pop(is_cheaper) else panic("a tree is left")
  prove every rival: [Int?] {
    holders(@regions.items(), rival) + Int(region.has(rival))
      == holders((old @regions).items(), rival)
  }

  (first, second) = region.split(@problem)
  add(edit @regions, first)
  add(edit @regions, second)
  prove every rival: [Int?] {
    if @problem.permits(rival) {
      holders(@regions.items(), rival) + Int(rival == region.cheapest.edges)
        == holders((old @regions).items(), rival)
    }
  }

  take region.cheapest
}

fn add(edit regions: Heap<Region>, take share: Region?) {
  proved require is_heap(regions.items(), is_cheaper)
  claim is_heap(regions.items(), is_cheaper)
  claim every region in regions.items() {
    identical(old share, some(region))
      or any other in (old regions).items() { identical(other, region) }
  }

  claim every rival: [Int?] {
    holders(regions.items(), rival)
      == holders((old regions).items(), rival) + Int(is_in(old share, rival))
  }

  if take share is some(region) { regions.push(region, is_cheaper) }
}

// Whether a tree is permitted, and hasn't been handed out.
pub spec fn Ranker.has(self, edges: [Int?]) -> Bool {
  @problem.permits(edges) and holders(@regions.items(), edges) > 0
}

// The tree that's handed out next.
pub spec fn Ranker.next(self) -> Tree? { @regions.items().first()?.cheapest }

// Whether no tree has been handed out.
pub spec fn Ranker.is_new(self) -> Bool { @regions.items() is [region] and region.is_whole() }

spec fn holders(regions: [Region], edges: [Int?]) -> Int {
  regions.count(region => region.has(edges))
}
