// Hands out a problem's trees one at a time, cheapest first. It isn't told how many are wanted, so
// that can't change the order of tied trees.

import ../arborescence { Problem, Tree }
import ./region { Region }

// Each tree that's left is in exactly one region, and no region is empty.
pub type Ranker { problem: Problem, regions: Heap<Region> }

fn is_cheaper(a: Region, b: Region) -> Bool { a.cheapest.total < b.cheapest.total }

// `best` comes out first, whichever other trees tie with it.
pub fn Ranker.new(take problem: Problem, take best: Tree) -> Ranker {
  var regions = Heap<Region>()
  regions.push(Region.whole(best), is_cheaper)
  Ranker { problem, regions }
}

// Returns the lowest total of the trees that are left, if there are any.
pub fn Ranker.next_total(self) -> i128? { @regions.peek()?.cheapest.total }

// Removes the cheapest tree. There has to be one left.
pub fn Ranker.pop(edit self) -> Tree {
  region = @regions.pop(is_cheaper) else panic("a tree is left")
  (first, second) = region.split(@problem)
  if take first is some(share) { @regions.push(share, is_cheaper) }
  if take second is some(share) { @regions.push(share, is_cheaper) }
  take region.cheapest
}
