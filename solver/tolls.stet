// What Edmonds' algorithm learns about every tree, and not just the one that it finds.
//
// Each group charges a toll to the arcs that enter it, which is what its own pick cost. No arc
// costs less than its tolls, and the arcs of the best tree cost exactly that.

import ./contraction { Contraction }
import ./hierarchy { Hierarchy }

pub data Tolls {
  groups: Hierarchy,
  levels: List<i128>,  // The tolls of a group and of all the loops around it.
}

pub fn Tolls.of(contraction: Contraction) -> Tolls {
  groups = Hierarchy.of(contraction.owners, contraction.top) else panic("groups nest")
  var levels = List.filled(contraction.owners.size, i128(0))
  for group, toll in reverse contraction.tolls {
    levels[group] = levels[contraction.owners[group]] + toll
  }

  Tolls { groups, levels }
}

// Adds up the tolls of the groups that hold `to` and not `from`.
pub fn Tolls.between(self, from: Size, to: Size) -> i128 {
  @levels[to] - @levels[@groups.meet(from, to)]
}
