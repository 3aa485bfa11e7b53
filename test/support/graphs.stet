// The graphs that more than one timing program uses, and what they compare of a ranking.

import arborescence { Edge, Problem, Ranking }

// One loop through every node, with a free root. Edge n leaves node n, and costs n.
pub fn ring(size: Size) -> Problem {
  edges = List.filled_by(size, node => Edge { from: node, to: (node + 1) % size, cost: node })
  Problem { node_count: size, edges, roots: :free }
}

// Each word has a link to each other, which costs more the further apart they are. A link has an
// edge for each label, and the last is its cheapest.
pub fn sentence(words: Size, labels: Size) -> Problem {
  var edges = List<Edge>()
  for from in 0..words {
    for to in 0..words {
      if from == to { continue }
      for label in reverse 0..labels {
        edges.push(Edge { from, to, cost: 100 * (from - to).abs() + label })
      }
    }
  }

  Problem { node_count: words, edges, roots: :fixed(0) }
}

// Returns the listed trees' totals, and the next total.
pub fn totals_of(ranking: Ranking) -> (List<i128>, i128?) {
  (ranking.trees.map(tree => tree.total), ranking.next_total)
}
