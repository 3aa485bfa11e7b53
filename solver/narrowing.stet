// Shows that required and forbidden edges only rule trees out, and change nothing else about them.
// This file is only here for its proofs.

import ../arborescence { Problem, Ranking, Tree }

// Whether two problems differ only in the edges that they require and forbid.
pub spec fn share_graph(a: Problem, b: Problem) -> Bool {
  a.node_count == b.node_count
    and a.edges == b.edges
    and a.roots == b.roots
    and a.ceiling == b.ceiling
}

// Whether a tree has all of a problem's required edges, and none of its forbidden ones.
pub spec fn obeys(problem: Problem, edges: [Int?]) -> Bool {
  (every edge in problem.required { edges.has(some(edge)) })
    and every edge in problem.forbidden { not edges.has(some(edge)) }
}

// Whether, for each choice of parents that the problem permits, `thinned` permits just one tree,
// and that's the cheapest.
pub spec fn picks_one_of_each(thinned: Problem, problem: Problem) -> Bool {
  share_graph(problem, thinned)
    and (every edges: [Int?] {
      if thinned.permits(edges) { problem.permits(edges) }
    })
    and (every rival: [Int?] {
      if problem.permits(rival) {
        any edges: [Int?] { stands_in(thinned, problem, edges, rival) }
      }
    })
    and every a: [Int?] {
      every b: [Int?] {
        if thinned.permits(a) and thinned.permits(b) and problem.have_same_parents(a, b) { a == b }
      }
    }
}

pub spec fn stands_in(thinned: Problem, problem: Problem, edges: [Int?], rival: [Int?]) -> Bool {
  thinned.permits(edges)
    and problem.have_same_parents(edges, rival)
    and problem.total(edges) <= problem.total(rival)
}

pub proof fn tree_carries_over(a: Problem, b: Problem, edges: [Int?]) {
  require share_graph(a, b), a.permits(edges)
  claim obeys(a, edges) and b.permits(edges) == obeys(b, edges)
  claim a.total(edges) == b.total(edges)
}

pub proof fn best_carries_over(thinned: Problem, problem: Problem, best: Tree) {
  require picks_one_of_each(thinned, problem), problem.is_best(best), thinned.permits(best.edges)
  claim thinned.is_best(best)
}

pub proof fn ranking_carries_over(thinned: Problem, problem: Problem, ranking: Ranking) {
  require picks_one_of_each(thinned, problem), thinned.is_ranking(ranking, :edges)
  claim problem.is_ranking(ranking, :parents)

  trees = ranking.trees

  prove every tree in trees { problem.is_cheapest_of_its_kind(tree, :parents) } by {
    prove every rival: [Int?] {
      every edges: [Int?] {
        if stands_in(thinned, problem, edges, rival)
            and problem.have_same_parents(tree.edges, rival) {
          edges == tree.edges
        }
      }
    }
  }

  prove every edges: [Int?] {
    if thinned.is_unlisted(edges, trees, :edges) {
      problem.is_unlisted(edges, trees, :parents) and problem.total(edges) == thinned.total(edges)
    }
  }

  prove every rival: [Int?] {
    if problem.is_unlisted(rival, trees, :parents) {
      ranking.next_total is some(total) and total <= problem.total(rival)
    }
  }
}
