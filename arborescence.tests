import random
import ./tests/helpers { expect_refusal, labeled_ring, loop_of_favorites, problem_of, top_two }
import ./tests/samples { constrain, random_problem }

test "a loop of favorites is broken where that costs least" {
  // The edge into 1 is the cheaper way in, but the one into 2 replaces a dearer edge.
  tree = cheapest(loop_of_favorites())
  expect tree == Tree { edges: [none, 3, 1], parents: [none, 2, 0], total: 12 }
}

test "a loop inside a loop is reopened" {
  problem = problem_of(4, [(1, 2, 1), (2, 1, 1), (2, 3, 1), (3, 1, 2), (0, 3, 50), (0, 1, 60)])
  expect cheapest(problem) == Tree { edges: [none, 3, 0, 4], parents: [none, 3, 1, 0], total: 53 }
}

test "edges to the root or from a node to itself are never used, however cheap" {
  problem = problem_of(2, [(1, 1, -9), (1, 0, -9), (0, 1, 4), (0, 1, 3)])
  expect cheapest(problem).edges == [none, 3]
}

test "a total may be too large for an Int" {
  cost = each(Int.min_value(), Int.max_value())
  expect cheapest(problem_of(3, [(0, 1, cost), (1, 2, cost), (2, 1, cost)])).total == i128(cost) * 2
}

test "all the unreachable nodes are named, and no others" {
  problem = problem_of(5, [(0, 1, 9), (2, 1, 1), (2, 3, 1), (3, 2, 1)])
  expect cheapest(problem) fails NoTree.unreachable([2, 3, 4])
}

test "a node that isn't there is refused" {
  node = each(-1, 2, Int.max_value())
  expect cheapest(problem_of(2, [(0, 1, 1), (node, 1, 1)])) fails Invalid.edge_leaves_graph(1)
  expect cheapest(problem_of(2, [(0, node, 1)])) fails Invalid.edge_leaves_graph(0)
  expect cheapest(problem_of(2, [], :fixed(node))) fails Invalid.no_such_root(node)
}

test "a node becomes a root when that costs less than its edge" {
  rows = [(0, 1, 3), (1, 2, 8), (2, 3, 1), (3, 2, 1)]
  forest = cheapest(problem_of(4, rows, :priced([5, 5, 6, 5])))
  expect forest == Tree { edges: [none, 0, 3, none], parents: [none, 0, 3, none], total: 14 }
  expect forest.roots() == [0, 3]
}

test "a price may be negative" {
  problem = problem_of(3, [(0, 1, 0), (1, 2, 3), (0, 2, 6)], :priced([-5, -1, none]))
  expect top_two(problem) == "[- - 1] -3, [- 0 1] -2"
  expect cheapest(problem).roots() == [0, 1]
}

test "a node with no price is never a root" {
  rows = [(0, 1, 99)]
  expect cheapest(problem_of(2, rows, :priced([1, none]))).total == 100
  expect cheapest(problem_of(2, rows, :priced([none, 1]))) fails NoTree.unreachable([0])
}

test "if no node has a price, they're all unreachable" {
  problem = Problem { ..labeled_ring(), roots: :priced([none, none, none]) }
  expect_refusal(problem, :unreachable([0, 1, 2]))
}

test "there has to be a price for each node" {
  count = each(0, 1, 3)
  problem = problem_of(2, [], :priced(List.filled(count, some(1))))
  expect cheapest(problem) fails Invalid.wrong_price_count(count)
}

test "a free root is the one that gives the lowest total" {
  tree = cheapest(problem_of(3, [(0, 1, 2), (1, 2, 7), (2, 0, 3)], :free))
  expect tree.roots() == [2] and tree.total == 5
}

test "a free root stays single, however much a second one would save" {
  high = Int.max_value()
  low = Int.min_value()
  rows = [(0, 1, high), (1, 2, high), (2, 3, high), (3, 2, low), (2, 1, low)]
  expect cheapest(problem_of(4, rows, :free)).roots() == [0]
}

test "when no node reaches all the others, the groups that need a root are named" {
  problem = problem_of(5, [(0, 3, 1), (3, 0, 1), (3, 1, 1), (2, 1, 1)], :free)
  expect cheapest(problem) fails NoTree.no_common_root([[0, 3], [2], [4]])
}

test "a graph with no nodes has the empty tree" {
  problem = problem_of(0, [], each(Roots.free, Roots.priced([])))
  expect cheapest(problem) == Tree { edges: [], parents: [], total: 0 }
}

test "a graph with no nodes can't have a fixed root" {
  expect cheapest(problem_of(0, [], :fixed(0))) fails Invalid.no_such_root(0)
}

test "a lone node is a root, even with a cheap edge to itself" {
  expect top_two(problem_of(1, [(0, 0, -9)], :free)) == "[-] 0"
  expect top_two(problem_of(1, [(0, 0, -9)], :priced([7]))) == "[-] 7"
}

// The best tree has edges 0 and 2.
fn triangle(take required: List<Int>, take forbidden: List<Int>) -> Problem {
  rows = [(0, 1, 1), (0, 2, 5), (1, 2, 1), (2, 1, 3), (1, 0, 1), (2, 2, 0)]
  Problem { ..problem_of(3, rows), required, forbidden }
}

test "a required edge is used and a forbidden one isn't" {
  expect cheapest(triangle([], [])).edges == [none, 0, 2]
  expect cheapest(triangle([3, 3], [])).edges == [none, 3, 1]
  expect cheapest(triangle([], [2, 2])).edges == [none, 0, 1]
}

test "listing the required and forbidden edges twice changes nothing" (seed: Int) {
  var rng = random.new(seed)
  var problem = random_problem(edit rng, 5, 15)
  constrain(edit rng, edit problem)
  Problem { required, forbidden, .. } = problem
  twice = Problem { ..problem, required: required + required, forbidden: forbidden + forbidden }
  two = best_two(problem) catch NoTree(reason) {
    expect best_two(twice) fails NoTree(same) and same == reason
    return
  }

  expect best_two(twice) == two
}

test "a node with a required edge isn't a root, however low its price" {
  roots = each(Roots.free, Roots.priced([-99, 0, 0]))
  expect cheapest(Problem { ..triangle([4], []), roots }).parents[0] == 1
}

test "required edges that clash are named" {
  expect cheapest(triangle([0, 2], [2])) fails NoTree.clash(:also_forbidden(2))
  expect cheapest(triangle([2, 4], [])) fails NoTree.clash(:enters_root(4))
  expect cheapest(triangle([0, 1, 2], [])) fails NoTree.clash(:same_target(1, 2))
  expect cheapest(triangle([2, 3], [])) fails NoTree.clash(:cycle([3, 2]))
  expect cheapest(triangle([0, 5], [])) fails NoTree.clash(:cycle([5]))
}

test "a required edge that only hangs from a loop isn't named with it" {
  rows = [(1, 0, 1), (2, 1, 1), (3, 2, 1), (1, 3, 1)]
  problem = Problem { ..problem_of(4, rows, :free), required: [0, 1, 2, 3] }
  expect cheapest(problem) fails NoTree.clash(:cycle([1, 2, 3]))
}

test "a required edge can cut nodes off, by displacing the only way in" {
  expect cheapest(triangle([3], [1])) fails NoTree.unreachable([1, 2])
}

test "a required edge can leave no node to be the free root" {
  problem = problem_of(3, [(0, 1, 1), (1, 2, 1), (2, 1, 1)], :free)
  expect top_two(problem) == "[- 0 1] 2"
  expect_refusal(Problem { ..problem, required: [2] }, :no_common_root([[0], [1, 2]]))
}

test "an edge that isn't there can't be required or forbidden" {
  edge = each(-1, 6)
  expect cheapest(triangle([edge], [])) fails Invalid.no_such_edge(edge)
  expect cheapest(triangle([], [edge])) fails Invalid.no_such_edge(edge)
}

test "an invalid problem comes before a clash, and a clash before unreachable nodes" {
  // No edge leads to the fourth node.
  roots = each(Roots.fixed(0), Roots.free, Roots.priced([0, 0, 0, none]))
  problem = Problem { ..triangle([2, 3], []), node_count: 4, roots }
  expect cheapest(Problem { ..problem, forbidden: [6] }) fails Invalid.no_such_edge(6)
  expect cheapest(problem) fails NoTree.clash(:cycle([3, 2]))
  expect cheapest(Problem { ..problem, required: [2] }) fails NoTree(reason)
    and reason == if roots is :free { :no_common_root([[0, 1, 2], [3]]) } else { :unreachable([3]) }
}

test "the runner-up may turn a whole path round" {
  rows = [(0, 1, 9), (1, 2, 1), (2, 3, 1), (0, 3, 10), (3, 2, 1), (2, 1, 1)]
  two = best_two(problem_of(4, rows))
  expect two.best.parents == [none, 0, 1, 2] and two.best.total == 11
  expect two.runner_up == Tree { edges: [none, 5, 4, 3], parents: [none, 2, 3, 0], total: 12 }
}

test "a parallel edge at the same cost makes a runner-up that ties" {
  two = best_two(problem_of(2, [(0, 1, 4), (0, 1, 4)]))
  expect two.best.edges == [none, 0]
  expect two.runner_up == Tree { edges: [none, 1], parents: [none, 0], total: 4 }
}

test "the runner-up may have another root, but not a second free one" {
  expect best_two(problem_of(2, [(0, 1, 1), (1, 0, 7)], :free)).runner_up?.parents == [1, none]
  expect best_two(problem_of(2, [(0, 1, Int.max_value())], :free)).runner_up is none
}

test "the runner-up keeps to the required and forbidden edges" {
  expect best_two(triangle([], [])).runner_up?.edges == [none, 0, 1]
  expect best_two(triangle([2], [])).runner_up is none
  expect best_two(triangle([], [1])).runner_up is none
  expect best_two(triangle([2], [2])) fails NoTree.clash(:also_forbidden(2))
}

test "each refusal says what's wrong" {
  expect "{NoTree.unreachable([2, 3])}" == "no root can reach the nodes [2, 3]"
  expect "{NoTree.no_common_root([[0], [1, 2]])}"
    == "each of the groups [[0], [1, 2]] would need its own root"
  expect "{NoTree.clash(:also_forbidden(1))}" == "the required edge 1 is also forbidden"
  expect "{NoTree.clash(:enters_root(1))}" == "the required edge 1 leads to the root"
  expect "{NoTree.clash(:same_target(1, 2))}" == "the required edges 1 and 2 lead to the same node"
  expect "{NoTree.clash(:cycle([1, 2]))}" == "the required edges [1, 2] form a loop"
  expect "{NoTree.clash(:over_ceiling(1))}" == "the required edge 1 costs more than the ceiling"
  expect "{Invalid.edge_leaves_graph(1)}" == "an end of edge 1 isn't a node"
  expect "{Invalid.no_such_edge(9)}" == "there's no edge 9 to require or forbid"
  expect "{Invalid.no_such_root(9)}" == "the root 9 isn't a node"
  expect "{Invalid.wrong_price_count(2)}" == "there are 2 prices, and not one for each node"
  expect "{Invalid.negative_count(-1)}" == "the count -1 is negative"
  expect "{Invalid.negative_margin(-2)}" == "the margin -2 is negative"
}
