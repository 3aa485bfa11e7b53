// The terms that the package's claims are written in. They're never compiled, and they call none of
// the code that they judge.

part of arborescence

// Whether every node and edge that the problem mentions exists.
pub spec fn Problem.is_valid(self) -> Bool {
  (every edge in @edges { 0 <= edge.from < @node_count and 0 <= edge.to < @node_count })
    and (every edge in @required { 0 <= edge < @edges.size })
    and (every edge in @forbidden { 0 <= edge < @edges.size })
    and match @roots {
      :fixed(root) => 0 <= root < @node_count
      :free => true
      :priced(prices) => prices.size == @node_count
    }
}

// Whether giving each node this incoming edge, or none for a root, makes a permitted tree.
pub spec fn Problem.permits(self, edges: [Int?]) -> Bool {
  @is_spanned_by(edges) and (@roots is not :free or root_count(edges) <= 1)
}

// The same, but with no limit on the number of roots.
pub spec fn Problem.is_spanned_by(self, edges: [Int?]) -> Bool {
  edges.size == @node_count
    and (every node, incoming in edges { @may_have(node, incoming) })
    and (every edge in @required { edges.has(some(edge)) })
    and every node in 0..@node_count { @ends_at_root(edges, node, @node_count) }
}

pub spec fn Problem.may_have(self, node: Int, incoming: Int?) -> Bool {
  edge = incoming else return @root_price(node) is not none
  0 <= edge < @edges.size and @edges[edge].to == node and not @rules_out(edge)
}

pub spec fn Problem.rules_out(self, edge: Int) -> Bool {
  @forbidden.has(edge) or @is_over_ceiling(edge)
}

pub spec fn Problem.is_over_ceiling(self, index: Int) -> Bool {
  @ceiling is some(most) and @edges.get(index) is some(edge) and edge.cost > most
}

// Whether this is `plain` with a ceiling that no edge exceeds.
pub spec fn Problem.adds_idle_ceiling_to(self, plain: Problem) -> Bool {
  plain.ceiling is none
    and identical(self, Problem { ..plain, ceiling: @ceiling })
    and every edge in 0..@edges.size { not @is_over_ceiling(edge) }
}

// What a node costs as a root, or none if it can't be one.
pub spec fn Problem.root_price(self, node: Int) -> Int? {
  match @roots {
    :fixed(root) => if node == root { 0 } else { none }
    :free => 0
    :priced(prices) => if 0 <= node < prices.size { prices[node] } else { none }
  }
}

// Whether following parents from a node ends at a root, and visits at most `limit` nodes.
pub spec fn Problem.ends_at_root(self, edges: [Int?], node: Int, limit: Int) -> Bool {
  decreases limit

  if limit <= 0 or not 0 <= node < edges.size { return false }
  edge = edges[node] else return true
  0 <= edge < @edges.size and @ends_at_root(edges, @edges[edge].from, limit - 1)
}

pub spec fn root_count(edges: [Int?]) -> Int { edges.count(incoming => incoming is none) }

// The costs of a tree's edges and the prices of its roots.
pub spec fn Problem.total(self, edges: [Int?]) -> Int {
  range_list(0, edges.size).sum(node => @cost_at(edges, node))
}

pub spec fn Problem.cost_at(self, edges: [Int?], node: Int) -> Int {
  if not 0 <= node < edges.size { return 0 }
  edge = edges[node] else return @root_price(node) else 0
  @edges.get(edge)?.cost else 0
}

// Whether a tree is permitted, and its parents and total are those of its edges.
pub spec fn Problem.accepts(self, tree: Tree) -> Bool {
  @permits(tree.edges)
    and tree.total == @total(tree.edges)
    and tree.parents.size == tree.edges.size
    and every node, incoming in tree.edges {
      if incoming is some(edge) {
        tree.parents[node] == @edges[edge].from
      } else {
        tree.parents[node] is none
      }
    }
}

// Whether a tree is permitted, and no permitted tree has a lower total.
pub spec fn Problem.is_best(self, tree: Tree) -> Bool {
  @accepts(tree) and every rival: [Int?] {
    if @permits(rival) { tree.total <= @total(rival) }
  }
}

// Whether a tree is the cheapest permitted one apart from `best`, or is none when there's no other.
pub spec fn Problem.is_runner_up(self, runner_up: Tree?, best: [Int?]) -> Bool {
  tree = runner_up else return every rival: [Int?] {
    if @permits(rival) { rival == best }
  }

  @accepts(tree) and tree.edges != best and every rival: [Int?] {
    if @permits(rival) and rival != best { tree.total <= @total(rival) }
  }
}

// Whether these are the cheapest different trees, in order, and the next total is exact.
pub spec fn Problem.is_ranking(self, ranking: Ranking, differ_by: Difference) -> Bool {
  (every tree in ranking.trees { @accepts(tree) and @is_cheapest_of_its_kind(tree, differ_by) })
    and @are_in_order(ranking.trees, differ_by)
    and @is_next_total(ranking.next_total, ranking.trees, differ_by)
}

pub spec fn Problem.is_cheapest_of_its_kind(self, tree: Tree, differ_by: Difference) -> Bool {
  every rival: [Int?] {
    if @permits(rival) and @are_same(tree.edges, rival, differ_by) { tree.total <= @total(rival) }
  }
}

// Whether each tree differs from all those before it, and costs no less.
pub spec fn Problem.are_in_order(self, trees: [Tree], differ_by: Difference) -> Bool {
  every at, tree in trees {
    every earlier in 0..at {
      trees[earlier].total <= tree.total
        and not @are_same(trees[earlier].edges, tree.edges, differ_by)
    }
  }
}

// Whether it's the lowest total of the unlisted trees, and no listed one costs more, or is none
// when they're all listed.
pub spec fn Problem.is_next_total(self, next: i128?, trees: [Tree], differ_by: Difference) -> Bool {
  total = next else return every rival: [Int?] { not @is_unlisted(rival, trees, differ_by) }
  (any rival: [Int?] {
    @is_unlisted(rival, trees, differ_by) and total == @total(rival)
  })
    and (every rival: [Int?] {
      if @is_unlisted(rival, trees, differ_by) { total <= @total(rival) }
    })
    and every tree in trees { tree.total <= total }
}

// Whether a tree is permitted, and differs from all those listed.
pub spec fn Problem.is_unlisted(self, edges: [Int?], trees: [Tree], differ_by: Difference) -> Bool {
  @permits(edges) and every tree in trees { not @are_same(tree.edges, edges, differ_by) }
}

// Whether the list keeps within the count and the margin, and only stops at one of them or when no
// tree is left.
pub spec fn Ranking.stops_at(self, count: Int, margin: i128?) -> Bool {
  @trees.size <= count
    and (every tree in @trees { @is_within(tree.total, margin) })
    and if @next_total is some(total) { @trees.size == count or not @is_within(total, margin) }
}

pub spec fn Ranking.is_within(self, total: Int, margin: i128?) -> Bool {
  if margin is some(most) and @trees.size > 0 { total <= @trees[0].total + most }
}

pub spec fn are_valid_limits(count: Int, margin: i128?) -> Bool {
  count >= 0 and if margin is some(most) { most >= 0 }
}

pub spec fn is_negative_limit(mistake: Invalid, count: Int, margin: i128?) -> Bool {
  (mistake == :negative_count(count) and count < 0)
    or (mistake is :negative_margin(most) and margin == most and most < 0)
}

// Whether two trees count as one in a ranking.
pub spec fn Problem.are_same(self, a: [Int?], b: [Int?], differ_by: Difference) -> Bool {
  match differ_by {
    :edges => a == b
    :parents => @have_same_parents(a, b)
  }
}

pub spec fn Problem.have_same_parents(self, a: [Int?], b: [Int?]) -> Bool {
  a.size == b.size and every node in 0..a.size { @parent(a[node]) == @parent(b[node]) }
}

pub spec fn Problem.parent(self, incoming: Int?) -> Int? {
  if incoming is some(edge) { @source(edge) } else { none }
}

// Whether no two edges have the same ends, and none is listed as forbidden.
internal spec fn Problem.is_free_of_labels(self) -> Bool {
  @edges.all_distinct(edge => (edge.from, edge.to)) and @forbidden.is_empty()
}

pub spec fn Problem.has_tree(self) -> Bool {
  any edges: [Int?] { @permits(edges) }
}

// Whether the problem has the mistake that's named.
pub spec fn Problem.has_mistake(self, mistake: Invalid) -> Bool {
  match mistake {
    :edge_leaves_graph(index) => @edges.get(index) is some(edge)
      and not (0 <= edge.from < @node_count and 0 <= edge.to < @node_count)
    :no_such_edge(edge) =>
      (@required.has(edge) or @forbidden.has(edge)) and not 0 <= edge < @edges.size
    :no_such_root(node) => @roots == :fixed(node) and not 0 <= node < @node_count
    :wrong_price_count(count) =>
      @roots is :priced(prices) and count == prices.size and count != @node_count
    :negative_count(_) | :negative_margin(_) => false
  }
}

// Whether a refusal names its cause. A clash comes before any other reason.
pub spec fn Problem.is_explained_by(self, reason: NoTree) -> Bool {
  match reason {
    :clash(clash) => @has_clash(clash)
    :unreachable(nodes) => @is_free_of_clashes() and @are_unreachable(nodes)
    :no_common_root(groups) => @is_free_of_clashes() and @roots is :free and @need_own_roots(groups)
  }
}

// Whether the edges are required, and clash in the way that's named.
pub spec fn Problem.has_clash(self, clash: Clash) -> Bool {
  match clash {
    :also_forbidden(edge) => @required.has(edge) and @forbidden.has(edge)
    :enters_root(edge) => @required.has(edge) and @roots is :fixed(root) and @target(edge) == root
    :same_target(a, b) =>
      a != b and @required.has(a) and @required.has(b) and @target(a) == @target(b)
    :cycle(edges) => @is_required_cycle(edges)
    :over_ceiling(edge) => @required.has(edge) and @is_over_ceiling(edge)
  }
}

pub spec fn Problem.is_free_of_clashes(self) -> Bool {
  every clash: Clash { not @has_clash(clash) }
}

// Whether the edges are required, each begins where the next one ends, and they go round just once.
pub spec fn Problem.is_required_cycle(self, edges: [Int]) -> Bool {
  edges.size > 0
    and (every edge in edges { @required.has(edge) })
    and (every at in 1..edges.size { @source(edges[at - 1]) == @target(edges[at]) })
    and @source(edges[edges.size - 1]) == @target(edges[0])
    and edges.all_distinct(edge => @target(edge))
}

pub spec fn Problem.source(self, edge: Int) -> Int { @edges.get(edge)?.from else -1 }
pub spec fn Problem.target(self, edge: Int) -> Int { @edges.get(edge)?.to else -1 }

// Whether a path may use an edge: it isn't ruled out, and no required edge displaces it.
pub spec fn Problem.may_follow(self, edge: Int) -> Bool {
  not @rules_out(edge)
    and every other in @required { other == edge or @target(other) != @target(edge) }
}

pub spec fn Problem.may_be_root(self, node: Int) -> Bool {
  @root_price(node) is not none and every edge in @required { @target(edge) != node }
}

// Whether these are nodes, and no path leads to one of them from any other node.
pub spec fn Problem.is_sealed(self, nodes: [Int]) -> Bool {
  (every node in nodes { 0 <= node < @node_count }) and every index, edge in @edges {
    if @may_follow(index) and nodes.has(edge.to) { nodes.has(edge.from) }
  }
}

pub spec fn Problem.is_cut_off(self, nodes: [Int]) -> Bool {
  @is_sealed(nodes) and every node in nodes { not @may_be_root(node) }
}

// Whether these are all the nodes that no possible root has a path to, in rising order.
pub spec fn Problem.are_unreachable(self, nodes: [Int]) -> Bool {
  nodes.size > 0 and is_rising(nodes) and @is_cut_off(nodes) and every others: [Int] {
    if @is_cut_off(others) { is_subset(others, nodes) }
  }
}

// Whether these are all the smallest sealed groups, in the order of their lowest nodes, and there's
// more than one.
pub spec fn Problem.need_own_roots(self, groups: [List<Int>]) -> Bool {
  groups.size > 1
    and (every group in groups {
      group.size > 0 and is_rising(group) and @is_smallest_sealed(group)
    })
    and (every at in 1..groups.size { groups[at - 1][0] < groups[at][0] })
    and every nodes: [Int] {
      if nodes.size > 0 and @is_sealed(nodes) {
        any group in groups { is_subset(group, nodes) }
      }
    }
}

// Whether a group is sealed, and every sealed group that has one of its nodes has them all.
pub spec fn Problem.is_smallest_sealed(self, group: [Int]) -> Bool {
  @is_sealed(group) and every others: [Int] {
    if @is_sealed(others) and any node in others { group.has(node) } { is_subset(group, others) }
  }
}

pub spec fn is_subset(part: [Int], whole: [Int]) -> Bool {
  every node in part { whole.has(node) }
}

pub spec fn is_rising(nodes: [Int]) -> Bool {
  every at in 1..nodes.size { nodes[at - 1] < nodes[at] }
}
