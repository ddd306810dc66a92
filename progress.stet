// Keeps track of a family search: which subtree to try next as a center, and the groups so far.
//
// Each qualifying subtree of a focused tree is tried, largest first, unless it's in or inside an
// earlier group. No center ends up inside a later group's member either. That member would be
// larger, eligible, in the same focused tree and have a near copy, so it would already have been in
// or inside a group when the center's turn came. Across trees, that doesn't follow for a copy in
// its center's own tree, which may have no copy in another. So `hits_across` leaves out one that's
// around a center.
part proofs/progress

import ./centers { Centers }
import ./forest { Forest, Node, homes_are_the_trees, trees_are_apart }
import ./grams { common_is_symmetric }
import ./group {
  Asked, Group, are_first_centers, are_in_turn, has_node, have_largest_centers_first,
}
import ./scope { focused_nodes, is_in_focus, qualifies, spec_is_in_scope }
import ./subtree { Subtree }

// A subtree is `open` to being tried until it's in or inside a group's member, or is known to have
// no copy that would make it a center. If both are so, it may have either status.
type Status = open | in_group | without_copy

pub type Progress {
  pub readonly asked: Asked,
  pub readonly focus: ProofOnly<List<Int>?>,
  queue: List<Node>,  // The subtrees to try, of which the first `tried` have had their turn.
  tried: Int = 0,
  statuses: List<Status>,  // There's one for each node of the forest.
  found: List<Group> = [],
  pub readonly centers: Centers,  // Those of the groups that have been found.
}
  claim are_largest_first(@asked, @queue, @focus) and 0 <= @tried <= @queue.size
  claim @asked.are_right(@found) and @asked.are_separate(@found)
  claim are_true(@statuses, @asked, @found) and are_highest(@asked, @found, @focus)
  claim are_in_turn(@found) and are_first_centers(@centers.all, @found, @found.size)
  claim every node in @queue[..@tried] { is_done(@asked, @found, node, @focus) }
  claim every group in @found {
    any node in @queue[..@tried] { group.center.size == @asked.forest.spec_end(node) - node }
  }
  claim have_largest_centers_first(@found)

pub fn Progress.new(asked: Asked, focus: [Int]?) -> Progress {
  claim identical(result.asked, asked) and identical(result.focus, focus)

  Progress {
    asked,
    focus: proof_only(focus),
    queue: largest_first(asked, focus),
    statuses: List.filled(asked.forest.size(), Status.open),
    centers: Centers.new(),
  }
}

fn largest_first(asked: Asked, focus: [Int]?) -> List<Node> {
  claim are_largest_first(asked, result, focus)

  forest = asked.forest
  is_focused = focused_nodes(forest, focus)
  var nodes = List<Node>()
  for node, is_wanted in is_focused {
    invariant every kept in nodes {
      0 <= kept < forest.size() and asked.may_be_center(kept, focus)
    }

    if is_wanted and qualifies(forest, node, asked.min_size, asked.scope) { nodes.push(node) }
  }

  nodes.sort_by_int(node => -forest.node_count(node))
  nodes
}

// Returns the largest open subtree that hasn't been tried. It stays the next until it's ruled out,
// or its outcome is recorded.
pub fn Progress.next_center(edit self) -> Node? {
  claim @continues(old self)
  claim match result {
    some(center) =>
      @is_at(center) and @spec_is_open(center) and @asked.may_be_center(center, @focus)
    none => @is_finished()
  }

  while @tried < @queue.size {
    center = @queue[@tried]
    if @is_open(center) { return center }
    @tried += 1
  }

  none
}

pub fn Progress.is_open(self, node: Node) -> Bool {
  claim result == @spec_is_open(node)

  @statuses[node] is :open
}

pub fn Progress.is_finished(self) -> Bool { @tried == @queue.size }

// Saves some subtrees that have no copies from being tried.
internal fn Progress.rule_out(edit self, nodes: [Node]) {
  proved require every node in nodes { lacks_copy(@asked, node) }
  claim identical(self, Progress { ..old self, statuses: @statuses })

  for node in nodes { @statuses[node] = :without_copy }
}

// Records the next center's group, or that it has none.
internal fn Progress.record(edit self, take around: Group?) {
  proved require @is_outcome(around)
  claim @continues(old self)

  @tried += 1
  group = take around else return
  proof new_group_is_separate(@asked, @found, @queue, @tried - 1, group, @focus)

  mark_members(@asked.forest, group, edit @statuses)
  @centers.add(group.center)
  @found.push(group)
}

fn mark_members(forest: Forest, group: Group, edit statuses: [Status]) {
  claim every node, status in statuses {
    status == if group.covers(forest, node) { Status.in_group } else { (old statuses)[node] }
  }

  mark_member(forest, group.center, edit statuses)
  for hit in group.copies { mark_member(forest, hit.subtree, edit statuses) }
}

fn mark_member(forest: Forest, member: Subtree, edit statuses: [Status]) {
  claim every node, status in statuses {
    status == if has_node(forest, member, node) { Status.in_group } else { (old statuses)[node] }
  }

  top = forest.node(member)
  statuses[top..top + member.size].fill(:in_group)
}

internal fn Progress.into_groups(take self) -> List<Group> {
  proved require @is_finished()
  claim (old @asked).is_answered_by(result, old @focus)

  @found
}

pub spec fn Progress.spec_is_open(self, node: Node) -> Bool {
  0 <= node < @statuses.size and @statuses[node] is :open
}

// Whether this is a later state of the same search.
pub spec fn Progress.continues(self, before: Progress) -> Bool {
  identical(@asked, before.asked) and identical(@focus, before.focus)
}

pub spec fn Progress.is_at(self, center: Node) -> Bool { @queue.get(@tried) == center }

// Whether the next center is open, and this is what trying it gives.
pub spec fn Progress.is_outcome(self, around: Group?) -> Bool {
  @queue.get(@tried) is some(center)
    and @spec_is_open(center)
    and @asked.is_group_around(center, @centers.all, around)
}

// An ineligible subtree's copies don't matter.
pub spec fn lacks_copy(asked: Asked, node: Node) -> Bool {
  not (spec_is_in_scope(asked.scope, node) and asked.has_copy(node))
}
