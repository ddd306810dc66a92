// Gathers a forest's near copies into families.
part proofs/families

import ./catalog { Catalog }
import ./centers { Centers }
import ./cores { Cores }
import ./fingerprints { Fingerprints }
import ./forest { Forest, Node, homes_are_the_trees, node_has_a_subtree, trees_are_apart }
import ./grams { common_is_symmetric, distance_between }
import ./postings { Postings }
import ./probe { Probe, own_probe_finds_copies }
import ./profile { Distance }
import ./runs { Runs, push_rest_of_run, run_from_is_a_run }
import ./scope {
  Scope, focused_nodes, has_copy, is_in_focus, is_in_scope, qualifies, spec_is_in_scope,
  spec_qualifies,
}
import ./search { Searcher }
import ./sieve { loosened }
import ./strips { Strips }
import ./subtree { Hit, Subtree, all_apart, is_apart, is_nearest_first, outermost }
import ./twins { Twins }

// `earlier` has the centers of the groups before this one.
pub data Group { center: Subtree, copies: List<Hit>, earlier: ProofOnly<List<Subtree>> }

// Tries each eligible subtree of a focused tree as a center, largest first, unless it's in or
// inside an earlier group.
//
// No center ends up inside a later group's member either. That member would be larger, eligible, in
// the same focused tree and have a near copy, so it would already have been in or inside a group
// when the center's turn came. Across trees, that doesn't follow for a copy in its center's own
// tree, which may have no copy in another. So `hits_across` leaves out one that's around a center.
internal fn groups(
  forest: Forest,
  edit searcher: Searcher,
  max_distance: Distance,
  min_size: Size,
  scope: read Scope?,
  focus: [Int]?,
  across_trees: Bool,
) -> List<Group> {
  spec asked = Asked { forest, max_distance, min_size, scope, across_trees }

  proved require asked.is_served_by(searcher)
  claim asked.are_right(result) and asked.are_separate(result) and are_in_turn(result)
  claim every group in result { is_in_focus(forest, forest.spec_node(group.center), focus) }
  claim every node in 0..forest.size() {
    if asked.wants(node, focus) { asked.is_covered(result, node) }
  }

  claim every j in 0..result.size {
    every i in 0..j { result[i].center.size >= result[j].center.size }
  }

  centers = largest_first(forest, min_size, scope, focus)
  var progress = Progress { is_settled: List.filled(forest.size(), false), earlier: Centers.new() }
  max_work = work_before_narrowing * forest.size()
  progress.try_centers(
    forest,
    edit searcher,
    centers,
    max_work,
    max_distance,
    min_size,
    scope,
    across_trees,
    proof_only(focus),
  )

  // Each of many centers may be meeting the same many copies that can't count. So carry on with an
  // index of just the subtrees that can.
  if progress.tried < centers.size {
    runs = Runs.new(forest, min_size, scope)
    postings = Postings.new(forest, runs, searcher.catalog.postings.distinct_fragments())
    cores = Cores.new(forest, runs, postings, loosened(max_distance))
    var narrow = Searcher.new(Catalog.new(forest, runs, postings, cores))
    progress.try_centers(
      forest,
      edit narrow,
      centers,
      none,
      max_distance,
      min_size,
      scope,
      across_trees,
      proof_only(focus),
    )
  }

  progress.found
}

// A second index would slow a quick search down, so it waits for this much work for each node.
const work_before_narrowing = 50

// What has come of the first `tried` centers.
data Progress { tried: Int = 0, found: List<Group> = [], is_settled: List<Bool>, earlier: Centers }

// Goes on through the centers, until they run out or the searcher has done more than `max_work`.
fn Progress.try_centers(
  edit self,
  forest: Forest,
  edit searcher: Searcher,
  centers: [Node],
  max_work: Int?,
  max_distance: Distance,
  min_size: Size,
  scope: read Scope?,
  across_trees: Bool,
  focus: ProofOnly<List<Int>?>,
) {
  spec asked = Asked { forest, max_distance, min_size, scope, across_trees }

  proved require asked.is_served_by(searcher) and @is_right(asked, centers, focus)
  proved require are_largest_first(forest, centers, min_size, scope, focus)
  claim @is_right(asked, centers, focus) and if max_work is none { @tried == centers.size }

  fingerprints = if max_distance == 0.0 { some(Fingerprints.new(forest)) } else { none }
  across = if across_trees and max_distance > 0.0 {
    some(searcher.strips(min_size, scope))
  } else {
    none
  }

  var twins = Twins.new(forest)
  while @tried < centers.size {
    invariant @is_right(asked, centers, focus)

    if max_work is some(limit) and searcher.work() > limit { return }
    center = centers[@tried]
    @tried += 1
    if @is_settled[center] { continue }
    around = if fingerprints is some(known) {
      if across_trees {
        settle_each(confined_to_one_tree(forest, known, center, scope), edit @is_settled)
        if @is_settled[center] { continue }
      }

      exact_group_around(
        forest,
        known,
        edit twins,
        center,
        max_distance,
        min_size,
        scope,
        across_trees,
        @earlier,
      )
    } else {
      lone = without_copies(forest, edit searcher, center, max_distance, min_size, scope, across)
      settle_each(lone.map(node => Int(node)), edit @is_settled)
      if @is_settled[center] { continue }
      group_around(
        forest,
        edit searcher,
        center,
        max_distance,
        min_size,
        scope,
        across_trees,
        @earlier,
      )
    }

    group = around else continue
    proof new_group_is_separate(asked, @found, centers, @tried - 1, group, focus)

    settle(forest, group, edit @is_settled)
    @earlier.add(group.center)
    @found.push(group)
  }
}

fn largest_first(forest: Forest, min_size: Size, scope: read Scope?, focus: [Int]?) -> List<Node> {
  claim are_largest_first(forest, result, min_size, scope, focus)

  is_focused = focused_nodes(forest, focus)
  var nodes = List<Node>()
  for node, is_wanted in is_focused {
    invariant every kept in nodes {
      0 <= kept < forest.size() and may_be_center(forest, kept, min_size, scope, focus)
    }

    if is_wanted and qualifies(forest, node, min_size, scope) { nodes.push(node) }
  }

  nodes.sort_by_int(node => -forest.node_count(node))
  nodes
}

// Returns a subtree and its largest near copies, if it has any.
fn group_around(
  forest: Forest,
  edit searcher: Searcher,
  center: Node,
  max_distance: Distance,
  min_size: Size,
  scope: read Scope?,
  across_trees: Bool,
  earlier: Centers,
) -> Group? {
  spec asked = Asked { forest, max_distance, min_size, scope, across_trees }

  proved require asked.is_served_by(searcher) and forest.spec_end(center) - center >= min_size
  proved require spec_is_in_scope(scope, center)
  claim identical(searcher.catalog, old searcher.catalog)
  claim asked.is_group_around(center, earlier.all, result)

  subtree = forest.subtree(center)
  probe = Probe.of(forest, subtree)
  hits = searcher.hits(probe, max_distance, scope)
  group_of(subtree, hits, min_size, across_trees, earlier, proof_only(asked), proof_only(probe))
}

// The same, at a distance of 0. Screening is no use there, since it can't rule out the subtrees of
// two deep trees that differ only at the foot, and searching for each would take quadratic time.
fn exact_group_around(
  forest: Forest,
  fingerprints: Fingerprints,
  edit twins: Twins,
  center: Node,
  max_distance: Distance,
  min_size: Size,
  scope: read Scope?,
  across_trees: Bool,
  earlier: Centers,
) -> Group? {
  spec asked = Asked { forest, max_distance, min_size, scope, across_trees }

  proved require identical(fingerprints.forest, forest) and max_distance == 0.0
  proved require forest.spec_end(center) - center >= min_size
  proved require spec_is_in_scope(scope, center) and identical(twins.forest, forest)
  claim identical(twins.forest, forest)
  claim asked.is_group_around(center, earlier.all, result)

  alike = fingerprints.like(center)
  prove every node in 0..forest.size() {
    if forest.are_copies(center, node, 0.0) { alike.has(node) }
  }

  candidates = alike.filter(node => node != center and is_in_scope(scope, node))
  prove every node in 0..forest.size() {
    if forest.are_copies(center, node, max_distance) and spec_is_in_scope(scope, node) {
      candidates.has(node)
    }
  }

  if candidates.is_empty() { return none }

  subtree = forest.subtree(center)
  probe = Probe.of(forest, subtree)
  proof own_probe_finds_copies(probe, forest, subtree, max_distance)
  hits = probe.hits_among(forest, edit twins, candidates, max_distance)
  group_of(subtree, hits, min_size, across_trees, earlier, proof_only(asked), proof_only(probe))
}

// Keeps the largest of a center's hits.
fn group_of(
  center: Subtree,
  take hits: List<Hit>,
  min_size: Size,
  across_trees: Bool,
  earlier: Centers,
  asked: ProofOnly<Asked>,
  probe: ProofOnly<Probe>,
) -> Group? {
  spec forest = asked.forest

  proved require forest.spec_has(center) and probe.is_of(forest, center)
  proved require center.size >= min_size and asked.min_size == min_size
  proved require asked.across_trees == across_trees
  proved require spec_is_in_scope(asked.scope, forest.spec_node(center))
    and asked.are_all_hits(probe, hits)
  claim asked.is_group_around(forest.spec_node(center), earlier.all, result)

  large = hits.into_filtered(hit => hit.subtree.size >= min_size)
  proof hits_show_a_copy(asked, probe, center, large)
  copies = outermost(if across_trees { try hits_across(center, large, earlier) } else { large })
  proof hits_are_the_copies(asked, probe, center, copies, earlier.all)
  if copies.is_empty() { none } else { Group { center, copies, earlier: proof_only(earlier.all) } }
}

// Returns the hits that a center can list across trees, or none unless one is in another tree.
// Those in its own tree mustn't be around an `earlier` center.
fn hits_across(center: Subtree, take hits: List<Hit>, earlier: Centers) -> List<Hit>? {
  claim (result is none) == every hit in old hits { hit.subtree.tree == center.tree }
  claim if result is some(kept) {
    (any hit in kept { hit.subtree.tree != center.tree }) and every hit in kept {
      not is_left_out(hit.subtree, center, earlier.all)
        and any given in old hits { identical(given, hit) }
    }
  }

  claim if result is some(kept) {
    every given in old hits {
      is_left_out(given.subtree, center, earlier.all) or any hit in kept { identical(given, hit) }
    }
  }

  if hits.all(hit => hit.subtree.tree == center.tree) { return none }
  hits.into_filtered(hit => hit.subtree.tree != center.tree or not earlier.has_any_in(hit.subtree))
}

// Marks the nodes of a group's members.
fn settle(forest: Forest, group: Group, edit is_settled: [Bool]) {
  claim every node, is_now in is_settled {
    is_now == ((old is_settled)[node] or group.covers(forest, node))
  }

  mark(forest, group.center, edit is_settled)
  for hit in group.copies { mark(forest, hit.subtree, edit is_settled) }
}

fn settle_each(nodes: [Node], edit is_settled: [Bool]) {
  claim every node, is_now in is_settled { is_now == ((old is_settled)[node] or nodes.has(node)) }

  for node in nodes { is_settled[node] = true }
}

fn mark(forest: Forest, member: Subtree, edit is_settled: [Bool]) {
  claim every node, is_now in is_settled {
    is_now == ((old is_settled)[node] or has_node(forest, member, node))
  }

  top = forest.node(member)
  is_settled[top..top + member.size].fill(true)
}

// Returns the subtrees that have a center's fingerprint, unless one in another tree is eligible.
// Without this, a tree's own copies would all be measured against each other, in quadratic time.
fn confined_to_one_tree(
  forest: Forest,
  fingerprints: Fingerprints,
  center: Node,
  scope: read Scope?,
) -> [Node] {
  proved require identical(fingerprints.forest, forest)
  claim every node in result {
    every other in 0..forest.size() {
      if forest.are_copies(node, other, 0.0)
          and spec_is_in_scope(scope, node)
          and spec_is_in_scope(scope, other) {
        forest.home(other) == forest.home(node)
      }
    }
  }

  proof homes_are_the_trees(forest)
  (alike, tree) = (fingerprints.like(center), forest.tree_of(center))
  is_shared = alike.any(node => is_in_scope(scope, node) and forest.tree_of(node) != tree)
  if is_shared { [] } else { alike }
}

// A shorter stretch is cheaper to search one subtree at a time.
const shortest_stretch = 8

// Returns a stretch of subtrees, from `top` down its run, that have no near copies. It may be
// empty. Without this, a search for each subtree of a deep tree would take quadratic time in all.
// With strips to search `across`, only a copy in another tree counts.
fn without_copies(
  forest: Forest,
  edit searcher: Searcher,
  top: Node,
  max_distance: Distance,
  min_size: Size,
  scope: read Scope?,
  across: read Strips?,
) -> List<u32> {
  proved require 0 <= top < forest.size() and identical(searcher.catalog.forest, forest)
  proved require searcher.catalog.runs.cover(forest, min_size, scope)
  proved require if across is some(strips) {
    strips.are_for(forest, searcher.catalog.runs, min_size, scope)
  }

  claim identical(searcher.catalog, old searcher.catalog)
  claim every node in result {
    not has_copy(forest, node, max_distance, min_size, scope, across is not none)
  }

  var stretch = List<u32>()
  push_rest_of_run(forest, top, edit stretch)
  proof run_from_is_a_run(forest, top)
  if stretch.size >= shortest_stretch {
    stretch.truncate(searcher.count_to_screen(stretch, max_distance, across))
    loop {
      if not searcher.may_have_copy(stretch, max_distance, min_size, scope, across) {
        return stretch
      }

      if stretch.size / 2 < shortest_stretch { break }

      stretch.truncate(stretch.size / 2)
    }
  }

  // A full search would also find all of the subtree's copies in its own tree, for nothing.
  if across is not none {
    stretch.truncate(1)
    if not searcher.may_have_copy(stretch, max_distance, min_size, scope, across) { return stretch }
  }

  []
}

// What was asked of `groups`, apart from the focus, which only chooses centers.
pub spec data Asked {
  forest: Forest,
  max_distance: F64,
  min_size: Int,
  scope: Scope?,
  across_trees: Bool,
}

// Whether a subtree has to be in or inside a group.
pub spec fn Asked.wants(self, node: Node, focus: [Int]?) -> Bool {
  may_be_center(@forest, node, @min_size, @scope, focus)
    and has_copy(@forest, node, @max_distance, @min_size, @scope, @across_trees)
}

pub spec fn has_node(forest: Forest, subtree: Subtree, node: Node) -> Bool {
  forest.spec_node(subtree) <= node < forest.spec_node(subtree) + subtree.size
}

pub spec fn Group.covers(self, forest: Forest, node: Node) -> Bool {
  has_node(forest, @center, node) or any hit in @copies { has_node(forest, hit.subtree, node) }
}

pub spec fn Asked.is_covered(self, found: [Group], node: Node) -> Bool {
  any group in found { group.covers(@forest, node) }
}

// Whether a group's copies are just the largest near copies of its center, at their true distances.
pub spec fn Asked.is_right(self, group: Group) -> Bool {
  opaque

  @forest.spec_has(group.center)
    and group.center.size >= @min_size
    and spec_is_in_scope(@scope, @forest.spec_node(group.center))
    and group.copies.size > 0
    and @are_copies_of(group.center, group.copies, group.earlier)
    and if @across_trees {
      (any hit in group.copies { hit.subtree.tree != group.center.tree })
        and every hit in group.copies { not is_left_out(hit.subtree, group.center, group.earlier) }
    }
}

// Whether a center's group can't have a subtree, in a search across trees.
pub spec fn is_left_out(subtree: Subtree, center: Subtree, earlier: [Subtree]) -> Bool {
  subtree.tree == center.tree and any other in earlier { subtree.contains(other) }
}

pub spec fn Asked.are_copies_of(self, center: Subtree, copies: [Hit], earlier: [Subtree]) -> Bool {
  node = @forest.spec_node(center)
  all_apart(copies)
    and is_nearest_first(copies)
    and (every hit in copies {
      top = @forest.spec_node(hit.subtree)
      @forest.spec_has(hit.subtree)
        and hit.subtree.size >= @min_size
        and spec_is_in_scope(@scope, top)
        and is_apart(hit.subtree, center)
        and @forest.are_copies(node, top, @max_distance)
        and hit.distance <= @max_distance
        and identical(hit.distance, distance_between(@forest.ids(node), @forest.ids(top)))
    })
    and every other: Subtree {
      if @forest.spec_has(other)
          and @forest.are_copies(node, @forest.spec_node(other), @max_distance)
          and other.size >= @min_size
          and spec_is_in_scope(@scope, @forest.spec_node(other))
          and not (@across_trees and is_left_out(other, center, earlier)) {
        any hit in copies { has_node(@forest, hit.subtree, @forest.spec_node(other)) }
      }
    }
}

pub spec fn Asked.are_right(self, found: [Group]) -> Bool {
  every group in found { @is_right(group) }
}

// Whether no center is in or inside another group.
pub spec fn Asked.are_separate(self, found: [Group]) -> Bool {
  every i, a in found {
    every j, b in found { i == j or not b.covers(@forest, @forest.spec_node(a.center)) }
  }
}

// Whether each group was made knowing just the centers before it.
pub spec fn are_in_turn(found: [Group]) -> Bool {
  every at, group in found { are_first_centers(group.earlier, found, at) }
}

pub spec fn are_first_centers(centers: [Subtree], found: [Group], count: Int) -> Bool {
  centers.size == count <= found.size and every at, center in centers { center == found[at].center }
}
