// Gathers a forest's near copies into families.
part proofs/families

import ./catalog { Catalog }
import ./centers { Centers }
import ./cores { Cores }
import ./fingerprints { Fingerprints }
import ./forest { Forest, Node, homes_are_the_trees, trees_are_apart }
import ./grams { common_is_symmetric }
import ./group { Asked, Group, are_first_centers, are_in_turn, group_of, has_node, may_be_center }
import ./postings { Postings }
import ./probe { Probe, own_probe_finds_copies }
import ./runs { Runs }
import ./scope {
  Scope, focused_nodes, is_in_focus, is_in_scope, qualifies, spec_is_in_scope, spec_qualifies,
}
import ./screen { Screen }
import ./search { Searcher }
import ./sieve { loosened }
import ./subtree { Subtree }
import ./twins { Twins }

// Tries each eligible subtree of a focused tree as a center, largest first, unless it's in or
// inside an earlier group.
//
// No center ends up inside a later group's member either. That member would be larger, eligible, in
// the same focused tree and have a near copy, so it would already have been in or inside a group
// when the center's turn came. Across trees, that doesn't follow for a copy in its center's own
// tree, which may have no copy in another. So `hits_across` leaves out one that's around a center.
internal fn groups(asked: Asked, focus: [Int]?, edit searcher: Searcher) -> List<Group> {
  proved require asked.is_served_by(searcher.catalog)
  claim asked.are_right(result) and asked.are_separate(result) and are_in_turn(result)
  claim every group in result {
    is_in_focus(asked.forest, asked.forest.spec_node(group.center), focus)
  }

  claim every node in 0..asked.forest.size() {
    if asked.wants(node, focus) { asked.is_covered(result, node) }
  }

  claim every j in 0..result.size {
    every i in 0..j { result[i].center.size >= result[j].center.size }
  }

  centers = largest_first(asked.forest, asked.min_size, asked.scope, focus)
  var progress = Progress {
    is_settled: List.filled(asked.forest.size(), false),
    earlier: Centers.new(),
  }

  max_work = work_before_narrowing * asked.forest.size()
  progress.try_centers(asked, edit searcher, centers, max_work, proof_only(focus))

  // Each of many centers may be meeting the same many copies that can't count. So carry on with an
  // index of just the subtrees that can.
  if progress.tried < centers.size {
    runs = Runs.new(asked.forest, asked.min_size, asked.scope)
    postings = Postings.new(asked.forest, runs, searcher.catalog.postings.distinct_fragments())
    cores = Cores.new(asked.forest, runs, postings, loosened(asked.max_distance))
    var narrow = Searcher.new(Catalog.new(asked.forest, runs, postings, cores))
    progress.try_centers(asked, edit narrow, centers, none, proof_only(focus))
  }

  progress.found
}

// A second index would slow a quick search down, so it waits for this much work for each node.
const work_before_narrowing = 50

// What has come of the first `tried` centers.
data Progress { tried: Int = 0, found: List<Group> = [], is_settled: List<Bool>, earlier: Centers }

// Goes on through the centers, until they run out or the searcher has done more than `max_work`.
fn Progress.try_centers(
  edit self,
  asked: Asked,
  edit searcher: Searcher,
  centers: [Node],
  max_work: Int?,
  focus: ProofOnly<List<Int>?>,
) {
  proved require asked.is_served_by(searcher.catalog) and @is_right(asked, centers, focus)
  proved require are_largest_first(asked.forest, centers, asked.min_size, asked.scope, focus)
  claim @is_right(asked, centers, focus) and if max_work is none { @tried == centers.size }

  fingerprints = if asked.max_distance == 0.0 { some(Fingerprints.new(asked.forest)) } else { none }
  screen = if asked.max_distance > 0.0 {
    some(Screen.new(asked, searcher.catalog.runs))
  } else {
    none
  }

  var twins = Twins.new(asked.forest)
  while @tried < centers.size {
    invariant @is_right(asked, centers, focus)

    if max_work is some(limit) and searcher.work() > limit { return }
    center = centers[@tried]
    @tried += 1
    if @is_settled[center] { continue }
    around = if fingerprints is some(known) {
      if asked.across_trees {
        settle_each(
          confined_to_one_tree(asked.forest, known, center, asked.scope),
          edit @is_settled,
        )
        if @is_settled[center] { continue }
      }

      exact_group_around(asked, known, edit twins, center, @earlier)
    } else {
      if screen is some(given) {
        lone = given.without_copies(edit searcher, center)
        settle_each(lone.map(node => Int(node)), edit @is_settled)
      }

      if @is_settled[center] { continue }
      group_around(asked, edit searcher, center, @earlier)
    }

    group = around else continue
    proof new_group_is_separate(asked, @found, centers, @tried - 1, group, focus)

    settle(asked.forest, group, edit @is_settled)
    @earlier.add(group.center)
    @found.push(group)
  }
}

fn largest_first(forest: Forest, min_size: Size, scope: read Scope?, focus: [Int]?) -> List<Node> {
  claim are_largest_first(forest, result, min_size, scope, focus)

  is_focused = focused_nodes(forest, focus)
  var nodes = List<Node>()
  for node, is_wanted in is_focused {
    invariant every kept in nodes {
      0 <= kept < forest.size() and may_be_center(forest, kept, min_size, scope, focus)
    }

    if is_wanted and qualifies(forest, node, min_size, scope) { nodes.push(node) }
  }

  nodes.sort_by_int(node => -forest.node_count(node))
  nodes
}

// Returns a subtree and its largest near copies, if it has any.
fn group_around(asked: Asked, edit searcher: Searcher, center: Node, earlier: Centers) -> Group? {
  proved require asked.is_served_by(searcher.catalog)
  proved require spec_qualifies(asked.forest, center, asked.min_size, asked.scope)
  claim identical(searcher.catalog, old searcher.catalog)
  claim asked.is_group_around(center, earlier.all, result)

  subtree = asked.forest.subtree(center)
  probe = Probe.of(asked.forest, subtree)
  hits = searcher.hits(probe, asked.max_distance, asked.scope)
  group_of(asked, subtree, hits, earlier, proof_only(probe))
}

// The same, at a distance of 0. Screening is no use there, since it can't rule out the subtrees of
// two deep trees that differ only at the foot, and searching for each would take quadratic time.
fn exact_group_around(
  asked: Asked,
  fingerprints: Fingerprints,
  edit twins: Twins,
  center: Node,
  earlier: Centers,
) -> Group? {
  proved require identical(fingerprints.forest, asked.forest) and asked.max_distance == 0.0
  proved require identical(twins.forest, asked.forest)
  proved require spec_qualifies(asked.forest, center, asked.min_size, asked.scope)
  claim identical(twins.forest, asked.forest)
  claim asked.is_group_around(center, earlier.all, result)

  forest = asked.forest
  alike = fingerprints.like(center)
  prove every node in 0..forest.size() {
    if forest.are_copies(center, node, 0.0) { alike.has(node) }
  }

  others = alike.filter(node => node != center and is_in_scope(asked.scope, node))
  prove every node in 0..forest.size() {
    if forest.are_copies(center, node, asked.max_distance) and spec_is_in_scope(asked.scope, node) {
      others.has(node)
    }
  }

  if others.is_empty() { return none }

  subtree = forest.subtree(center)
  probe = Probe.of(forest, subtree)
  proof own_probe_finds_copies(probe, forest, subtree, asked.max_distance)
  hits = probe.hits_among(forest, edit twins, others, asked.max_distance)
  group_of(asked, subtree, hits, earlier, proof_only(probe))
}

// Marks the nodes of a group's members.
fn settle(forest: Forest, group: Group, edit is_settled: [Bool]) {
  claim every node, is_now in is_settled {
    is_now == ((old is_settled)[node] or group.covers(forest, node))
  }

  mark(forest, group.center, edit is_settled)
  for hit in group.copies { mark(forest, hit.subtree, edit is_settled) }
}

fn settle_each(nodes: [Node], edit is_settled: [Bool]) {
  claim every node, is_now in is_settled { is_now == ((old is_settled)[node] or nodes.has(node)) }

  for node in nodes { is_settled[node] = true }
}

fn mark(forest: Forest, member: Subtree, edit is_settled: [Bool]) {
  claim every node, is_now in is_settled {
    is_now == ((old is_settled)[node] or has_node(forest, member, node))
  }

  top = forest.node(member)
  is_settled[top..top + member.size].fill(true)
}

// Returns the subtrees that have a center's fingerprint, unless one in another tree is eligible.
// Without this, a tree's own copies would all be measured against each other, in quadratic time.
fn confined_to_one_tree(
  forest: Forest,
  fingerprints: Fingerprints,
  center: Node,
  scope: read Scope?,
) -> [Node] {
  proved require identical(fingerprints.forest, forest)
  claim every node in result {
    every other in 0..forest.size() {
      if forest.are_copies(node, other, 0.0)
          and spec_is_in_scope(scope, node)
          and spec_is_in_scope(scope, other) {
        forest.home(other) == forest.home(node)
      }
    }
  }

  proof homes_are_the_trees(forest)
  (alike, tree) = (fingerprints.like(center), forest.tree_of(center))
  is_shared = alike.any(node => is_in_scope(scope, node) and forest.tree_of(node) != tree)
  if is_shared { [] } else { alike }
}
