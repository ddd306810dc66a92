// Gathers a forest's near copies into groups, by an exact search at 0 and a near one above it.
import ./catalog { Catalog }
import ./centers { Centers }
import ./cores { Cores }
import ./fingerprints { Fingerprints }
import ./forest { Forest, Node, homes_are_the_trees }
import ./group { Asked, Group, group_of }
import ./postings { Postings }
import ./probe { Probe, own_probe_finds_copies }
import ./progress { Progress }
import ./runs { Runs }
import ./scope { Scope, is_in_scope, spec_is_in_scope, spec_qualifies }
import ./screen { Screen }
import ./search { Searcher }
import ./sieve { loosened }
import ./twins { Twins }

internal fn groups(asked: Asked, focus: [Int]?, edit searcher: Searcher) -> List<Group> {
  proved require asked.is_served_by(searcher.catalog)
  claim asked.is_answered_by(result, focus)

  var progress = Progress.new(asked, focus)
  if asked.max_distance == 0.0 {
    find_exact_groups(edit progress)
  } else {
    find_near_groups(edit progress, edit searcher)
  }

  progress.into_groups()
}

// Goes by fingerprints. Screening is no use at 0, since it can't rule out the subtrees of two deep
// trees that differ only at the foot, and searching for each would take quadratic time.
fn find_exact_groups(edit progress: Progress) {
  proved require progress.asked.max_distance == 0.0
  claim progress.continues(old progress) and progress.is_finished()

  asked = progress.asked
  fingerprints = Fingerprints.new(asked.forest)
  var twins = Twins.new(asked.forest)
  while progress.next_center() is some(center) {
    if asked.across_trees {
      progress.rule_out(confined_to_one_tree(asked.forest, fingerprints, center, asked.scope))
      if not progress.is_open(center) { continue }
    }

    progress.record(exact_group_around(asked, fingerprints, edit twins, center, progress.centers))
  }
}

// Returns the subtrees that have a center's fingerprint, unless one in another tree is eligible.
// Without this, a tree's own copies would all be measured against each other, in quadratic time.
fn confined_to_one_tree(
  forest: Forest,
  fingerprints: Fingerprints,
  center: Node,
  scope: read Scope?,
) -> [Node] {
  proved require identical(fingerprints.forest, forest)
  claim every node in result {
    every other in 0..forest.size() {
      if forest.are_copies(node, other, 0.0)
          and spec_is_in_scope(scope, node)
          and spec_is_in_scope(scope, other) {
        forest.home(other) == forest.home(node)
      }
    }
  }

  proof homes_are_the_trees(forest)
  (alike, tree) = (fingerprints.like(center), forest.tree_of(center))
  is_shared = alike.any(node => is_in_scope(scope, node) and forest.tree_of(node) != tree)
  if is_shared { [] } else { alike }
}

// Returns a subtree and its largest exact copies, if it has any.
fn exact_group_around(
  asked: Asked,
  fingerprints: Fingerprints,
  edit twins: Twins,
  center: Node,
  earlier: Centers,
) -> Group? {
  proved require identical(fingerprints.forest, asked.forest) and asked.max_distance == 0.0
  proved require identical(twins.forest, asked.forest)
  proved require spec_qualifies(asked.forest, center, asked.min_size, asked.scope)
  claim identical(twins.forest, asked.forest)
  claim asked.is_group_around(center, earlier.all, result)

  forest = asked.forest
  alike = fingerprints.like(center)
  prove every node in 0..forest.size() {
    if forest.are_copies(center, node, 0.0) { alike.has(node) }
  }

  others = alike.filter(node => node != center and is_in_scope(asked.scope, node))
  prove every node in 0..forest.size() {
    if forest.are_copies(center, node, asked.max_distance) and spec_is_in_scope(asked.scope, node) {
      others.has(node)
    }
  }

  if others.is_empty() { return none }

  subtree = forest.subtree(center)
  probe = Probe.of(forest, subtree)
  proof own_probe_finds_copies(probe, forest, subtree, asked.max_distance)
  hits = probe.hits_among(forest, edit twins, others, asked.max_distance)
  group_of(asked, subtree, hits, earlier, proof_only(probe))
}

// A second catalog would slow a quick search down, so it waits for this much work for each node.
const work_before_narrowing = 50

// Starts with the index's own catalog. If that's slow, many centers may each be meeting the same
// many copies that don't qualify. So the search *narrows* to a catalog of just those that do.
fn find_near_groups(edit progress: Progress, edit searcher: Searcher) {
  from constants  // Neither argument keeps a borrow from the other.
  proved require progress.asked.is_served_by(searcher.catalog)
  claim progress.continues(old progress) and progress.is_finished()

  asked = progress.asked
  try_centers(edit progress, edit searcher, max_work: work_before_narrowing * asked.forest.size())
  if progress.is_finished() { return }

  runs = Runs.new(asked.forest, asked.min_size, asked.scope)
  postings = Postings.new(asked.forest, runs, searcher.catalog.postings.distinct_fragments())
  cores = Cores.new(asked.forest, runs, postings, loosened(asked.max_distance))
  var narrow = Searcher.new(Catalog.new(asked.forest, runs, postings, cores))
  try_centers(edit progress, edit narrow, max_work: none)
}

// Goes on until the centers run out, or the searcher has done more than `max_work`.
fn try_centers(edit progress: Progress, edit searcher: Searcher, max_work: Int?) {
  from constants  // Neither argument keeps a borrow from the other.
  proved require progress.asked.is_served_by(searcher.catalog)
  claim progress.continues(old progress) and if max_work is none { progress.is_finished() }

  asked = progress.asked
  screen = Screen.new(asked, searcher.catalog.runs)
  while progress.next_center() is some(center) {
    if max_work is some(limit) and searcher.work() > limit { return }
    progress.rule_out(screen.without_copies(edit searcher, center).map(node => Int(node)))
    if not progress.is_open(center) { continue }
    progress.record(near_group_around(asked, edit searcher, center, progress.centers))
  }
}

// Returns a subtree and its largest near copies, if it has any.
fn near_group_around(
  asked: Asked,
  edit searcher: Searcher,
  center: Node,
  earlier: Centers,
) -> Group? {
  proved require asked.is_served_by(searcher.catalog)
  proved require spec_qualifies(asked.forest, center, asked.min_size, asked.scope)
  claim identical(searcher.catalog, old searcher.catalog)
  claim asked.is_group_around(center, earlier.all, result)

  subtree = asked.forest.subtree(center)
  probe = Probe.of(asked.forest, subtree)
  hits = searcher.hits(probe, asked.max_distance, asked.scope)
  group_of(asked, subtree, hits, earlier, proof_only(probe))
}
