part of search

// Whether each of these nodes was found, if it's an eligible match.
spec fn are_found(
  probe: Probe,
  found: [Near],
  forest: Forest,
  nodes: [u32],
  max_distance: F64,
  scope: read Scope?,
) -> Bool {
  every node in nodes {
    not spec_is_in_scope(scope, node) or probe.is_found(found, forest, node, max_distance)
  }
}

spec fn skips_node(skip: Skip?, runs: Runs, node: Int) -> Bool {
  any run in 0..runs.size() {
    skips(skip, run) and any member in runs.spec_members(run) { member == node }
  }
}

proof fn other_trees_arent_skipped(
  skip: Skip,
  forest: Forest,
  runs: Runs,
  min_size: Int,
  scope: read Scope?,
) {
  require skip.strips.are_for(forest, runs, min_size, scope)
  claim every subtree: Subtree {
    top = forest.spec_node(subtree)
    if forest.spec_has(subtree) and subtree.size >= min_size and spec_is_in_scope(scope, top) {
      subtree.tree == skip.tree or not skips_node(skip, runs, top)
    }
  }
}

proof fn all_are_found(
  probe: Probe,
  forest: Forest,
  runs: Runs,
  candidates: [Int],
  found: [Near],
  max_distance: F64,
  scope: read Scope?,
  skip: Skip?,
) {
  require runs.are_in(forest), are_matches(found, probe, forest, max_distance)
  require every run in 0..runs.size() {
    if reaches(probe, forest, runs, run, max_distance) { skips(skip, run) or candidates.has(run) }
  }

  require every run in candidates {
    are_found(probe, found, forest, runs.spec_members(run), max_distance, scope)
  }

  claim every subtree: Subtree {
    if probe.matches(forest, subtree, max_distance)
        and spec_is_in_scope(scope, forest.spec_node(subtree))
        and runs.has(forest.spec_node(subtree)) {
      skips_node(skip, runs, forest.spec_node(subtree))
        or any near in found { near.subtree == subtree }
    }
  } by {
    node = forest.spec_node(subtree)
    prove every run in 0..runs.size() {
      if any member in runs.spec_members(run) { member == node } {
        skips(skip, run) or probe.is_found(found, forest, node, max_distance)
      }
    }
  }
}

spec fn is_joint(probe: Probe, forest: Forest, nested: [u32], across_trees: Bool) -> Bool {
  is_stretch(forest, nested)
    and (every node in nested { probe.profile.has_all(forest.ids(node)) })
    and probe.fragment_count == forest.ids(nested[nested.size - 1]).size
    and probe.source is some(source)
    and forest.spec_has(source)
    and if across_trees {
      source.tree == forest.home(nested[nested.size - 1]) and source.position == 0
    } else {
      forest.spec_node(source) == nested[nested.size - 1]
    }
}

proof fn joint_probe_finds_copies(
  probe: Probe,
  forest: Forest,
  nested: [u32],
  max_distance: Distance,
  min_size: Int,
  scope: read Scope?,
  across_trees: Bool,
) {
  require is_joint(probe, forest, nested, across_trees)

  spec tree = forest.home(nested[nested.size - 1])
  claim every at, node in nested {
    if has_copy(forest, node, max_distance, min_size, scope, across_trees) {
      any subtree: Subtree {
        probe.matches(forest, subtree, loosened(max_distance))
          and subtree.size >= min_size
          and spec_is_in_scope(scope, forest.spec_node(subtree))
          and if across_trees { subtree.tree != tree }
      }
    }
  } by {
    homes_are_the_trees(forest)
    descendants_share_a_home(forest, node, nested[nested.size - 1])
    prove every subtree: Subtree {
      if forest.spec_has(subtree)
          and forest.are_copies(node, forest.spec_node(subtree), max_distance)
          and not (across_trees and subtree.tree == tree) {
        probe.matches(forest, subtree, loosened(max_distance))
      }
    } by {
      joint_probe_finds_a_copy(probe, forest, nested, at, subtree, max_distance, across_trees)
    }

    prove every other in 0..forest.size() {
      any subtree: Subtree {
        forest.spec_has(subtree) and forest.spec_node(subtree) == other
      }
    } by {
      node_has_a_subtree(forest, other)
    }
  }
}

proof fn joint_probe_finds_a_copy(
  probe: Probe,
  forest: Forest,
  nested: [u32],
  at: Int,
  other: Subtree,
  max_distance: Distance,
  across_trees: Bool,
) {
  require is_joint(probe, forest, nested, across_trees),
    0 <= at < nested.size,
    forest.spec_has(other)
  require if across_trees { other.tree != forest.home(nested[nested.size - 1]) }
  require forest.are_copies(nested[at], forest.spec_node(other), max_distance)
  claim probe.matches(forest, other, loosened(max_distance))

  (own, theirs) = (forest.ids(nested[at]), forest.ids(forest.spec_node(other)))
  shared_is_common_of_ids(probe.profile, own, theirs)
  shared_is_bounded(probe.profile, theirs)
  closer_is_within_loosened(
    common(own, theirs),
    own.size + theirs.size,
    probe.profile.shared(theirs),
    probe.fragment_count + theirs.size,
    max_distance,
  )
}
