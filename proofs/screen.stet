part of screen

proof fn other_trees_arent_skipped(
  skip: Skip,
  forest: Forest,
  runs: Runs,
  min_size: Int,
  scope: read Scope?,
) {
  require skip.strips.are_for(forest, runs, min_size, scope)
  claim every subtree: Subtree {
    top = forest.spec_node(subtree)
    if forest.spec_has(subtree) and subtree.size >= min_size and spec_is_in_scope(scope, top) {
      subtree.tree == skip.tree or not skips_node(skip, runs, top)
    }
  }
}

spec fn is_joint(probe: Probe, forest: Forest, stretch: [u32], across_trees: Bool) -> Bool {
  is_stretch(forest, stretch)
    and (every node in stretch { probe.profile.has_all(forest.ids(node)) })
    and probe.fragment_count == forest.ids(stretch[stretch.size - 1]).size
    and probe.source is some(source)
    and forest.spec_has(source)
    and if across_trees {
      source.tree == forest.home(stretch[stretch.size - 1]) and source.position == 0
    } else {
      forest.spec_node(source) == stretch[stretch.size - 1]
    }
}

proof fn joint_probe_finds_copies(probe: Probe, asked: Asked, stretch: [u32]) {
  spec forest = asked.forest

  require is_joint(probe, forest, stretch, asked.across_trees)

  spec tree = forest.home(stretch[stretch.size - 1])
  claim every at, node in stretch {
    if asked.has_copy(node) {
      any subtree: Subtree {
        probe.matches(forest, subtree, loosened(asked.max_distance))
          and subtree.size >= asked.min_size
          and spec_is_in_scope(asked.scope, forest.spec_node(subtree))
          and if asked.across_trees { subtree.tree != tree }
      }
    }
  } by {
    homes_are_the_trees(forest)
    descendants_share_a_home(forest, node, stretch[stretch.size - 1])
    prove every subtree: Subtree {
      if forest.spec_has(subtree)
          and forest.are_copies(node, forest.spec_node(subtree), asked.max_distance)
          and not (asked.across_trees and subtree.tree == tree) {
        probe.matches(forest, subtree, loosened(asked.max_distance))
      }
    } by {
      joint_probe_finds_a_copy(
        probe, forest, stretch, at, subtree, asked.max_distance, asked.across_trees,
      )
    }

    prove every other in 0..forest.size() {
      any subtree: Subtree {
        forest.spec_has(subtree) and forest.spec_node(subtree) == other
      }
    } by {
      node_has_a_subtree(forest, other)
    }
  }
}

proof fn joint_probe_finds_a_copy(
  probe: Probe,
  forest: Forest,
  stretch: [u32],
  at: Int,
  other: Subtree,
  max_distance: Distance,
  across_trees: Bool,
) {
  require is_joint(probe, forest, stretch, across_trees),
    0 <= at < stretch.size,
    forest.spec_has(other)
  require if across_trees { other.tree != forest.home(stretch[stretch.size - 1]) }
  require forest.are_copies(stretch[at], forest.spec_node(other), max_distance)
  claim probe.matches(forest, other, loosened(max_distance))

  (own, theirs) = (forest.ids(stretch[at]), forest.ids(forest.spec_node(other)))
  shared_is_common_of_ids(probe.profile, own, theirs)
  shared_is_bounded(probe.profile, theirs)
  closer_is_within_loosened(
    common(own, theirs),
    own.size + theirs.size,
    probe.profile.shared(theirs),
    probe.fragment_count + theirs.size,
    max_distance,
  )
}
