part of search

// Whether each of these nodes was found, if it's an eligible match.
spec fn are_found(
  probe: Probe,
  found: [Near],
  forest: Forest,
  nodes: [u32],
  max_distance: F64,
  scope: read Scope?,
) -> Bool {
  every node in nodes {
    not spec_is_in_scope(scope, node) or probe.is_found(found, forest, node, max_distance)
  }
}

pub spec fn skips_node(skip: Skip?, runs: Runs, node: Int) -> Bool {
  any run in 0..runs.size() {
    skips(skip, run) and any member in runs.spec_members(run) { member == node }
  }
}

proof fn all_are_found(
  probe: Probe,
  forest: Forest,
  runs: Runs,
  candidates: [Int],
  found: [Near],
  max_distance: F64,
  scope: read Scope?,
  skip: Skip?,
) {
  require runs.are_in(forest), are_matches(found, probe, forest, max_distance)
  require every run in 0..runs.size() {
    if reaches(probe, forest, runs, run, max_distance) { skips(skip, run) or candidates.has(run) }
  }

  require every run in candidates {
    are_found(probe, found, forest, runs.spec_members(run), max_distance, scope)
  }

  claim every subtree: Subtree {
    if probe.matches(forest, subtree, max_distance)
        and spec_is_in_scope(scope, forest.spec_node(subtree))
        and runs.has(forest.spec_node(subtree)) {
      skips_node(skip, runs, forest.spec_node(subtree))
        or any near in found { near.subtree == subtree }
    }
  } by {
    node = forest.spec_node(subtree)
    prove every run in 0..runs.size() {
      if any member in runs.spec_members(run) { member == node } {
        skips(skip, run) or probe.is_found(found, forest, node, max_distance)
      }
    }
  }
}
