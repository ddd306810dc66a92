part of probe

pub spec fn Probe.is_found(
  self,
  found: [Near],
  forest: Forest,
  node: Int,
  max_distance: F64,
) -> Bool {
  (any near in found { forest.spec_node(near.subtree) == node })
    or not @matches_at(forest, node, max_distance)
}

spec fn Probe.matches_at(self, forest: Forest, node: Int, max_distance: F64) -> Bool {
  opaque

  any subtree: Subtree {
    forest.spec_node(subtree) == node and @matches(forest, subtree, max_distance)
  }
}

proof fn match_is_the_nodes(probe: Probe, forest: Forest, own: Subtree, max_distance: F64) {
  require forest.spec_has(own)
  claim if probe.matches_at(forest, forest.spec_node(own), max_distance) {
    probe.matches(forest, own, max_distance)
  }
}

proof fn far_nodes_dont_match(probe: Probe, forest: Forest, node: Int, max_distance: F64) {
  claim if probe.matches_at(forest, node, max_distance) {
    probe.distance_to(forest, node) <= max_distance
  }
}

// A search for one of the forest's own subtrees finds just its copies.
pub proof fn own_probe_finds_copies(
  probe: Probe,
  forest: Forest,
  source: Subtree,
  max_distance: F64,
) {
  require forest.spec_has(source), probe.is_of(forest, source)

  spec node = forest.spec_node(source)
  claim every other: Subtree {
    if forest.spec_has(other) {
      probe.matches(forest, other, max_distance)
          == forest.are_copies(node, forest.spec_node(other), max_distance)
        and identical(
          probe.distance_to(forest, forest.spec_node(other)),
          distance_between(forest.ids(node), forest.ids(forest.spec_node(other))),
        )
    }
  } by {
    shared_is_common_of_ids(probe.profile, forest.ids(node), forest.ids(forest.spec_node(other)))
  }
}
