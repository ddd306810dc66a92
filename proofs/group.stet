part of group

spec fn Asked.are_all_hits(self, probe: Probe, hits: [Hit]) -> Bool {
  (every hit in hits {
    probe.has_match(@forest, hit.subtree, hit.distance, @max_distance)
      and spec_is_in_scope(@scope, @forest.spec_node(hit.subtree))
  })
    and every subtree: Subtree {
      if probe.matches(@forest, subtree, @max_distance)
          and subtree.size >= @min_size
          and spec_is_in_scope(@scope, @forest.spec_node(subtree)) {
        any hit in hits { hit.subtree == subtree }
      }
    }
}

proof fn hits_show_a_copy(asked: Asked, probe: Probe, center: Subtree, hits: [Hit]) {
  spec forest = asked.forest

  require forest.spec_has(center), probe.is_of(forest, center)
  require every other: Subtree {
    if probe.matches(forest, other, asked.max_distance)
        and other.size >= asked.min_size
        and spec_is_in_scope(asked.scope, forest.spec_node(other)) {
      any hit in hits { hit.subtree == other }
    }
  }

  claim if asked.has_copy(forest.spec_node(center)) {
    any hit in hits { not asked.across_trees or hit.subtree.tree != center.tree }
  }

  own_probe_finds_copies(probe, forest, center, asked.max_distance)
  homes_are_the_trees(forest)
  prove every node in 0..forest.size() {
    any subtree: Subtree {
      forest.spec_has(subtree) and forest.spec_node(subtree) == node
    }
  } by {
    node_has_a_subtree(forest, node)
  }
}

proof fn hits_are_the_copies(
  asked: Asked,
  probe: Probe,
  center: Subtree,
  copies: [Hit],
  earlier: [Subtree],
) {
  spec forest = asked.forest

  require forest.spec_has(center),
    probe.is_of(forest, center),
    all_apart(copies),
    is_nearest_first(copies)
  require every hit in copies {
    probe.has_match(forest, hit.subtree, hit.distance, asked.max_distance)
      and hit.subtree.size >= asked.min_size
      and spec_is_in_scope(asked.scope, forest.spec_node(hit.subtree))
  }

  require every other: Subtree {
    if probe.matches(forest, other, asked.max_distance)
        and other.size >= asked.min_size
        and spec_is_in_scope(asked.scope, forest.spec_node(other))
        and not (asked.across_trees and is_left_out(other, center, earlier)) {
      any hit in copies { hit.subtree.contains(other) }
    }
  }

  claim asked.are_copies_of(center, copies, earlier)

  own_probe_finds_copies(probe, forest, center, asked.max_distance)
}
