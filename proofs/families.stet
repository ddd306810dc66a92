part of families

spec fn are_largest_first(
  forest: Forest,
  nodes: [Int],
  min_size: Int,
  scope: read Scope?,
  focus: [Int]?,
) -> Bool {
  (every node in nodes {
    0 <= node < forest.size() and may_be_center(forest, node, min_size, scope, focus)
  })
    and (every node in 0..forest.size() {
      not may_be_center(forest, node, min_size, scope, focus) or nodes.has(node)
    })
    and every j in 0..nodes.size {
      every i in 0..j {
        forest.spec_end(nodes[i]) - nodes[i] >= forest.spec_end(nodes[j]) - nodes[j]
      }
    }
}

spec fn Progress.is_right(self, asked: Asked, centers: [Int], focus: [Int]?) -> Bool {
  0 <= @tried <= centers.size
    and asked.are_right(@found)
    and asked.are_separate(@found)
    and are_settled(asked, @found, @is_settled, focus)
    and are_highest(asked, @found, focus)
    and are_in_turn(@found)
    and are_first_centers(@earlier.all, @found, @found.size)
    and (every node in centers[..@tried] { is_done(asked, @found, node, focus) })
    and (every group in @found {
      any node in centers[..@tried] { group.center.size == asked.forest.spec_end(node) - node }
    })
    and every j in 0..@found.size {
      every i in 0..j { @found[i].center.size >= @found[j].center.size }
    }
}

spec fn is_done(asked: Asked, found: [Group], node: Int, focus: [Int]?) -> Bool {
  asked.is_covered(found, node) or not asked.wants(node, focus)
}

spec fn are_settled(asked: Asked, found: [Group], is_settled: [Bool], focus: [Int]?) -> Bool {
  is_settled.size == asked.forest.size() and every node, is_marked in is_settled {
    if is_marked { is_done(asked, found, node, focus) } else { not asked.is_covered(found, node) }
  }
}

// Whether each center is focused, and has no eligible ancestor with a near copy.
spec fn are_highest(asked: Asked, found: [Group], focus: [Int]?) -> Bool {
  every group in found {
    top = asked.forest.spec_node(group.center)
    is_in_focus(asked.forest, top, focus) and is_highest(asked, top, focus)
  }
}

spec fn is_highest(asked: Asked, node: Int, focus: [Int]?) -> Bool {
  opaque

  every above in 0..node {
    asked.forest.spec_end(above) <= node or not asked.wants(above, focus)
  }
}

proof fn copies_are_mutual(forest: Forest, a: Int, b: Int, max_distance: F64) {
  require forest.are_copies(a, b, max_distance)
  claim forest.are_copies(b, a, max_distance)

  common_is_symmetric(forest.ids(a), forest.ids(b))
}

proof fn descendants_are_covered(asked: Asked, group: Group, above: Int, node: Int) {
  spec forest = asked.forest

  require asked.is_right(group), group.covers(forest, above), above <= node < forest.spec_end(above)

  claim group.covers(forest, node)
}

// A center's eligible ancestors were all tried before it, and one with a copy would have settled
// it.
proof fn center_is_highest(asked: Asked, found: [Group], centers: [Int], at: Int, focus: [Int]?) {
  spec forest = asked.forest

  require are_largest_first(forest, centers, asked.min_size, asked.scope, focus),
    0 <= at < centers.size
  require asked.are_right(found), not asked.is_covered(found, centers[at])
  require every node in centers[..at] { is_done(asked, found, node, focus) }

  claim is_highest(asked, centers[at], focus)

  center = centers[at]
  prove every above in 0..center {
    if center < forest.spec_end(above) { not asked.wants(above, focus) }
  } by {
    prove every group in found { not group.covers(forest, above) } by {
      if group.covers(forest, above) { descendants_are_covered(asked, group, above, center) }
    }
  }
}

// A new member around an earlier center would be an ancestor of it with a copy. And if it were that
// center itself, the earlier group would have had the new center. Across trees, a member in the new
// center's own tree may have no copy that counts, but it would have been left out.
proof fn earlier_center_is_outside(asked: Asked, earlier: Group, group: Group, focus: [Int]?) {
  spec forest = asked.forest
  spec (old_top, top) = (forest.spec_node(earlier.center), forest.spec_node(group.center))

  require asked.is_right(earlier),
    asked.is_right(group),
    is_in_focus(forest, old_top, focus),
    is_in_focus(forest, top, focus),
    is_highest(asked, old_top, focus),
    not earlier.covers(forest, top),
    group.earlier.has(earlier.center)

  claim not group.covers(forest, old_top)

  homes_are_the_trees(forest)
  prove forest.are_copies(top, forest.spec_node(group.copies[0].subtree), asked.max_distance)
  prove every hit in group.copies { not has_node(forest, hit.subtree, old_top) } by {
    trees_are_apart(forest)
    copies_are_mutual(forest, top, forest.spec_node(hit.subtree), asked.max_distance)
  }
}

proof fn new_group_is_separate(
  asked: Asked,
  found: [Group],
  centers: [Int],
  at: Int,
  group: Group,
  focus: [Int]?,
) {
  spec forest = asked.forest

  require are_largest_first(forest, centers, asked.min_size, asked.scope, focus),
    0 <= at < centers.size
  require asked.are_right(found), asked.are_separate(found), are_highest(asked, found, focus)
  require every node in centers[..at] { is_done(asked, found, node, focus) }
  require asked.is_right(group),
    forest.spec_node(group.center) == centers[at],
    are_first_centers(group.earlier, found, found.size),
    not asked.is_covered(found, centers[at])

  claim asked.are_separate(found + [group]) and are_highest(asked, found + [group], focus)
  claim group.center.size == forest.spec_end(centers[at]) - centers[at]

  center_is_highest(asked, found, centers, at, focus)
  prove every earlier in found { not group.covers(forest, forest.spec_node(earlier.center)) } by {
    earlier_center_is_outside(asked, earlier, group, focus)
  }
}
