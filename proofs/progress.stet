part of progress

spec fn are_largest_first(asked: Asked, nodes: [Int], focus: [Int]?) -> Bool {
  forest = asked.forest
  (every node in nodes {
    0 <= node < forest.size() and asked.may_be_center(node, focus)
  })
    and (every node in 0..forest.size() { not asked.may_be_center(node, focus) or nodes.has(node) })
    and every j in 0..nodes.size {
      every i in 0..j {
        forest.spec_end(nodes[i]) - nodes[i] >= forest.spec_end(nodes[j]) - nodes[j]
      }
    }
}

spec fn is_done(asked: Asked, found: [Group], node: Int, focus: [Int]?) -> Bool {
  asked.is_covered(found, node) or not asked.wants(node, focus)
}

spec fn are_true(statuses: [Status], asked: Asked, found: [Group]) -> Bool {
  statuses.size == asked.forest.size() and every node, status in statuses {
    match status {
      :open => not asked.is_covered(found, node)
      :in_group => asked.is_covered(found, node)
      :without_copy => lacks_copy(asked, node)
    }
  }
}

// Whether each center is focused, and has no eligible ancestor with a near copy.
spec fn are_highest(asked: Asked, found: [Group], focus: [Int]?) -> Bool {
  every group in found {
    top = asked.forest.spec_node(group.center)
    is_in_focus(asked.forest, top, focus) and is_highest(asked, top, focus)
  }
}

spec fn is_highest(asked: Asked, node: Int, focus: [Int]?) -> Bool {
  opaque

  every above in 0..node {
    asked.forest.spec_end(above) <= node or not asked.wants(above, focus)
  }
}

proof fn copies_are_mutual(forest: Forest, a: Int, b: Int, max_distance: F64) {
  require forest.are_copies(a, b, max_distance)
  claim forest.are_copies(b, a, max_distance)

  common_is_symmetric(forest.ids(a), forest.ids(b))
}

proof fn descendants_are_covered(asked: Asked, group: Group, above: Int, node: Int) {
  spec forest = asked.forest

  require asked.is_right(group), group.covers(forest, above), above <= node < forest.spec_end(above)

  claim group.covers(forest, node)
}

// A center's eligible ancestors were all tried before it, and one with a copy would have settled
// it.
proof fn center_is_highest(asked: Asked, found: [Group], queue: [Int], at: Int, focus: [Int]?) {
  spec forest = asked.forest

  require are_largest_first(asked, queue, focus), 0 <= at < queue.size
  require asked.are_right(found), not asked.is_covered(found, queue[at])
  require every node in queue[..at] { is_done(asked, found, node, focus) }

  claim is_highest(asked, queue[at], focus)

  center = queue[at]
  prove every above in 0..center {
    if center < forest.spec_end(above) { not asked.wants(above, focus) }
  } by {
    prove every group in found { not group.covers(forest, above) } by {
      if group.covers(forest, above) { descendants_are_covered(asked, group, above, center) }
    }
  }
}

// A new member around an earlier center would be an ancestor of it with a copy. And if it were that
// center itself, the earlier group would have had the new center. Across trees, a member in the new
// center's own tree may have no copy that counts, but it would have been left out.
proof fn earlier_center_is_outside(asked: Asked, earlier: Group, group: Group, focus: [Int]?) {
  spec forest = asked.forest
  spec (old_top, top) = (forest.spec_node(earlier.center), forest.spec_node(group.center))

  require asked.is_right(earlier),
    asked.is_right(group),
    is_in_focus(forest, old_top, focus),
    is_in_focus(forest, top, focus),
    is_highest(asked, old_top, focus),
    not earlier.covers(forest, top),
    group.earlier.has(earlier.center)

  claim not group.covers(forest, old_top)

  homes_are_the_trees(forest)
  prove forest.are_copies(top, forest.spec_node(group.copies[0].subtree), asked.max_distance)
  prove every hit in group.copies { not has_node(forest, hit.subtree, old_top) } by {
    trees_are_apart(forest)
    copies_are_mutual(forest, top, forest.spec_node(hit.subtree), asked.max_distance)
  }
}

proof fn new_group_is_separate(
  asked: Asked,
  found: [Group],
  queue: [Int],
  at: Int,
  group: Group,
  focus: [Int]?,
) {
  spec forest = asked.forest

  require are_largest_first(asked, queue, focus), 0 <= at < queue.size
  require asked.are_right(found), asked.are_separate(found), are_highest(asked, found, focus)
  require every node in queue[..at] { is_done(asked, found, node, focus) }
  require asked.is_right(group),
    forest.spec_node(group.center) == queue[at],
    are_first_centers(group.earlier, found, found.size),
    not asked.is_covered(found, queue[at])

  claim asked.are_separate(found + [group]) and are_highest(asked, found + [group], focus)
  claim group.center.size == forest.spec_end(queue[at]) - queue[at]

  center_is_highest(asked, found, queue, at, focus)
  prove every earlier in found { not group.covers(forest, forest.spec_node(earlier.center)) } by {
    earlier_center_is_outside(asked, earlier, group, focus)
  }
}
