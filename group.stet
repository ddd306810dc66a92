// Makes a center's hits into a *group*, which is a family without its unshared fragments.
part proofs/group

import ./catalog { Catalog }
import ./centers { Centers }
import ./forest { Forest, Node, homes_are_the_trees, node_has_a_subtree }
import ./grams { distance_between }
import ./probe { Probe, own_probe_finds_copies }
import ./profile { Distance }
import ./scope { Scope, is_in_focus, spec_is_in_scope, spec_qualifies }
import ./subtree { Hit, Subtree, all_apart, is_apart, is_nearest_first, outermost }

// What a family search was asked for, apart from the focus, which only chooses centers.
pub data Asked {
  forest: read Forest,
  max_distance: Distance,
  min_size: Size,
  scope: read Scope?,
  across_trees: Bool,
}

// `earlier` has the centers of the groups before this one.
pub data Group { center: Subtree, copies: List<Hit>, earlier: ProofOnly<List<Subtree>> }

// Keeps the largest of a center's hits.
internal fn group_of(
  asked: Asked,
  center: Subtree,
  take hits: List<Hit>,
  earlier: Centers,
  probe: ProofOnly<Probe>,
) -> Group? {
  spec forest = asked.forest

  proved require forest.spec_has(center) and probe.is_of(forest, center)
  proved require spec_qualifies(forest, forest.spec_node(center), asked.min_size, asked.scope)
  proved require asked.are_all_hits(probe, hits)
  claim asked.is_group_around(forest.spec_node(center), earlier.all, result)

  large = hits.into_filtered(hit => hit.subtree.size >= asked.min_size)
  proof hits_show_a_copy(asked, probe, center, large)
  kept = if asked.across_trees { try hits_across(center, large, earlier) } else { large }
  copies = outermost(kept)
  proof hits_are_the_copies(asked, probe, center, copies, earlier.all)
  if copies.is_empty() { none } else { Group { center, copies, earlier: proof_only(earlier.all) } }
}

// Returns the hits that a center can list across trees, or none unless one is in another tree.
// Those in its own tree mustn't be around an `earlier` center.
fn hits_across(center: Subtree, take hits: List<Hit>, earlier: Centers) -> List<Hit>? {
  claim (result is none) == every hit in old hits { hit.subtree.tree == center.tree }
  claim if result is some(kept) {
    (any hit in kept { hit.subtree.tree != center.tree }) and every hit in kept {
      not is_left_out(hit.subtree, center, earlier.all)
        and any given in old hits { identical(given, hit) }
    }
  }

  claim if result is some(kept) {
    every given in old hits {
      is_left_out(given.subtree, center, earlier.all) or any hit in kept { identical(given, hit) }
    }
  }

  if hits.all(hit => hit.subtree.tree == center.tree) { return none }
  hits.into_filtered(hit => hit.subtree.tree != center.tree or not earlier.has_any_in(hit.subtree))
}

// Whether a subtree has a near copy that qualifies. Across trees, it has to be in another tree.
pub spec fn Asked.has_copy(self, node: Node) -> Bool {
  any other in 0..@forest.size() {
    @forest.are_copies(node, other, @max_distance)
      and spec_qualifies(@forest, other, @min_size, @scope)
      and if @across_trees { @forest.home(other) != @forest.home(node) }
  }
}

// Whether a catalog has every subtree that qualifies.
pub spec fn Asked.is_served_by(self, catalog: Catalog) -> Bool {
  identical(catalog.forest, @forest) and catalog.runs.cover(@forest, @min_size, @scope)
}

pub spec fn Asked.may_be_center(self, node: Node, focus: [Int]?) -> Bool {
  spec_qualifies(@forest, node, @min_size, @scope) and is_in_focus(@forest, node, focus)
}

// Whether a subtree has to be in or inside a group.
pub spec fn Asked.wants(self, node: Node, focus: [Int]?) -> Bool {
  @may_be_center(node, focus) and @has_copy(node)
}

pub spec fn has_node(forest: Forest, subtree: Subtree, node: Node) -> Bool {
  forest.spec_node(subtree) <= node < forest.spec_node(subtree) + subtree.size
}

pub spec fn Group.covers(self, forest: Forest, node: Node) -> Bool {
  has_node(forest, @center, node) or any hit in @copies { has_node(forest, hit.subtree, node) }
}

pub spec fn Asked.is_covered(self, found: [Group], node: Node) -> Bool {
  any group in found { group.covers(@forest, node) }
}

// Whether a group's copies are just the largest near copies of its center, at their true distances.
pub spec fn Asked.is_right(self, group: Group) -> Bool {
  opaque

  @forest.spec_has(group.center)
    and group.center.size >= @min_size
    and spec_is_in_scope(@scope, @forest.spec_node(group.center))
    and group.copies.size > 0
    and @are_copies_of(group.center, group.copies, group.earlier)
    and if @across_trees {
      (any hit in group.copies { hit.subtree.tree != group.center.tree })
        and every hit in group.copies { not is_left_out(hit.subtree, group.center, group.earlier) }
    }
}

// Whether a center's group can't have a subtree, in a search across trees.
pub spec fn is_left_out(subtree: Subtree, center: Subtree, earlier: [Subtree]) -> Bool {
  subtree.tree == center.tree and any other in earlier { subtree.contains(other) }
}

pub spec fn Asked.are_copies_of(self, center: Subtree, copies: [Hit], earlier: [Subtree]) -> Bool {
  node = @forest.spec_node(center)
  all_apart(copies)
    and is_nearest_first(copies)
    and (every hit in copies {
      top = @forest.spec_node(hit.subtree)
      @forest.spec_has(hit.subtree)
        and hit.subtree.size >= @min_size
        and spec_is_in_scope(@scope, top)
        and is_apart(hit.subtree, center)
        and @forest.are_copies(node, top, @max_distance)
        and hit.distance <= @max_distance
        and identical(hit.distance, distance_between(@forest.ids(node), @forest.ids(top)))
    })
    and every other: Subtree {
      if @forest.spec_has(other)
          and @forest.are_copies(node, @forest.spec_node(other), @max_distance)
          and other.size >= @min_size
          and spec_is_in_scope(@scope, @forest.spec_node(other))
          and not (@across_trees and is_left_out(other, center, earlier)) {
        any hit in copies { has_node(@forest, hit.subtree, @forest.spec_node(other)) }
      }
    }
}

pub spec fn Asked.are_right(self, found: [Group]) -> Bool {
  every group in found { @is_right(group) }
}

// Whether no center is in or inside another group.
pub spec fn Asked.are_separate(self, found: [Group]) -> Bool {
  every i, a in found {
    every j, b in found { i == j or not b.covers(@forest, @forest.spec_node(a.center)) }
  }
}

// Whether each group was made knowing just the centers before it.
pub spec fn are_in_turn(found: [Group]) -> Bool {
  every at, group in found { are_first_centers(group.earlier, found, at) }
}

pub spec fn are_first_centers(centers: [Subtree], found: [Group], count: Int) -> Bool {
  centers.size == count <= found.size and every at, center in centers { center == found[at].center }
}

// Whether this is a center's group, or else the center has no copy.
pub spec fn Asked.is_group_around(self, center: Int, earlier: [Subtree], around: Group?) -> Bool {
  match around {
    some(group) =>
      @forest.spec_node(group.center) == center and group.earlier == earlier and @is_right(group)
    none => not @has_copy(center)
  }
}

pub spec fn have_largest_centers_first(found: [Group]) -> Bool {
  every j in 0..found.size {
    every i in 0..j { found[i].center.size >= found[j].center.size }
  }
}

// Whether these are the groups that a whole search should return.
pub spec fn Asked.is_answered_by(self, found: [Group], focus: [Int]?) -> Bool {
  @are_right(found)
    and @are_separate(found)
    and are_in_turn(found)
    and have_largest_centers_first(found)
    and (every group in found { is_in_focus(@forest, @forest.spec_node(group.center), focus) })
    and every node in 0..@forest.size() {
      if @wants(node, focus) { @is_covered(found, node) }
    }
}
