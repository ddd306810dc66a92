// Gathers a forest's near copies into families.
import ./forest { Forest, Node }
import ./profile { Distance }
import ./runs { push_rest_of_run, is_stretch, run_from_is_a_run }
import ./search { Probe, Searcher }
import ./subtree { Hit, Subtree, all_apart, is_apart, outermost }

pub data Group { center: Subtree, copies: List<Hit> }

// Tries each subtree as a center, largest first, unless it's in or inside an earlier group.
//
// No center ends up inside a later group's member either. That member would be larger and have a
// near copy, so it would already have been in or inside a group when the center's turn came.
pub fn groups(
  forest: Forest,
  edit searcher: Searcher,
  max_distance: Distance,
  min_size: Size,
) -> List<Group> {
  proved require identical(searcher.forest, forest)
  claim every group in result {
    all_apart(group.copies) and not group.copies.is_empty() and every hit in group.copies {
      is_apart(hit.subtree, group.center) and hit.distance <= max_distance
    }
  }

  var centers = List.filled_by(forest.size(), node => node)
  centers.retain(node => forest.node_count(node) >= min_size)
  centers.sort_by_int(node => -forest.node_count(node))

  var found = List<Group>(), is_settled = List.filled(forest.size(), false)
  for center in centers {
    if is_settled[center] { continue }
    for node in without_copies(forest, edit searcher, center, max_distance, min_size) {
      is_settled[node] = true
    }

    if is_settled[center] { continue }
    subtree = forest.subtree(center)
    hits = searcher.hits(Probe.of(forest, subtree), max_distance)
    copies = outermost(hits.into_filtered(hit => hit.subtree.size >= min_size))
    if copies.is_empty() { continue }

    for member in [center] + copies.map(hit => forest.node(hit.subtree)) {
      is_settled[member..forest.end(member)].fill(true)
    }

    found.push(Group { center: subtree, copies })
  }

  found
}

// A shorter stretch is cheaper to search one subtree at a time.
const shortest_stretch = 8

// Returns a stretch of subtrees, from `top` down its run, that have no near copies. It may be
// empty. Without this, a search for each subtree of a deep tree would take quadratic time in all.
fn without_copies(
  forest: Forest,
  edit searcher: Searcher,
  top: Node,
  max_distance: Distance,
  min_size: Size,
) -> List<u32> {
  proved require 0 <= top < forest.size() and identical(searcher.forest, forest)
  claim identical(searcher.forest, forest)
  claim every node in result { not forest.has_copy(node, max_distance, min_size) }

  var stretch = List<u32>()
  push_rest_of_run(forest, top, edit stretch)
  proof run_from_is_a_run(forest, top)
  while stretch.size >= shortest_stretch {
    invariant identical(searcher.forest, forest) and is_stretch(forest, stretch)

    if not searcher.may_have_copy(stretch, max_distance, min_size) { return stretch }
    stretch.truncate(stretch.size / 2)
  }

  []
}
