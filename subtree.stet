// Names a subtree of an index, and says which of several overlapping ones are reported.
import sorted { SortedMap }
import ./profile { Distance }

// `tree` is the tree's position in the list that was indexed, `position` is that of the subtree's
// root among the tree's nodes in preorder, and `size` counts the subtree's nodes.
pub type Subtree { pub readonly tree: Size, pub readonly position: Size, pub readonly size: Size }
  where size >= 1

pub Subtree is Equal

internal fn Subtree.at(tree: Size, position: Size, size: Size) -> Subtree {
  require size >= 1

  Subtree { tree, position, size }
}

// Whether this is `other` or one of its ancestors.
pub fn Subtree.contains(self, other: Subtree) -> Bool {
  @tree == other.tree and @position <= other.position < @position + @size
}

// Whether either contains the other.
pub fn Subtree.overlaps(self, other: Subtree) -> Bool { @contains(other) or other.contains(self) }

// Orders subtrees by their trees, and then in preorder.
fn Subtree.place(self) -> (Int, Int) { (@tree, @position) }

pub data Hit { subtree: Subtree, distance: Distance }

// Leaves out each hit that's inside another, and puts the rest nearest first.
pub fn outermost(take hits: List<Hit>) -> List<Hit> {
  var kept = List<Hit>()
  for hit in hits.sorted_by(hit => hit.subtree.place()) {
    // In preorder, a subtree's descendants come straight after it.
    if kept.last() is some(last) and last.subtree.contains(hit.subtree) { continue }
    kept.push(hit)
  }

  nearest_first(kept)
}

// Takes up to `count` hits, nearest first, and passes over each that overlaps one already taken.
pub fn nearest_apart(take hits: List<Hit>, count: Size) -> List<Hit> {
  var taken = List<Hit>(), by_place = SortedMap<(Int, Int), Subtree>.new()
  for hit in nearest_first(hits) {
    if taken.size == count { break }

    // Those that were taken don't overlap, so only the two on either side can overlap this one.
    place = hit.subtree.place()
    before = by_place.iter().at_most(place).descending().first()
    after = by_place.iter().at_least(place).first()
    if before is some(entry) and entry.value.contains(hit.subtree) { continue }
    if after is some(entry) and hit.subtree.contains(entry.value) { continue }

    _ = by_place.put(place, hit.subtree)
    taken.push(hit)
  }

  taken
}

// Ties go to the larger subtree, and then to the earlier one.
fn nearest_first(take hits: List<Hit>) -> List<Hit> {
  hits.sorted_by(hit => (hit.distance, -hit.subtree.size, hit.subtree.tree, hit.subtree.position))
}
