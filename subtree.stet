// Names a subtree of an index, and says which of several overlapping ones are reported.
import sorted { SortedMap }
import ./profile { Distance }

// `tree` is the tree's position in the list that was indexed, `position` is that of the subtree's
// root among the tree's nodes in preorder, and `size` counts the subtree's nodes.
pub type Subtree { pub readonly tree: Size, pub readonly position: Size, pub readonly size: Size }
  where size >= 1

pub Subtree is Equal

internal fn Subtree.at(tree: Size, position: Size, size: Size) -> Subtree {
  require size >= 1

  Subtree { tree, position, size }
}

// Whether this is `other` or one of its ancestors.
pub fn Subtree.contains(self, other: Subtree) -> Bool {
  @tree == other.tree and @position <= other.position < @position + @size
}

// Whether either contains the other.
pub fn Subtree.overlaps(self, other: Subtree) -> Bool {
  claim result == not is_apart(self, other)

  @contains(other) or other.contains(self)
}

// Whether two subtrees have no node in common.
pub spec fn is_apart(a: Subtree, b: Subtree) -> Bool {
  a.tree != b.tree or a.position + a.size <= b.position or b.position + b.size <= a.position
}

// Orders subtrees by their trees, and then in preorder.
internal fn Subtree.place(self) -> (Int, Int) { (@tree, @position) }

pub data Hit { subtree: Subtree, distance: Distance }

pub spec fn all_apart(hits: [Hit]) -> Bool {
  every i, a in hits {
    every j, b in hits { i == j or is_apart(a.subtree, b.subtree) }
  }
}

pub spec fn is_nearest_first(hits: [Hit]) -> Bool {
  every j in 0..hits.size {
    every i in 0..j { hits[i].distance <= hits[j].distance }
  }
}

// Leaves out each hit that's inside another, and puts the rest nearest first.
pub fn outermost(take hits: List<Hit>) -> List<Hit> {
  claim all_apart(result) and is_nearest_first(result)
  claim every hit in result {
    any given in old hits { identical(given, hit) }
  }

  claim every given in old hits {
    any hit in result { hit.subtree.contains(given.subtree) }
  }

  var kept = List<Hit>()
  in_preorder = hits.sorted_by(hit => hit.subtree.place())
  for at, hit in in_preorder {
    invariant every i, a in kept {
      every b in kept[i + 1..] { ends_before(a.subtree, b.subtree) }
    }

    invariant every a in kept {
      any given in in_preorder[..at] { identical(given, a) }
    }

    invariant every given in in_preorder[..at] {
      any a in kept { a.subtree.contains(given.subtree) }
    }

    // In preorder, a subtree's descendants come straight after it.
    if kept.last() is some(last) and last.subtree.contains(hit.subtree) { continue }
    kept.push(hit)
  }

  nearest_first(kept)
}

spec fn ends_before(a: Subtree, b: Subtree) -> Bool {
  a.tree < b.tree or (a.tree == b.tree and a.position + a.size <= b.position)
}

// Takes up to `count` hits, nearest first, and passes over each that overlaps one already taken.
pub fn nearest_apart(take hits: List<Hit>, count: Size) -> List<Hit> {
  claim all_apart(result) and result.size <= count
  claim every hit in result {
    any given in old hits { identical(given, hit) }
  }

  claim is_nearest_first(result)
  claim every given in old hits { is_outdone(given.subtree, given.distance, result, count) }

  var taken = List<Hit>(), by_place = Places.new()
  in_order = nearest_first(hits)
  for at, hit in in_order {
    invariant every a in taken {
      any given in in_order[..at] { identical(given, a) }
    }

    invariant every given in in_order[..at] { is_displaced(given.subtree, given.distance, taken) }

    if taken.size == count { break }
    if overlaps_any(by_place, hit.subtree, proof_only(taken)) { continue }
    add_place(edit by_place, hit, proof_only(taken))
    taken.push(hit)
  }

  taken
}

type Places = SortedMap<(Int, Int), Subtree>

spec fn has_places(by_place: Places, hits: [Hit]) -> Bool {
  opaque

  by_place.is_valid()
    and (every hit in hits { by_place.get(hit.subtree.place()) == hit.subtree })
    and every entry in by_place.entries() {
      entry.key == entry.value.place() and any hit in hits { hit.subtree == entry.value }
    }
}

fn overlaps_any(by_place: Places, subtree: Subtree, taken: ProofOnly<List<Hit>>) -> Bool {
  proved require all_apart(taken) and has_places(by_place, taken)
  claim result == any hit in taken { not is_apart(hit.subtree, subtree) }

  proof unfold has_places(by_place, taken)

  // Those that were taken don't overlap, so only the two on either side can overlap this one.
  before = by_place.iter().at_most(subtree.place()).descending().first()
  after = by_place.iter().at_least(subtree.place()).first()
  if before is some(entry) and entry.value.contains(subtree) { return true }
  if after is some(entry) and subtree.contains(entry.value) { return true }
  false
}

fn add_place(edit by_place: Places, hit: Hit, taken: ProofOnly<List<Hit>>) {
  proved require has_places(by_place, taken)
    and every other in taken { is_apart(other.subtree, hit.subtree) }
  claim has_places(by_place, taken + [hit])

  _ = by_place.put(hit.subtree.place(), hit.subtree)
}

// Whether one of the hits overlaps a subtree, and is at least as near.
pub spec fn is_displaced(subtree: Subtree, distance: F64, hits: [Hit]) -> Bool {
  any hit in hits {
    not is_apart(hit.subtree, subtree) and hit.distance <= distance
  }
}

// Whether it's displaced, or there are enough hits that are all at least as near.
pub spec fn is_outdone(subtree: Subtree, distance: F64, hits: [Hit], count: Int) -> Bool {
  is_displaced(subtree, distance, hits)
    or (hits.size == count and every hit in hits { hit.distance <= distance })
}

// Ties go to the larger subtree, and then to the earlier one.
fn nearest_first(take hits: List<Hit>) -> List<Hit> {
  claim is_nearest_first(result) and is_permutation(result, old hits)

  hits.sorted_by(hit => (hit.distance, -hit.subtree.size, hit.subtree.tree, hit.subtree.position))
}
