// Remembers the centers of the families so far, to tell quickly whether a subtree contains one.
import sorted { SortedMap }
import ./subtree { Subtree }

pub type Centers {
  by_place: SortedMap<(Int, Int), Subtree>,
  pub readonly all: ProofOnly<List<Subtree>>,
}
  claim @by_place.is_valid()
  claim every center in @all { @by_place.has(center.place()) }
  claim every entry in @by_place.entries() {
    entry.key == entry.value.place() and @all.has(entry.value)
  }

pub fn Centers.new() -> Centers {
  claim result.all.is_empty()

  Centers { by_place: SortedMap.new(), all: proof_only([]) }
}

pub fn Centers.add(edit self, center: Subtree) {
  claim @all == old @all + [center]

  _ = @by_place.put(center.place(), center)
  @all = proof_only(@all + [center])
}

pub fn Centers.has_any_in(self, subtree: Subtree) -> Bool {
  claim result == any center in @all { subtree.contains(center) }

  next = @by_place.iter().at_least(subtree.place()).first() else return false
  subtree.contains(next.value)
}
