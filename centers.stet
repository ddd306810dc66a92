// Remembers the centers of the families so far, to tell quickly whether a subtree contains one.
import sorted { SortedMap }
import ./subtree { Subtree }

pub type Centers { by_place: SortedMap<(Int, Int), Subtree> }

pub fn Centers.new() -> Centers { Centers { by_place: SortedMap.new() } }

pub fn Centers.add(edit self, center: Subtree) { _ = @by_place.put(center.place(), center) }

pub fn Centers.has_any_in(self, subtree: Subtree) -> Bool {
  next = @by_place.iter().at_least(subtree.place()).first() else return false
  subtree.contains(next.value)
}
