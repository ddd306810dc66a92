// The fragment counts of one subtree, and how two subtrees' counts compare.
import ./fragment { FragmentId }

// The part of two subtrees' fragments that they don't share, from 0 for none to 1 for all.
pub type Distance = F64 where 0.0 <= it <= 1.0

// `total` counts the fragments of both subtrees, so it has each shared one twice.
pub fn distance(shared: Int, total: Int) -> F64 { F64(total - 2 * shared) / F64(total) }

pub type Profile { pub readonly counts: Map<FragmentId, Int> = Map() }

pub fn Profile.new() -> Profile { Profile {} }

pub fn Profile.add(edit self, fragments: [FragmentId]) {
  for id in fragments { @counts.increment(id) }
}

pub fn Profile.set(edit self, id: FragmentId, count: Int) { @counts[id] = count }

pub fn Profile.count(self, id: FragmentId) -> Int { @counts.get(id) else 0 }

pub fn Profile.total(self) -> Int { @counts.values().sum() }

// Returns the fragments that this has more of than `other`, each with how many more.
pub fn Profile.surplus(self, other: Profile) -> Map<FragmentId, Int> {
  var surplus = Map<FragmentId, Int>()
  for id, count in @counts {
    if count > other.count(id) { surplus[id] = count - other.count(id) }
  }

  surplus
}
