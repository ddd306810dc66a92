// The fragment counts of one subtree, and how two subtrees' counts compare.
part proofs/profile

import ./fragment { FragmentId, are_distinct, spells }
import ./grams { common, unshared_part }

// The part of two subtrees' fragments that they don't share, from 0 for none to 1 for all.
pub type Distance = F64 where 0.0 <= it <= 1.0

// `total` counts the fragments of both subtrees, so it has each shared one twice.
pub fn distance(shared: Int, total: Int) -> F64 {
  claim if 0 <= shared and 2 * shared <= total and 1 <= total <= 1 << 48 {
    (result == 0.0) == (2 * shared == total)
  }

  claim if 0 <= shared <= 1 << 40 and 1 <= total <= 1 << 40 {
    identical(result, unshared_part(shared, total))
  }

  proof unfold unshared_part(shared, total)
  F64(total - 2 * shared) / F64(total)
}

pub type Profile { pub readonly counts: Map<FragmentId, Int> = Map() }
  claim every _, count in @counts { count >= 1 }

pub fn Profile.new() -> Profile {
  claim result.counts.is_empty()

  Profile {}
}

pub fn Profile.add(edit self, fragments: [FragmentId]) {
  claim every id: FragmentId { @count(id) == (old self).count(id) + fragments.count_of(id) }

  for id in fragments { @counts.get_or_insert(id, 0) += 1 }
}

// Adds just those of some fragments that this doesn't have yet, counting repeats.
pub fn Profile.include(edit self, fragments: [FragmentId]) {
  claim every id: FragmentId {
    @count(id) == max((old self).count(id), fragments.count_of(id))
  }

  // A list's cell has just a few, and making a Map for each cell would be slow.
  if fragments.size <= 16 {
    for at, id in fragments {
      invariant every other: FragmentId {
        @count(other) == max(
          (old self).count(other),
          if fragments[..at].has(other) { fragments.count_of(other) } else { 0 },
        )
      }

      @raise(id, fragments.count(other => other == id))
    }

    return
  }

  var wanted = Profile.new()
  wanted.add(fragments)
  for id, count in wanted.counts {
    invariant every other: FragmentId {
      @count(other)
        == max((old self).count(other), if _rest.has(other) { 0 } else { wanted.count(other) })
    }

    @raise(id, count)
  }
}

fn Profile.raise(edit self, id: FragmentId, least: Int) {
  require least >= 1

  edit count = @counts.get_or_insert(id, least)
  count = max(count, least)
}

pub fn Profile.set(edit self, id: FragmentId, count: Int) {
  require count >= 1
  claim every other: FragmentId {
    @count(other) == if other == id { count } else { (old self).count(other) }
  }

  @counts[id] = count
}

pub fn Profile.count(self, id: FragmentId) -> Int { @counts.get(id) else 0 }

// Whether these are the counts of just those fragments.
pub spec fn Profile.counts_all(self, fragments: [FragmentId]) -> Bool {
  every id: FragmentId { @count(id) == fragments.count_of(id) }
}

// Whether this has all of those fragments, and perhaps more.
pub spec fn Profile.has_all(self, fragments: [FragmentId]) -> Bool {
  every id: FragmentId { @count(id) >= fragments.count_of(id) }
}

// How many of some fragments this has too, counting repeats.
pub spec fn Profile.shared(self, fragments: [FragmentId]) -> Int {
  opaque

  @counts.entry_list().sum(entry => min(entry.value, fragments.count_of(entry.key)))
}

// Whether this has the counts of `grams`, for every fragment that has an id.
pub spec fn Profile.stands_for<T: Exact>(self, meanings: [T], grams: [T]) -> Bool {
  every id: FragmentId {
    @count(id) == if id < meanings.size { grams.count_of(meanings[id]) } else { 0 }
  }
}

pub fn Profile.total(self) -> Int { @counts.values().sum() }

// How many fragments two profiles have in common, counting repeats.
pub fn Profile.shared_with(self, other: Profile) -> Int {
  claim result == @counts.entry_list().sum(entry => min(entry.value, other.count(entry.key)))

  var shared = 0
  for id, count in @counts { shared += min(count, other.count(id)) }
  shared
}

// Returns the fragments that this has more of than `other`, each with how many more.
pub fn Profile.surplus(self, other: Profile) -> Map<FragmentId, Int> {
  claim every id: FragmentId {
    result.get(id)
      == if @count(id) > other.count(id) { some(@count(id) - other.count(id)) } else { none }
  }

  var surplus = Map<FragmentId, Int>()
  for id, count in @counts {
    if count > other.count(id) { surplus[id] = count - other.count(id) }
  }

  surplus
}
