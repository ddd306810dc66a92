// Works out how many fragments each subtree of a run shares with a profile.
part proofs/tally

import ./forest { Forest }
import ./fragment { FragmentId }
import ./profile { Profile }

// Keeps count of how many fragments a subtree shares with a profile, as its fragments come and go.
// `wanted` has how many more of each fragment the profile has than the subtree.
pub type Tally { wanted: List<Int>, shared: Int = 0, pub readonly profile: ProofOnly<Profile> }

// Whether this has had just these fragments added.
spec fn Tally.holds(self, fragments: [FragmentId]) -> Bool {
  @is_consistent() and every id: FragmentId {
    if id < @wanted.size { @wanted[id] == @profile.count(id) - fragments.count_of(id) }
  }
}

pub spec fn Tally.is_loaded_with(self, profile: Profile) -> Bool {
  identical(@profile, profile) and @holds([])
}

pub spec fn Tally.is_empty(self) -> Bool {
  @shared == 0 and every id: FragmentId { id >= @wanted.size or @wanted[id] == 0 }
}

pub fn Tally.new(distinct_fragments: Size) -> Tally {
  claim result.is_empty()

  Tally { wanted: List.filled(distinct_fragments, 0), profile: proof_only(Profile.new()) }
}

internal fn Tally.load(edit self, profile: Profile) {
  proved require @is_empty()
  claim @is_loaded_with(profile)

  for id, count in profile.counts {
    invariant every other: FragmentId {
      if other < @wanted.size {
        @wanted[other] == if _rest.has(other) { 0 } else { profile.count(other) }
      } else {
        _rest.has(other) or not profile.counts.has(other)
      }
    }

    @wanted[id] = count
  }

  @profile = proof_only(profile)
}

internal fn Tally.unload(edit self, profile: Profile) {
  proved require @is_loaded_with(profile)
  claim @is_empty()

  for id, _ in profile.counts {
    invariant every other: FragmentId {
      other >= @wanted.size or _rest.has(other) or @wanted[other] == 0
    }

    @wanted[id] = 0
  }
}

fn Tally.add(edit self, fragments: [FragmentId]) {
  proved require @is_consistent()
  claim @differs_by(old self, -1, fragments)

  for id in fragments {
    proof one_is_changed(@profile, @wanted, id, -1)
    @shared += Int(@wanted[id] > 0)
    @wanted[id] -= 1
  }
}

fn Tally.remove(edit self, fragments: [FragmentId]) {
  proved require @is_consistent()
  proved require every id: FragmentId {
    id >= @wanted.size or @wanted[id] + fragments.count_of(id) <= @profile.count(id)
  }

  claim @differs_by(old self, 1, fragments)

  for at, id in fragments {
    invariant @differs_by(old self, 1, fragments[..at])

    proof one_is_changed(@profile, @wanted, id, 1)
    @wanted[id] += 1
    @shared -= Int(@wanted[id] > 0)
  }
}

// Lists how many fragments each of some nested subtrees shares with the profile. It works upward,
// so that each adds only the inner fragments that the one below it lacks.
internal fn Tally.measure(edit self, forest: Forest, members: [u32], edit shared: List<Int>) {
  spec profile = old @profile

  proved require @is_loaded_with(profile) and forest.are_nested(members)
  claim @is_loaded_with(profile) and shared.size == members.size
  claim every at, node in members { shared[at] == profile.shared(forest.ids(node)) }

  shared.clear()
  shared.grow_to(members.size, 0)
  var start = Int(members[members.size - 1]), end = start
  for at, node in reverse members {
    invariant identical(@profile, profile) and @holds(forest.inner_ids(start, end))

    proof grows_outward(forest, members, at, start, end)
    @add(forest.inner_fragments(node, start))
    @add(forest.inner_fragments(end, forest.end(node)))
    (start, end) = (node, forest.end(node))

    // With this subtree's inner fragments all in, only its rooted ones are left to add.
    prove @holds(forest.inner_ids(start, end))

    @add(forest.rooted_fragments(node))
    proof tally_is_right(self, forest.ids(node))
    shared[at] = @shared
    @remove(forest.rooted_fragments(node))
  }

  @remove(forest.inner_fragments(start, end))
}
