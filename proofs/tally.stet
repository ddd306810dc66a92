part of tally

// How many of a profile's fragments are no longer wanted.
spec fn met(profile: Profile, wanted: [Int]) -> Int {
  opaque

  profile.counts.entry_list().sum(entry => entry.value - still_wanted(wanted, entry.key))
}

spec fn still_wanted(wanted: [Int], id: FragmentId) -> Int {
  if id < wanted.size { max(wanted[id], 0) } else { 0 }
}

spec fn Tally.is_consistent(self) -> Bool {
  @shared == met(@profile, @wanted) and every id: FragmentId {
    if id < @wanted.size { @wanted[id] <= @profile.count(id) } else { not @profile.counts.has(id) }
  }
}

spec fn Tally.differs_by(self, earlier: Tally, sign: Int, fragments: [FragmentId]) -> Bool {
  identical(@profile, earlier.profile)
    and @is_consistent()
    and @wanted.size == earlier.wanted.size
    and every id: FragmentId {
      if id < @wanted.size {
        @wanted[id] == earlier.wanted[id] + sign * fragments.count_of(id)
      }
    }
}

proof fn one_is_changed(profile: Profile, wanted: [Int], id: FragmentId, change: Int) {
  claim if id < wanted.size {
    after = wanted.with_item_at(id, wanted[id] + change)
    met(profile, after)
      == met(profile, wanted)
        + if profile.counts.has(id) { max(wanted[id], 0) - max(after[id], 0) } else { 0 }
  }

  if id < wanted.size {
    (entries, after) = (profile.counts.entry_list(), wanted.with_item_at(id, wanted[id] + change))
    if profile.counts.position(id) is some(at) {
      sum_differs_at(
        entries,
        at,
        entry => entry.value - still_wanted(wanted, entry.key),
        entry => entry.value - still_wanted(after, entry.key),
      )
    }
  }
}

proof fn tally_is_right(tally: Tally, fragments: [FragmentId]) {
  require tally.holds(fragments)
  claim tally.shared == tally.profile.shared(fragments)
}

pub proof fn grows_outward(forest: Forest, members: [u32], at: Int, start: Int, end: Int) {
  require forest.are_nested(members), 0 <= at < members.size
  require if at + 1 == members.size {
    start == members[at] and end == start
  } else {
    start == members[at + 1] and end == forest.spec_end(start)
  }

  spec node = Int(members[at])
  claim forest.inner_ids(node, forest.spec_end(node))
    == forest.inner_ids(node, start)
      + forest.inner_ids(start, end)
      + forest.inner_ids(end, forest.spec_end(node))
}
