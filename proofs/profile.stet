part of profile

// Says what's shared of some fragments, given what's shared of all but the last.
pub proof fn shared_by_steps(profile: Profile, fragments: [FragmentId]) {
  claim profile.shared(fragments)
    == if fragments.size == 0 {
      0
    } else {
      (earlier, last) = (fragments[..fragments.size - 1], fragments[fragments.size - 1])
      profile.shared(earlier) + Int(earlier.count_of(last) < profile.count(last))
    }

  if fragments.size == 0 {
    sum_bounds(
      profile.counts.entry_list(),
      entry => min(entry.value, fragments.count_of(entry.key)),
      0,
      0,
    )
  }
}

pub proof fn shared_is_bounded(profile: Profile, fragments: [FragmentId]) {
  decreases fragments.size
  claim 0 <= profile.shared(fragments) <= fragments.size

  shared_by_steps(profile, fragments)
  if fragments.size > 0 { shared_is_bounded(profile, fragments[..fragments.size - 1]) }
}

pub proof fn ids_count_as_grams<T: Exact>(
  meanings: [T],
  ids: [FragmentId],
  grams: [T],
  id: FragmentId,
) {
  require are_distinct(meanings), spells(meanings, ids, grams)
  decreases ids.size
  claim ids.count_of(id) == if id < meanings.size { grams.count_of(meanings[id]) } else { 0 }

  if ids.size > 0 {
    ids_count_as_grams(meanings, ids[..ids.size - 1], grams[..ids.size - 1], id)
  }
}

// Counting ids gives what counting the fragments themselves would.
pub proof fn shared_is_common<T: Exact>(
  profile: Profile,
  meanings: [T],
  query: [T],
  ids: [FragmentId],
  grams: [T],
) {
  require are_distinct(meanings), profile.stands_for(meanings, query), spells(meanings, ids, grams)
  decreases ids.size
  claim profile.shared(ids) == common(query, grams)

  shared_by_steps(profile, ids)
  if ids.size > 0 {
    last = ids.size - 1
    shared_is_common(profile, meanings, query, ids[..last], grams[..last])
  }
}

pub proof fn shared_is_common_of_ids(profile: Profile, own: [FragmentId], other: [FragmentId]) {
  require every id: FragmentId { profile.count(id) >= own.count_of(id) }
  decreases other.size
  claim profile.shared(other) >= common(own, other)
  claim if profile.counts_all(own) { profile.shared(other) == common(own, other) }

  shared_by_steps(profile, other)
  if other.size > 0 {
    shared_is_common_of_ids(profile, own, other[..other.size - 1])
  }
}

pub proof fn common_ids_are_common_grams<T: Exact>(
  meanings: [T],
  a_ids: [FragmentId],
  a: [T],
  b_ids: [FragmentId],
  b: [T],
) {
  require are_distinct(meanings), spells(meanings, a_ids, a), spells(meanings, b_ids, b)
  decreases b.size
  claim common(a_ids, b_ids) == common(a, b)

  if b.size > 0 {
    last = b.size - 1
    common_ids_are_common_grams(meanings, a_ids, a, b_ids[..last], b[..last])
    ids_count_as_grams(meanings, b_ids[..last], b[..last], b_ids[last])
  }
}
