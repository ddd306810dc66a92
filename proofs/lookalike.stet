part of lookalike

proof fn subtrees_are_right<Label: Key + Copy + Owned>(index: Index<Label>) {
  claim every part: Subtree { index.has(part) == index.forest.spec_has(part) }
}

spec fn Index.stored_grams(self, part: Subtree) -> List<Gram<Label>> {
  if @has(part) {
    stored_grams(@trees[part.tree], part.position, @dictionary.shape)
  } else {
    []
  }
}

proof fn ids_are_right<Label: Key + Copy + Owned>(index: Index<Label>, part: Subtree) {
  require index.has(part)

  spec ids = index.forest.ids(index.forest.spec_node(part))
  claim index.forest.spec_has(part) and ids.size == index.grams(part).size
  claim spells(index.dictionary.meanings(), ids, index.stored_grams(part))
  claim is_permutation(index.stored_grams(part), index.grams(part))

  subtrees_are_the_trees(index.forest, index.trees[part.tree], index.dictionary, part)
  rooted_and_inner_are_all(index.trees[part.tree], part.position, index.dictionary.shape)
}

proof fn profile_is_right<Label: Key + Copy + Owned>(
  dictionary: Dictionary<Label>,
  profile: Profile,
  ids: [u32],
  stored: [Gram<Label>],
  all: [Gram<Label>],
) {
  spec meanings = dictionary.meanings()

  require profile.counts_all(ids), spells(meanings, ids, stored), is_permutation(stored, all)

  claim profile.stands_for(meanings, all)

  meanings_are_distinct(dictionary)
  prove every id: u32 {
    profile.count(id) == if id < meanings.size { all.count_of(meanings[id]) } else { 0 }
  }
}

// Whether a probe is a query, put in the index's terms.
spec fn Index.is_probe_for(self, probe: Probe, query: Query<Label>) -> Bool {
  probe.profile.stands_for(@dictionary.meanings(), @query_grams(query))
    and probe.fragment_count == @query_grams(query).size
    and match query {
      :tree(_) => probe.source is none
      :subtree(own) => probe.source == own and @has(own)
    }
}

proof fn own_probe_is_right<Label: Key + Copy + Owned>(
  index: Index<Label>,
  probe: Probe,
  own: Subtree,
) {
  require index.has(own), probe.is_of(index.forest, own)
  claim index.is_probe_for(probe, :subtree(own))

  ids_are_right(index, own)
  ids = index.forest.ids(index.forest.spec_node(own))
  profile_is_right(index.dictionary, probe.profile, ids, index.stored_grams(own), index.grams(own))
}

proof fn distance_is_right<Label: Key + Copy + Owned>(
  index: Index<Label>,
  probe: Probe,
  query: Query<Label>,
  part: Subtree,
) {
  require index.is_probe_for(probe, query), index.has(part)
  claim identical(
    probe.distance_to(index.forest, index.forest.spec_node(part)),
    index.distance(query, part),
  )

  (wanted, stored) = (index.query_grams(query), index.stored_grams(part))
  ids_are_right(index, part)
  meanings_are_distinct(index.dictionary)
  shared_is_common(
    probe.profile,
    index.dictionary.meanings(),
    wanted,
    index.forest.ids(index.forest.spec_node(part)),
    stored,
  )
  common_is_symmetric(wanted, stored)
  common_only_counts(stored, index.grams(part), wanted)
}

// Whether what a probe matches in the forest is what's near the query in the trees.
spec fn Index.agrees_with(self, probe: Probe, query: Query<Label>, max_distance: F64) -> Bool {
  every part: Subtree {
    probe.matches(@forest, part, max_distance) == @is_near(query, part, max_distance)
      and if @has(part) {
        identical(probe.distance_to(@forest, @forest.spec_node(part)), @distance(query, part))
      }
  }
}

proof fn matches_are_right<Label: Key + Copy + Owned>(
  index: Index<Label>,
  probe: Probe,
  query: Query<Label>,
  max_distance: F64,
) {
  require index.is_probe_for(probe, query)
  claim index.agrees_with(probe, query, max_distance)

  subtrees_are_right(index)
  prove every part: Subtree {
    probe.matches(index.forest, part, max_distance) == index.is_near(query, part, max_distance)
      and if index.has(part) {
        identical(
          probe.distance_to(index.forest, index.forest.spec_node(part)),
          index.distance(query, part),
        )
      }
  } by {
    if index.has(part) {
      distance_is_right(index, probe, query, part)
      if query is :subtree(own) { positions_show_ancestry(index, part, own) }
    }
  }
}

proof fn whole_tree_is_right<Label: Key + Copy + Owned>(
  alone: Forest,
  own: Dictionary<Label>,
  number: Int,
  lone: Tree<Label>,
  root: Int,
  profile: Profile,
) {
  require alone.holds(number, lone, own),
    alone.root(number) == root,
    profile.counts_all(alone.ids(root))

  spec all = grams(lone, 0, own.shape)
  claim profile.stands_for(own.meanings(), all) and has_ids(own.meanings(), all)
  claim alone.ids(root).size == all.size <= 1 << 33

  stored = stored_grams(lone, 0, own.shape)
  rooted_and_inner_are_all(lone, 0, own.shape)
  profile_is_right(own, profile, alone.ids(root), stored, all)
}

// Whether each of some fragments is what some id stands for.
spec fn has_ids<T: Exact>(meanings: [T], all: [T]) -> Bool {
  every gram in all { has_id(meanings, gram) }
}

spec fn has_id<T: Exact>(meanings: [T], gram: T) -> Bool {
  any id: u32 { id < meanings.size and identical(meanings[id], gram) }
}

proof fn translation_is_whole<T: Exact>(
  profile: Profile,
  from: [T],
  known: Profile,
  to: [T],
  all: [T],
) {
  require profile.stands_for(from, all), has_ids(from, all), has_only_true_counts(known, to, all)
  require every own_id, _ in profile.counts { is_translated(from, own_id, known, to) }
  claim known.stands_for(to, all)
}

spec fn has_only_true_counts<T: Exact>(known: Profile, meanings: [T], all: [T]) -> Bool {
  every id: u32 {
    known.count(id) == 0 or (id < meanings.size and known.count(id) == all.count_of(meanings[id]))
  }
}

spec fn is_translated<T: Exact>(from: [T], own_id: u32, known: Profile, to: [T]) -> Bool {
  own_id < from.size and every id: u32 {
    if id < to.size and identical(to[id], from[own_id]) { known.count(id) > 0 }
  }
}

proof fn ancestry_is_right<Label: Key + Copy + Owned>(index: Index<Label>) {
  claim every a: Subtree {
    every b: Subtree {
      if index.has(a) and index.has(b) {
        a.contains(b) == index.is_in(b, a) and is_apart(a, b) == not index.are_related(a, b)
      }
    }
  } by {
    if index.has(a) and index.has(b) { positions_show_ancestry(index, a, b) }
  }
}

proof fn copies_are_at_zero<Label: Key + Copy + Owned>(index: Index<Label>, query: Query<Label>) {
  claim every part: Subtree {
    if index.is_identical(query, part) { index.distance(query, part) == 0.0 }
  } by {
    identical_subtrees_are_at_zero(index, query, part)
  }
}

proof fn sharing_is_being_below_one<Label: Key + Copy + Owned>(
  index: Index<Label>,
  probe: Probe,
  query: Query<Label>,
) {
  require index.is_probe_for(probe, query)
  claim every part: Subtree {
    if index.has(part) {
      if index.shares_a_fragment(query, part) {
        index.distance(query, part) <= 1.0 - F64.epsilon()
      } else {
        index.distance(query, part) == 1.0
      }
    }
  } by {
    (wanted, theirs) = (index.query_grams(query), index.grams(part))
    ids_are_right(index, part)
    only_strangers_are_at_one(common(wanted, theirs), wanted.size + theirs.size)
  }
}

proof fn tree_sizes_are_right<Label: Key + Copy + Owned>(index: Index<Label>) {
  claim every number, root in index.forest.roots {
    index.forest.spec_end(root) - root == index.trees[number].size()
  }
}

// Whether a scope says the same of each subtree as of its node in the forest.
spec fn Index.lines_up_with(self, scope: read Scope?) -> Bool {
  every part: Subtree {
    is_eligible(part, scope) == spec_is_in_scope(scope, @forest.spec_node(part))
  }
}

// Whether these are the nearest of the subtrees that a search within `max_distance` finds.
spec fn Index.are_nearest_within(
  self,
  hits: [Hit],
  query: Query<Label>,
  count: Int,
  max_distance: F64,
  scope: read Scope?,
) -> Bool {
  all_apart(hits)
    and is_nearest_first(hits)
    and hits.size <= count
    and (every hit in hits {
      @is_near(query, hit.subtree, max_distance)
        and is_eligible(hit.subtree, scope)
        and identical(hit.distance, @distance(query, hit.subtree))
    })
    and every part: Subtree {
      if @is_near(query, part, max_distance) and is_eligible(part, scope) {
        is_outdone(part, @distance(query, part), hits, count)
      }
    }
}

proof fn copies_are_right<Label: Key + Copy + Owned>(
  index: Index<Label>,
  a: Subtree,
  b: Subtree,
  max_distance: F64,
) {
  require index.has(a), index.has(b)

  spec forest = index.forest
  spec (a_ids, b_ids) = (forest.ids(forest.spec_node(a)), forest.ids(forest.spec_node(b)))
  claim identical(distance_between(a_ids, b_ids), index.distance(:subtree(a), b))
  claim forest.are_copies(forest.spec_node(a), forest.spec_node(b), max_distance)
    == index.is_near(:subtree(a), b, max_distance)

  (a_stored, b_stored) = (index.stored_grams(a), index.stored_grams(b))
  ids_are_right(index, a)
  ids_are_right(index, b)
  meanings_are_distinct(index.dictionary)
  common_ids_are_common_grams(index.dictionary.meanings(), a_ids, a_stored, b_ids, b_stored)
  common_only_counts(a_stored, index.grams(a), b_stored)
  common_is_symmetric(index.grams(a), b_stored)
  common_only_counts(b_stored, index.grams(b), index.grams(a))
  common_is_symmetric(index.grams(a), index.grams(b))
  positions_show_ancestry(index, b, a)
}

// Whether a family has a group's subtrees and distances.
spec fn is_made_from<Label: Owned>(family: Family<Label>, group: Group) -> Bool {
  family.center == group.center
    and family.copies.size == group.copies.size
    and every at, hit in group.copies {
      family.copies[at].subtree == hit.subtree
        and identical(family.copies[at].distance, hit.distance)
    }
}

proof fn nodes_show_ancestry<Label: Key + Copy + Owned>(index: Index<Label>) {
  claim every a: Subtree {
    every b: Subtree {
      if index.has(a) and index.has(b) {
        has_node(index.forest, a, index.forest.spec_node(b)) == index.is_in(b, a)
      }
    }
  } by {
    subtrees_are_right(index)
    if index.has(a) and index.has(b) { positions_show_ancestry(index, a, b) }
  }
}

proof fn family_is_right<Label: Key + Copy + Owned>(
  index: Index<Label>,
  asked: Asked,
  group: Group,
  family: Family<Label>,
  earlier: [Family<Label>],
) {
  require index.lines_up_with(asked.scope)
  require identical(asked.forest, index.forest), asked.is_right(group), is_made_from(family, group)
  require earlier.size == group.earlier.size,
    every at, other in earlier {
      other.center == group.earlier[at] and index.has(other.center)
    }

  claim index.is_whole(
    family, earlier, asked.max_distance, asked.min_size, asked.scope, asked.across_trees,
  )
  claim if asked.across_trees { reaches_across(family) }
  claim every part: Subtree {
    if index.has(part) {
      index.is_in_family(part, family) == group.covers(index.forest, index.forest.spec_node(part))
    }
  }

  (forest, center) = (index.forest, group.center)
  unfold asked.is_right(group)
  subtrees_are_right(index)
  nodes_show_ancestry(index)
  ancestry_is_right(index)
  prove every at, hit in group.copies {
    index.has(hit.subtree) and family.copies[at].subtree == hit.subtree
  }

  prove every at, found in family.copies {
    index.has(found.subtree) and group.copies[at].subtree == found.subtree
  }

  prove every at, found in family.copies {
    index.is_near(:subtree(center), found.subtree, asked.max_distance)
      and identical(found.distance, index.distance(:subtree(center), found.subtree))
  } by {
    copies_are_right(index, center, group.copies[at].subtree, asked.max_distance)
  }

  prove index.are_unrelated(family.copies)
  prove every part: Subtree {
    if index.is_near(:subtree(center), part, asked.max_distance)
        and part.size >= asked.min_size
        and is_eligible(part, asked.scope)
        and not (asked.across_trees and is_left_out(part, center, group.earlier)) {
      any hit in group.copies { has_node(forest, hit.subtree, forest.spec_node(part)) }
    }
  } by {
    copies_are_right(index, center, part, asked.max_distance)
  }
}

proof fn subtrees_with_copies_are_wanted<Label: Key + Copy + Owned>(
  index: Index<Label>,
  asked: Asked,
  focus: [Int]?,
) {
  require index.lines_up_with(asked.scope)
  require identical(asked.forest, index.forest)
  claim every part: Subtree {
    if index.has_copy(part, asked.max_distance, asked.min_size, asked.scope, asked.across_trees)
        and is_focused(part, focus) {
      index.forest.spec_has(part) and asked.wants(index.forest.spec_node(part), focus)
    }
  } by {
    subtrees_are_right(index)
    homes_are_the_trees(index.forest)
    prove every other: Subtree {
      if index.is_near(:subtree(part), other, asked.max_distance)
          and other.size >= asked.min_size
          and is_eligible(other, asked.scope)
          and not (asked.across_trees and other.tree == part.tree) {
        asked.wants(index.forest.spec_node(part), focus)
      }
    } by {
      copies_are_right(index, part, other, asked.max_distance)
    }
  }
}

proof fn families_are_right<Label: Key + Copy + Owned>(
  index: Index<Label>,
  asked: Asked,
  focus: [Int]?,
  found: [Group],
  all: [Family<Label>],
) {
  require index.lines_up_with(asked.scope)
  require identical(asked.forest, index.forest), asked.are_right(found), asked.are_separate(found)
  require every group in found {
    is_in_focus(index.forest, index.forest.spec_node(group.center), focus)
  }

  require every node in 0..index.forest.size() {
    if asked.wants(node, focus) { asked.is_covered(found, node) }
  }

  require are_in_turn(found)
  require all.size == found.size, every at, family in all { is_made_from(family, found[at]) }
  claim every at, family in all {
    index.is_whole(
      family,
      all[..at],
      asked.max_distance,
      asked.min_size,
      asked.scope,
      asked.across_trees,
    ) and if asked.across_trees { reaches_across(family) }
  }

  claim every family in all { is_focused(family.center, focus) }
  claim index.overlook_no_copy(
    all, asked.max_distance, asked.min_size, asked.scope, focus, asked.across_trees,
  ) and index.are_separate(all)

  subtrees_are_right(index)
  prove every at, family in all { index.has(family.center) } by { unfold asked.is_right(found[at]) }
  prove every at, family in all {
    index.is_whole(
      family,
      all[..at],
      asked.max_distance,
      asked.min_size,
      asked.scope,
      asked.across_trees,
    ) and if asked.across_trees { reaches_across(family) }
  } by {
    family_is_right(index, asked, found[at], family, all[..at])
  }

  prove every at, group in found {
    every part: Subtree {
      if index.has(part) {
        index.is_in_family(part, all[at])
          == group.covers(index.forest, index.forest.spec_node(part))
      }
    }
  } by {
    family_is_right(index, asked, group, all[at], all[..at])
  }

  subtrees_with_copies_are_wanted(index, asked, focus)
}

// Whether a list has the surplus of just those fragments that have ids, or else of just the others.
spec fn is_part_of_surplus<Label: Key + Copy + Owned>(
  listed: [Unshared<Label>],
  more: [Gram<Label>],
  fewer: [Gram<Label>],
  dictionary: Dictionary<Label>,
  with_ids: Bool,
) -> Bool {
  meanings = dictionary.meanings()
  are_differences(listed, more, fewer, dictionary.shape)
    and (every item in listed { has_id(meanings, item.gram()) == with_ids })
    and every gram in more {
      has_id(meanings, gram) != with_ids
        or more.count_of(gram) <= fewer.count_of(gram)
        or is_listed(listed, gram)
    }
}

// Whether a list has an item for each entry of some counts, in their order.
spec fn spell_out<Label: Key + Copy + Owned>(
  listed: [Unshared<Label>],
  counts: Map<u32, Int>,
  dictionary: Dictionary<Label>,
) -> Bool {
  listed.size == counts.size and every at, entry in counts.entry_list() {
    entry.key < dictionary.meanings().size
      and identical(listed[at].gram(), dictionary.meanings()[entry.key])
      and listed[at].count == entry.value
      and listed[at].fragment.ancestors.size == dictionary.shape.ancestors
  }
}

spec fn is_surplus_of_ids<Label: Key + Copy + Owned>(
  listed: [Unshared<Label>],
  more: Profile,
  fewer: Profile,
  dictionary: Dictionary<Label>,
) -> Bool {
  meanings = dictionary.meanings()
  (every item in listed {
    item.fragment.ancestors.size == dictionary.shape.ancestors and item.count > 0 and any id: u32 {
      id < meanings.size
        and identical(meanings[id], item.gram())
        and item.count == more.count(id) - fewer.count(id)
    }
  })
    and (every j in 0..listed.size {
      every i in 0..j { not identical(listed[i].gram(), listed[j].gram()) }
    })
    and every id: u32 {
      if id < meanings.size and more.count(id) > fewer.count(id) { is_listed(listed, meanings[id]) }
    }
}

proof fn counts_are_spelled_out<Label: Key + Copy + Owned>(
  listed: [Unshared<Label>],
  counts: Map<u32, Int>,
  more: Profile,
  fewer: Profile,
  dictionary: Dictionary<Label>,
) {
  require spell_out(listed, counts, dictionary)
  require every id: u32 {
    counts.get(id)
      == if more.count(id) > fewer.count(id) {
        some(more.count(id) - fewer.count(id))
      } else {
        none
      }
  }

  claim is_surplus_of_ids(listed, more, fewer, dictionary)

  meanings_are_distinct(dictionary)
}

proof fn known_surplus_is_right<Label: Key + Copy + Owned>(
  listed: [Unshared<Label>],
  more: Profile,
  fewer: Profile,
  a: [Gram<Label>],
  b: [Gram<Label>],
  dictionary: Dictionary<Label>,
) {
  spec meanings = dictionary.meanings()

  require more.stands_for(meanings, a),
    fewer.stands_for(meanings, b),
    is_surplus_of_ids(listed, more, fewer, dictionary)

  claim is_part_of_surplus(listed, a, b, dictionary, true)
}

proof fn parts_make_a_surplus<Label: Key + Copy + Owned>(
  known: [Unshared<Label>],
  unknown: [Unshared<Label>],
  a: [Gram<Label>],
  b: [Gram<Label>],
  dictionary: Dictionary<Label>,
) {
  require is_part_of_surplus(known, a, b, dictionary, true),
    is_part_of_surplus(unknown, a, [], dictionary, false)
  require has_ids(dictionary.meanings(), b)
  claim is_surplus(known + unknown, a, b, dictionary.shape)
}

proof fn subtree_has_ids<Label: Key + Copy + Owned>(
  index: Index<Label>,
  part: Subtree,
  profile: Profile,
) {
  spec ids = index.forest.ids(index.forest.spec_node(part))
  spec meanings = index.dictionary.meanings()

  require index.has(part), profile.counts_all(ids)

  claim profile.stands_for(meanings, index.grams(part)) and has_ids(meanings, index.grams(part))

  ids_are_right(index, part)
  profile_is_right(index.dictionary, profile, ids, index.stored_grams(part), index.grams(part))
}

spec fn Index.is_target_for(self, target: Target<Label>, query: Query<Label>) -> Bool {
  identical(target.query, query)
    and @is_probe_for(target.probe, query)
    and is_part_of_surplus(target.unknown, @query_grams(query), [], @dictionary, false)
}

proof fn unknown_are_all<Label: Key + Copy + Owned>(
  unknown: [Unshared<Label>],
  counted: Profile,
  from: [Gram<Label>],
  all: [Gram<Label>],
  dictionary: Dictionary<Label>,
) {
  spec to = dictionary.meanings()

  require counted.stands_for(from, all),
    has_ids(from, all),
    are_differences(unknown, all, [], dictionary.shape)
  require every item in unknown { not has_id(to, item.gram()) }
  require every id, _ in counted.counts {
    id < from.size and (has_id(to, from[id]) or is_listed(unknown, from[id]))
  }

  claim is_part_of_surplus(unknown, all, [], dictionary, false)
}

proof fn whole_trees_share<Label: Key + Copy + Owned>(
  both: Forest,
  dictionary: Dictionary<Label>,
  second: Tree<Label>,
  wanted: [Gram<Label>],
  mine: Profile,
  theirs: Profile,
) {
  spec ids = both.ids(both.root(1))
  spec all = grams(second, 0, dictionary.shape)

  require both.holds(1, second, dictionary),
    mine.stands_for(dictionary.meanings(), wanted),
    theirs.counts_all(ids)

  claim mine.counts.entry_list().sum(entry => min(entry.value, theirs.count(entry.key)))
    == common(wanted, all)

  stored = stored_grams(second, 0, dictionary.shape)
  rooted_and_inner_are_all(second, 0, dictionary.shape)
  meanings_are_distinct(dictionary)
  shared_is_common(mine, dictionary.meanings(), wanted, ids, stored)
  common_is_symmetric(wanted, stored)
  common_only_counts(stored, all, wanted)
}

// Whether a hit states its true distance from a query.
spec fn Index.is_measured(self, hit: Hit, query: Query<Label>) -> Bool {
  @has(hit.subtree) and identical(hit.distance, @distance(query, hit.subtree))
}

proof fn copies_are_measured<Label: Key + Copy + Owned>(
  index: Index<Label>,
  asked: Asked,
  found: [Group],
) {
  require identical(asked.forest, index.forest), asked.are_right(found)
  claim every group in found {
    every hit in group.copies { index.is_measured(hit, :subtree(group.center)) }
  } by {
    subtrees_are_right(index)
    copies_are_right(index, group.center, hit.subtree, asked.max_distance)
  }
}

proof fn nothing_is_unshared_at_zero<Label: Key + Copy + Owned>(
  index: Index<Label>,
  probe: Probe,
  query: Query<Label>,
  found: Match<Label>,
) {
  require index.is_probe_for(probe, query), index.has(found.subtree)
  require index.distance(query, found.subtree) == 0.0
  require found.missing.is_empty(), found.extra.is_empty()
  claim index.is_explained(found, query)

  ids_are_right(index, found.subtree)
  only_the_same_grams_are_at_zero(index.query_grams(query), index.grams(found.subtree))
}
