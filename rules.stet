// The words that the package's claims are written in. They're about the trees that were indexed,
// and know nothing of how an index is stored or searched.
part of lookalike

// Whether a subtree's position is that of a node of its tree, and its size is that node's.
spec fn Index.has(self, part: Subtree) -> Bool {
  part.tree < @trees.size
    and part.position < @trees[part.tree].size()
    and part.position + part.size == @trees[part.tree].end(part.position)
}

// Whether `outer` is `inner` or one of its ancestors, going by the tree's parents and children.
spec fn Index.is_in(self, inner: Subtree, outer: Subtree) -> Bool {
  inner.tree == outer.tree
    and inner.tree < @trees.size
    and @trees[inner.tree].is_under(inner.position, outer.position)
}

spec fn Index.are_related(self, a: Subtree, b: Subtree) -> Bool { @is_in(a, b) or @is_in(b, a) }

// What `contains` and `is_apart` work out from positions and sizes is true of the trees.
pub proof fn positions_show_ancestry<Label: Key + Copy + Owned>(
  index: Index<Label>,
  a: Subtree,
  b: Subtree,
) {
  require index.has(a), index.has(b)
  claim a.contains(b) == index.is_in(b, a)
  claim is_apart(a, b) == not index.are_related(a, b)

  if a.tree == b.tree { nodes_under(index.trees[a.tree], a.position, b.position) }
}

spec fn Index.grams(self, part: Subtree) -> List<Gram<Label>> {
  if @has(part) { grams(@trees[part.tree], part.position, @dictionary.shape) } else { [] }
}

spec fn Index.query_grams(self, query: Query<Label>) -> List<Gram<Label>> {
  match query {
    :tree(outside) => grams(outside, 0, @dictionary.shape)
    :subtree(own) => @grams(own)
  }
}

// The distance that comparing all the fragment counts directly gives.
spec fn Index.distance(self, query: Query<Label>, part: Subtree) -> F64 {
  opaque

  distance_between(@query_grams(query), @grams(part))
}

// A subtree isn't paired with itself, its ancestor or its descendant.
spec fn Index.may_pair(self, query: Query<Label>, part: Subtree) -> Bool {
  @has(part) and if query is :subtree(source) { not @are_related(part, source) }
}

spec fn Index.is_near(self, query: Query<Label>, part: Subtree, max_distance: F64) -> Bool {
  @may_pair(query, part) and @distance(query, part) <= max_distance
}

// Whether a scope's test accepts a subtree, and shuts out nothing that it's in.
spec fn Index.is_accepted<Label: Key + Copy + Owned, E>(
  self,
  part: Subtree,
  verdict_on: fn(Subtree, Label) -> Verdict fails E,
) -> Bool {
  has_verdict(@trees, part, :accept, verdict_on) and every outer: Subtree {
    if @has(outer) and @is_in(part, outer) { not has_verdict(@trees, outer, :shut_out, verdict_on) }
  }
}

spec fn is_eligible(part: Subtree, scope: read Scope?) -> Bool {
  if scope is some(given) { given.has(part) } else { true }
}

spec fn are_eligible<Label: Owned>(matches: [Match<Label>], scope: read Scope?) -> Bool {
  every found in matches { is_eligible(found.subtree, scope) }
}

spec fn is_focused(part: Subtree, focus: [Int]?) -> Bool {
  if focus is some(numbers) { numbers.has(part.tree) } else { true }
}

// Whether a scope, if there is one, is for as many trees as these, each of the same size.
spec fn Index.suits(self, scope: read Scope?) -> Bool {
  given = scope else return true
  given.tree_count() == @trees.size
    and every number, own in @trees { given.tree_size(number) == own.size() }
}

spec fn Index.has_trees(self, focus: [Int]?) -> Bool {
  numbers = focus else return true
  every number in numbers { 0 <= number < @trees.size }
}

// Whether each match is near enough, and states its true distance.
spec fn Index.are_true(
  self,
  matches: [Match<Label>],
  query: Query<Label>,
  max_distance: F64,
) -> Bool {
  every found in matches {
    @is_near(query, found.subtree, max_distance)
      and identical(found.distance, @distance(query, found.subtree))
  }
}

// Whether each match lists just the fragments whose counts differ from the query's.
spec fn Index.are_explained(self, matches: [Match<Label>], query: Query<Label>) -> Bool {
  every found in matches { @is_explained(found, query) }
}

spec fn Index.is_explained(self, found: Match<Label>, query: Query<Label>) -> Bool {
  opaque

  (wanted, theirs) = (@query_grams(query), @grams(found.subtree))
  is_surplus(found.missing, wanted, theirs, @dictionary.shape)
    and is_surplus(found.extra, theirs, wanted, @dictionary.shape)
}

// Whether a list has each fragment that there's `more` of, once, with how many more.
spec fn is_surplus<Label: Owned>(
  listed: [Unshared<Label>],
  more: [Gram<Label>],
  fewer: [Gram<Label>],
  shape: FragmentShape,
) -> Bool {
  are_differences(listed, more, fewer, shape) and every gram in more {
    more.count_of(gram) <= fewer.count_of(gram) or is_listed(listed, gram)
  }
}

spec fn are_differences<Label: Owned>(
  listed: [Unshared<Label>],
  more: [Gram<Label>],
  fewer: [Gram<Label>],
  shape: FragmentShape,
) -> Bool {
  (every item in listed {
    item.fragment.ancestors.size == shape.ancestors
      and item.count > 0
      and item.count == more.count_of(item.gram()) - fewer.count_of(item.gram())
  })
    and every j in 0..listed.size {
      every i in 0..j { not identical(listed[i].gram(), listed[j].gram()) }
    }
}

spec fn is_listed<Label: Owned>(listed: [Unshared<Label>], gram: Gram<Label>) -> Bool {
  any item in listed { identical(item.gram(), gram) }
}

spec fn Unshared.gram(self) -> Gram<Label> { @fragment.ancestors + @fragment.siblings }

// Whether each eligible subtree that's near enough is a match, or is inside one.
spec fn Index.miss_nothing(
  self,
  matches: [Match<Label>],
  query: Query<Label>,
  max_distance: F64,
  scope: read Scope?,
) -> Bool {
  every part: Subtree {
    if @is_near(query, part, max_distance) and is_eligible(part, scope) {
      any found in matches { @is_in(part, found.subtree) }
    }
  }
}

spec fn Index.shares_a_fragment(self, query: Query<Label>, part: Subtree) -> Bool {
  opaque

  common(@query_grams(query), @grams(part)) > 0
}

// Whether each eligible subtree that shares a fragment is a match, or is inside or around one
// that's at least as near, or else is no nearer than any of a full `count` of matches.
spec fn Index.are_the_nearest(
  self,
  matches: [Match<Label>],
  query: Query<Label>,
  count: Int,
  scope: read Scope?,
) -> Bool {
  every part: Subtree {
    if @may_pair(query, part) and @shares_a_fragment(query, part) and is_eligible(part, scope) {
      apart = @distance(query, part)
      (any found in matches {
        @are_related(found.subtree, part) and found.distance <= apart
      }) or (matches.size == count and every found in matches { found.distance <= apart })
    }
  }
}

// Whether no match is another, or is inside another.
spec fn Index.are_unrelated(self, matches: [Match<Label>]) -> Bool {
  every i, a in matches {
    every j, b in matches { i == j or not @is_in(a.subtree, b.subtree) }
  }
}

spec fn are_nearest_first<Label: Owned>(matches: [Match<Label>]) -> Bool {
  every j in 0..matches.size {
    every i in 0..j { matches[i].distance <= matches[j].distance }
  }
}

spec fn Index.is_too_large(self, query: Query<Label>) -> Bool {
  query is :tree(outside) and outside.size() > max_nodes(@dictionary.shape)
}

// Whatever stands around two identical subtrees, they're at distance zero.
pub proof fn identical_subtrees_are_at_zero<Label: Key + Copy + Owned>(
  index: Index<Label>,
  query: Query<Label>,
  part: Subtree,
) {
  require index.has(part), index.is_identical(query, part)
  claim index.distance(query, part) == 0.0

  theirs = index.trees[part.tree]
  shape = index.dictionary.shape
  if query is :tree(outside) {
    identical_subtrees_have_the_same_grams(outside, 0, theirs, part.position, shape)
  }

  ids_are_right(index, part)
  the_same_grams_are_at_zero(index.grams(part))
}

spec fn Index.is_identical(self, query: Query<Label>, part: Subtree) -> Bool {
  @has(part) and match query {
    :tree(outside) => are_identical(outside, 0, @trees[part.tree], part.position)
    :subtree(own) =>
      @has(own) and are_identical(@trees[own.tree], own.position, @trees[part.tree], part.position)
  }
}

// Whether a family's copies are just the largest of the eligible near copies of its center. Across
// trees, one in the center's own tree doesn't count if it's around an `earlier` family's center.
spec fn Index.is_whole(
  self,
  family: Family<Label>,
  earlier: [Family<Label>],
  max_distance: F64,
  min_size: Int,
  scope: read Scope?,
  across_trees: Bool,
) -> Bool {
  opaque

  query: Query<Label> = :subtree(family.center)
  @has(family.center)
    and family.center.size >= min_size
    and is_eligible(family.center, scope)
    and family.copies.size > 0
    and are_eligible(family.copies, scope)
    and @are_true(family.copies, query, max_distance)
    and @are_unrelated(family.copies)
    and are_nearest_first(family.copies)
    and (every found in family.copies { found.subtree.size >= min_size })
    and every part: Subtree {
      if @is_near(query, part, max_distance)
          and part.size >= min_size
          and is_eligible(part, scope) {
        (any found in family.copies { @is_in(part, found.subtree) })
          or (across_trees
            and part.tree == family.center.tree
            and any other in earlier { @is_in(other.center, part) })
      }
    }
}

// Whether a family has members in at least two trees.
spec fn reaches_across<Label: Owned>(family: Family<Label>) -> Bool {
  any found in family.copies { found.subtree.tree != family.center.tree }
}

// Whether a subtree is a member of a family, or is inside one.
spec fn Index.is_in_family(self, part: Subtree, family: Family<Label>) -> Bool {
  @is_in(part, family.center) or any found in family.copies { @is_in(part, found.subtree) }
}

// Whether a subtree has a near copy, and both are eligible and have at least `min_size` nodes.
// Across trees, the copy has to be in another tree.
spec fn Index.has_copy(
  self,
  part: Subtree,
  max_distance: F64,
  min_size: Int,
  scope: read Scope?,
  across_trees: Bool,
) -> Bool {
  @has(part) and part.size >= min_size and is_eligible(part, scope) and any other: Subtree {
    @is_near(:subtree(part), other, max_distance)
      and other.size >= min_size
      and is_eligible(other, scope)
      and if across_trees { other.tree != part.tree }
  }
}

spec fn Index.overlook_no_copy(
  self,
  all: [Family<Label>],
  max_distance: F64,
  min_size: Int,
  scope: read Scope?,
  focus: [Int]?,
  across_trees: Bool,
) -> Bool {
  every part: Subtree {
    if @has_copy(part, max_distance, min_size, scope, across_trees) and is_focused(part, focus) {
      any family in all { @is_in_family(part, family) }
    }
  }
}

// Whether no family's center is in or inside another family.
spec fn Index.are_separate(self, all: [Family<Label>]) -> Bool {
  every i, a in all {
    every j, b in all { i == j or not @is_in_family(a.center, b) }
  }
}
