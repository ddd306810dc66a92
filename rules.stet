// The words that the package's claims are written in. They're about the trees that were indexed,
// and know nothing of how an index is stored or searched.
part of lookalike

// Whether a subtree's position is that of a node of its tree, and its size is that node's.
spec fn Index.has(self, part: Subtree) -> Bool {
  part.tree < @trees.size
    and part.position < @trees[part.tree].size()
    and part.position + part.size == @trees[part.tree].end(part.position)
}

// Whether `outer` is `inner` or one of its ancestors, going by the tree's parents and children.
spec fn Index.is_in(self, inner: Subtree, outer: Subtree) -> Bool {
  inner.tree == outer.tree
    and inner.tree < @trees.size
    and @trees[inner.tree].is_under(inner.position, outer.position)
}

spec fn Index.are_related(self, a: Subtree, b: Subtree) -> Bool { @is_in(a, b) or @is_in(b, a) }

// What `contains` and `is_apart` work out from positions and sizes is true of the trees.
pub proof fn positions_show_ancestry<Label: Key + Copy + Owned>(
  index: Index<Label>,
  a: Subtree,
  b: Subtree,
) {
  require index.has(a), index.has(b)
  claim a.contains(b) == index.is_in(b, a)
  claim is_apart(a, b) == not index.are_related(a, b)

  if a.tree == b.tree {
    nodes_under(index.trees[a.tree], a.position, b.position)
    nodes_under(index.trees[a.tree], b.position, a.position)
  }
}

spec fn Index.grams(self, part: Subtree) -> List<Gram<Label>> {
  if @has(part) { grams(@trees[part.tree], part.position, @dictionary.shape) } else { [] }
}

spec fn Index.query_grams(self, query: Query<Label>) -> List<Gram<Label>> {
  match query {
    :tree(outside) => grams(outside, 0, @dictionary.shape)
    :subtree(own) => @grams(own)
  }
}

// The distance that comparing all the fragment counts directly gives.
spec fn Index.distance(self, query: Query<Label>, part: Subtree) -> F64 {
  opaque

  distance_between(@query_grams(query), @grams(part))
}

// Whether a subtree is near enough to a query, and isn't the query, its ancestor or its descendant.
spec fn Index.is_near(self, query: Query<Label>, part: Subtree, max_distance: F64) -> Bool {
  @has(part)
    and @distance(query, part) <= max_distance
    and if query is :subtree(source) { not @are_related(part, source) }
}

// Whether each match is near enough, and states its true distance.
spec fn Index.are_true(
  self,
  matches: [Match<Label>],
  query: Query<Label>,
  max_distance: F64,
) -> Bool {
  every found in matches {
    @is_near(query, found.subtree, max_distance)
      and identical(found.distance, @distance(query, found.subtree))
  }
}
