part of forest

spec fn FragmentsByNode.is_valid(self) -> Bool {
  @starts.size >= 1 and @starts[@starts.size - 1] == @ids.size and never_fall(@starts)
}

spec fn never_fall(starts: [u32]) -> Bool {
  every j in 0..starts.size {
    every i in 0..j { starts[i] <= starts[j] }
  }
}

spec fn FragmentsByNode.span(self, start: Int, end: Int) -> List<FragmentId> {
  opaque

  claim result.size <= 0xffff_ffff

  is_inside = 0 <= start < @starts.size and 0 <= end < @starts.size
  if is_inside and @starts[start] <= @starts[end] <= @ids.size {
    @ids[@starts[start]..@starts[end]]
  } else {
    []
  }
}

spec fn ids_at(
  rooted: FragmentsByNode,
  inner: FragmentsByNode,
  sizes: [u32],
  node: Int,
) -> List<FragmentId> {
  if 0 <= node < sizes.size {
    rooted.span(node, node + 1) + inner.span(node, node + sizes[node])
  } else {
    []
  }
}

// A subtree that starts inside another ends inside it too.
spec fn sizes_nest(sizes: [u32]) -> Bool {
  opaque

  (every node, size in sizes { 1 <= size and node + size <= sizes.size })
    and every a in 0..sizes.size {
      every b in a..sizes.size {
        if b < a + sizes[a] { b + sizes[b] <= a + sizes[a] }
      }
    }
}

// Each tree starts where the one before it ends.
spec fn are_roots(roots: [Node], sizes: [u32]) -> Bool {
  opaque

  (if roots.size == 0 { sizes.size == 0 } else { roots[0] == 0 })
    and (every at, root in roots {
      0 <= root < sizes.size
        and root + sizes[root] == if at + 1 < roots.size { roots[at + 1] } else { sizes.size }
    })
    and every j in 0..roots.size {
      every i in 0..j { roots[i] + sizes[roots[i]] <= roots[j] }
    }
}

spec fn have_fragments(rooted: FragmentsByNode, inner: FragmentsByNode, sizes: [u32]) -> Bool {
  opaque

  every node in 0..sizes.size { ids_at(rooted, inner, sizes, node).size >= 1 }
}

spec type Kind = rooted | inner

spec fn own_grams<Label: Owned>(
  kind: Kind,
  tree: Tree<Label>,
  top: Int,
  shape: FragmentShape,
) -> List<List<Label?>> {
  require 0 <= top < tree.size()

  match kind {
    :rooted => grams_from(tree, top, shape, tree.end(top), -1, top)
    :inner => grams_from(tree, top, shape, tree.end(top), top, top + 1)
  }
}

spec fn FragmentsByNode.extends(self, earlier: FragmentsByNode) -> Bool {
  @is_valid()
    and earlier.is_valid()
    and earlier.ids.is_prefix_of(@ids)
    and earlier.starts.is_prefix_of(@starts)
}

// Whether this is `earlier`, and then the fragments of a tree's first `count` nodes.
spec fn FragmentsByNode.adds<Label: Key + Copy + Owned>(
  self,
  earlier: FragmentsByNode,
  kind: Kind,
  tree: Tree<Label>,
  count: Int,
  dictionary: Dictionary<Label>,
) -> Bool {
  require count <= tree.size()

  root = earlier.starts.size - 1
  @extends(earlier) and @starts.size == earlier.starts.size + count and every top in 0..count {
    spells(
      dictionary.meanings(),
      @span(root + top, root + top + 1),
      own_grams(kind, tree, top, dictionary.shape),
    )
  }
}

spec fn adds_sizes<Label: Owned>(
  earlier: [u32],
  sizes: [u32],
  tree: Tree<Label>,
  count: Int,
) -> Bool {
  require count <= tree.size()

  earlier.is_prefix_of(sizes)
    and sizes.size == earlier.size + count
    and every node in earlier.size..sizes.size {
      node + sizes[node] == earlier.size + tree.end(node - earlier.size)
    }
}

proof fn node_is_added<Label: Key + Copy + Owned>(
  first: FragmentsByNode,
  before: FragmentsByNode,
  after: FragmentsByNode,
  kind: Kind,
  tree: Tree<Label>,
  top: Int,
  earlier: Dictionary<Label>,
  dictionary: Dictionary<Label>,
) {
  spec meanings = dictionary.meanings()

  require 0 <= top < tree.size(),
    dictionary.extends(earlier),
    before.adds(first, kind, tree, top, earlier)
  require adds(meanings, before.ids, after.ids, own_grams(kind, tree, top, dictionary.shape))
  require after.starts.size == before.starts.size + 1, before.starts.is_prefix_of(after.starts)
  require after.starts[before.starts.size] == after.ids.size

  claim after.adds(first, kind, tree, top + 1, dictionary)

  unfold adds(meanings, before.ids, after.ids, own_grams(kind, tree, top, dictionary.shape))
}

spec fn keeps_nodes(
  earlier: Forest,
  rooted: FragmentsByNode,
  inner: FragmentsByNode,
  sizes: [u32],
) -> Bool {
  earlier.node_counts.is_prefix_of(sizes)
    and every node in 0..earlier.size() { ids_at(rooted, inner, sizes, node) == earlier.ids(node) }
}

proof fn earlier_nodes_are_kept(
  earlier: Forest,
  rooted: FragmentsByNode,
  inner: FragmentsByNode,
  sizes: [u32],
) {
  require rooted.extends(earlier.rooted),
    inner.extends(earlier.inner),
    earlier.node_counts.is_prefix_of(sizes)
  claim keeps_nodes(earlier, rooted, inner, sizes)
}

spec fn is_stored<Label: Key + Copy + Owned>(
  rooted: FragmentsByNode,
  inner: FragmentsByNode,
  sizes: [u32],
  root: Int,
  tree: Tree<Label>,
  dictionary: Dictionary<Label>,
) -> Bool {
  opaque

  0 <= root and root + tree.size() <= sizes.size and every top in 0..tree.size() {
    top + sizes[root + top] == tree.end(top)
      and spells(
        dictionary.meanings(),
        ids_at(rooted, inner, sizes, root + top),
        stored_grams(tree, top, dictionary.shape),
      )
  }
}

spec fn has_labels<Label: Key + Copy + Owned>(
  labels: [LabelId],
  root: Int,
  tree: Tree<Label>,
  dictionary: Dictionary<Label>,
) -> Bool {
  names = dictionary.names()
  0 <= root and root + tree.size() <= labels.size and every top, label in tree.labels {
    labels[root + top] < names.size and identical(names[labels[root + top]], some(label))
  }
}

spec fn FragmentsByNode.has_tree<Label: Key + Copy + Owned>(
  self,
  root: Int,
  kind: Kind,
  tree: Tree<Label>,
  dictionary: Dictionary<Label>,
) -> Bool {
  @is_valid() and 0 <= root and root + tree.size() < @starts.size and every top in 0..tree.size() {
    spells(
      dictionary.meanings(),
      @span(root + top, root + top + 1),
      own_grams(kind, tree, top, dictionary.shape),
    )
  }
}

proof fn tree_is_stored<Label: Key + Copy + Owned>(
  rooted: FragmentsByNode,
  inner: FragmentsByNode,
  sizes: [u32],
  root: Int,
  tree: Tree<Label>,
  dictionary: Dictionary<Label>,
) {
  require rooted.has_tree(root, :rooted, tree, dictionary),
    inner.has_tree(root, :inner, tree, dictionary)
  require root + tree.size() <= sizes.size,
    every top in 0..tree.size() { top + sizes[root + top] == tree.end(top) }
  claim is_stored(rooted, inner, sizes, root, tree, dictionary)

  (meanings, shape) = (dictionary.meanings(), dictionary.shape)
  prove every top in 0..tree.size() {
    spells(meanings, ids_at(rooted, inner, sizes, root + top), stored_grams(tree, top, shape))
  } by {
    inner_span_is_stored(inner, root, tree, top, tree.end(top), dictionary)
  }
}

proof fn inner_span_is_stored<Label: Key + Copy + Owned>(
  inner: FragmentsByNode,
  root: Int,
  tree: Tree<Label>,
  start: Int,
  end: Int,
  dictionary: Dictionary<Label>,
) {
  spec (meanings, shape) = (dictionary.meanings(), dictionary.shape)

  require inner.has_tree(root, :inner, tree, dictionary), 0 <= start <= end <= tree.size()
  decreases end

  claim spells(meanings, inner.span(root + start, root + end), inner_grams(tree, start, end, shape))

  if end > start {
    top = end - 1
    inner_span_is_stored(inner, root, tree, start, top, dictionary)
  }
}

proof fn all_have_fragments<Label: Key + Copy + Owned>(
  earlier: Forest,
  rooted: FragmentsByNode,
  inner: FragmentsByNode,
  sizes: [u32],
  tree: Tree<Label>,
  dictionary: Dictionary<Label>,
) {
  require keeps_nodes(earlier, rooted, inner, sizes), sizes.size == earlier.size() + tree.size()
  require is_stored(rooted, inner, sizes, earlier.size(), tree, dictionary)
  claim have_fragments(rooted, inner, sizes)

  prove every node in 0..sizes.size { ids_at(rooted, inner, sizes, node).size >= 1 } by {
    top = node - earlier.size()
    if top < 0 {} else { rooted_and_inner_are_all(tree, top, dictionary.shape) }
  }
}

pub proof fn subtree_is_inside(forest: Forest, node: Int) {
  require 0 <= node < forest.size()
  claim node < forest.spec_end(node) <= forest.size() and 1 <= forest.ids(node).size <= 1 << 33
}

pub proof fn trees_are_kept<Label: Key + Copy + Owned>(
  earlier: Forest,
  later: Forest,
  number: Int,
  tree: Tree<Label>,
  was: Dictionary<Label>,
  dictionary: Dictionary<Label>,
) {
  require later.extends(earlier), dictionary.extends(was), earlier.holds(number, tree, was)
  claim later.holds(number, tree, dictionary)
}

pub proof fn subtrees_are_the_trees<Label: Key + Copy + Owned>(
  forest: Forest,
  tree: Tree<Label>,
  dictionary: Dictionary<Label>,
  subtree: Subtree,
) {
  spec top = subtree.position

  require forest.holds(subtree.tree, tree, dictionary)

  claim forest.spec_has(subtree) == (top < tree.size() and top + subtree.size == tree.end(top))
  claim if forest.spec_has(subtree) {
    spells(
      dictionary.meanings(),
      forest.ids(forest.spec_node(subtree)),
      stored_grams(tree, top, dictionary.shape),
    )
  }
}

pub proof fn inner_ids_join(forest: Forest, start: Int, middle: Int, end: Int) {
  require 0 <= start <= middle <= end <= forest.size()
  claim forest.inner_ids(start, end)
    == forest.inner_ids(start, middle) + forest.inner_ids(middle, end)
  claim forest.inner_ids(start, start).size == 0
}

pub proof fn all_ids_have_each(forest: Forest, nested: [u32], at: Int) {
  require forest.are_nested(nested), 0 <= at < nested.size
  claim every id: FragmentId {
    forest.ids(nested[at]).count_of(id) <= forest.all_ids(nested).count_of(id)
  }

  first_has_all_inner_ids(forest, nested, at)
  all_rooted_ids_have_each(forest, nested, at)
}

proof fn first_has_all_inner_ids(forest: Forest, nested: [u32], at: Int) {
  require forest.are_nested(nested), 0 <= at < nested.size

  spec (top, node) = (Int(nested[0]), Int(nested[at]))
  claim every id: FragmentId {
    forest.inner_ids(node, forest.spec_end(node)).count_of(id)
      <= forest.inner_ids(top, forest.spec_end(top)).count_of(id)
  }
}

proof fn all_rooted_ids_have_each(forest: Forest, nodes: [u32], at: Int) {
  require 0 <= at < nodes.size
  decreases nodes.size
  claim every id: FragmentId {
    forest.rooted_ids(nodes[at]).count_of(id) <= forest.all_rooted_ids(nodes).count_of(id)
  }

  if at < nodes.size - 1 {
    all_rooted_ids_have_each(forest, nodes[..nodes.size - 1], at)
  }
}

pub proof fn node_has_a_subtree(forest: Forest, node: Int) {
  require 0 <= node < forest.size()
  claim any subtree: Subtree {
    forest.spec_has(subtree) and forest.spec_node(subtree) == node
  }

  unfold are_roots(forest.roots, forest.node_counts)
  subtree_is_inside(forest, node)
  tree = last_root(forest.roots, forest.roots.size, node)
  subtree = Subtree.at(tree, node - forest.roots[tree], forest.node_counts[node])
  prove forest.spec_has(subtree) and forest.spec_node(subtree) == node
}

spec fn last_root(roots: [Int], end: Int, node: Int) -> Int {
  require 1 <= end <= roots.size
  claim 0 <= result < end
    and (result == 0 or roots[result] <= node)
    and (result == end - 1 or roots[result + 1] > node)

  if end == 1 or roots[end - 1] <= node { end - 1 } else { last_root(roots, end - 1, node) }
}

pub proof fn trees_are_apart(forest: Forest) {
  claim every j in 0..forest.roots.size {
    every i in 0..j { forest.spec_end(forest.roots[i]) <= forest.roots[j] }
  }

  claim every at, root in forest.roots {
    0 <= root < forest.spec_end(root)
      and forest.spec_end(root) == (forest.roots.get(at + 1) else forest.size())
  }
}

pub proof fn homes_are_the_trees(forest: Forest) {
  claim every tree in 0..forest.roots.size {
    every node in 0..forest.size() { forest.is_in_tree(node, tree) == (forest.home(node) == tree) }
  }

  claim every subtree: Subtree {
    if forest.spec_has(subtree) { forest.home(forest.spec_node(subtree)) == subtree.tree }
  }
}

pub proof fn descendants_share_a_home(forest: Forest, above: Int, node: Int) {
  require 0 <= above < forest.size(), above <= node < forest.spec_end(above)
  claim forest.home(node) == forest.home(above)
}
