part of grams

pub proof fn identical_subtrees_have_the_same_grams<Label: Owned>(
  a: Tree<Label>,
  a_root: Int,
  b: Tree<Label>,
  b_root: Int,
  shape: FragmentShape,
) {
  require 0 <= a_root < a.size(), 0 <= b_root < b.size(), are_identical(a, a_root, b, b_root)
  claim identical(grams(a, a_root, shape), grams(b, b_root, shape))

  twins_so_far(a, a_root, b, b_root, a.end(a_root) - a_root, shape)
}

proof fn twins_so_far<Label: Owned>(
  a: Tree<Label>,
  a_root: Int,
  b: Tree<Label>,
  b_root: Int,
  size: Int,
  shape: FragmentShape,
) {
  require 0 <= a_root < a.size(), 0 <= b_root < b.size(), are_identical(a, a_root, b, b_root)
  require 0 <= size <= a.end(a_root) - a_root
  decreases size
  claim identical(
    grams_before(a, a_root, a_root + size, shape),
    grams_before(b, b_root, b_root + size, shape),
  )

  if size > 0 {
    twins_so_far(a, a_root, b, b_root, size - 1, shape)
    twins_have_the_same_grams(a, a_root, b, b_root, a_root + size - 1, b_root + size - 1, shape)
  }
}

proof fn twins_have_the_same_grams<Label: Owned>(
  a: Tree<Label>,
  a_root: Int,
  b: Tree<Label>,
  b_root: Int,
  node: Int,
  twin: Int,
  shape: FragmentShape,
) {
  require 0 <= a_root < a.size(), 0 <= b_root < b.size(), are_identical(a, a_root, b, b_root)
  require a_root <= node < a.end(a_root), twin == node - a_root + b_root
  claim identical(grams_at(a, a_root, node, shape), grams_at(b, b_root, twin, shape))

  prove b.end(twin) - twin <= a.end(node) - node
  prove b.end(twin) - twin >= a.end(node) - node

  twins_have_the_same_children(a, a_root, b, b_root, node, twin, a.end(node) - node)
  prove every depth in a.depths[a_root]..a.depths[node] + 1 {
    a_root <= a.ancestor(node, depth)
      and a.ancestor(node, depth) - a_root
        == b.ancestor(twin, depth - a.depths[a_root] + b.depths[b_root]) - b_root
  }
}

proof fn twins_have_the_same_children<Label: Owned>(
  a: Tree<Label>,
  a_root: Int,
  b: Tree<Label>,
  b_root: Int,
  node: Int,
  twin: Int,
  size: Int,
) {
  require 0 <= a_root < a.size(), 0 <= b_root < b.size(), are_identical(a, a_root, b, b_root)
  require a_root <= node < node + size <= a.end(a_root), twin == node - a_root + b_root
  decreases size
  claim identical(children(a, node, node + size), children(b, twin, twin + size))

  if size > 1 {
    twins_have_the_same_children(a, a_root, b, b_root, node, twin, size - 1)
  }
}

// What `common` means: the sum, over each different item, of the lesser of its two counts.
pub proof fn common_compares_counts<T: Exact>(a: [T], b: [T], different: [T]) {
  require every item in b { different.count_of(item) == 1 }
  claim common(a, b) == different.sum(item => min(a.count_of(item), b.count_of(item)))

  if b.size > 0 {
    (earlier, last) = (b[..b.size - 1], b[b.size - 1])
    common_compares_counts(a, earlier, different)
    one_more(a, earlier, last, different)
  }
}

proof fn one_more<T: Exact>(a: [T], b: [T], last: T, items: [T]) {
  claim items.sum(item => min(a.count_of(item), (b + [last]).count_of(item)))
    == items.sum(item => min(a.count_of(item), b.count_of(item)))
      + if b.count_of(last) < a.count_of(last) { items.count_of(last) } else { 0 }

  if items.size > 0 { one_more(a, b, last, items[..items.size - 1]) }
}

pub proof fn common_is_symmetric<T: Exact>(a: [T], b: [T]) {
  claim common(a, b) == common(b, a)

  if b.size > 0 {
    (earlier, last) = (b[..b.size - 1], b[b.size - 1])
    common_is_symmetric(a, earlier)
    common_with_one_more(earlier, last, a)
  }
}

proof fn common_with_one_more<T: Exact>(a: [T], item: T, b: [T]) {
  claim common(a + [item], b) == common(a, b) + Int(a.count_of(item) < b.count_of(item))

  if b.size > 0 { common_with_one_more(a, item, b[..b.size - 1]) }
}

pub proof fn common_only_counts<T: Exact>(a: [T], reordered: [T], b: [T]) {
  require is_permutation(a, reordered)
  claim common(a, b) == common(reordered, b)
  claim if a.is_empty() { common(a, b) == 0 }

  if b.size > 0 { common_only_counts(a, reordered, b[..b.size - 1]) }
}

pub proof fn the_same_grams_are_at_zero<T: Exact>(all: [T]) {
  require 1 <= all.size <= 1 << 33
  claim distance_between(all, all) == 0.0

  a_prefix_is_all_common(all, all.size)
  unfold unshared_part(all.size, 2 * all.size)
}

pub proof fn only_the_same_grams_are_at_zero<T: Exact>(a: [T], b: [T]) {
  require 1 <= a.size <= 1 << 33, b.size <= 1 << 33, distance_between(a, b) <= 0.0
  claim is_permutation(a, b)

  common_is_symmetric(a, b)
  all_is_shared_at_zero(common(a, b), a.size + b.size)
  all_common_has_no_more(a, b)
  all_common_has_no_more(b, a)
}

proof fn all_is_shared_at_zero(shared: Int, total: Int) {
  require unshared_part(shared, total) <= 0.0
  claim 2 * shared >= total
}

proof fn all_common_has_no_more<T: Exact>(a: [T], b: [T]) {
  require common(a, b) == b.size
  claim every item in b { b.count_of(item) <= a.count_of(item) }

  if b.size > 0 { all_common_has_no_more(a, b[..b.size - 1]) }
}

proof fn a_prefix_is_all_common<T: Exact>(a: [T], size: Int) {
  require 0 <= size <= a.size
  decreases size
  claim common(a, a[..size]) == size

  if size > 0 { a_prefix_is_all_common(a, size - 1) }
}

// The fragments of a subtree that have a parent before `end`, and whose highest ancestor is a node
// from `low` up to `high`. That's a node before the root if the fragment has a blank there.
pub spec fn grams_from<Label: Owned>(
  tree: Tree<Label>,
  root: Int,
  shape: FragmentShape,
  end: Int,
  low: Int,
  high: Int,
) -> List<Gram<Label>> {
  require 0 <= root <= end <= tree.size()
  decreases end

  if end == root { return [] }
  parent = end - 1
  is_picked = low <= topmost(tree, parent, shape) < high
  grams_from(tree, root, shape, parent, low, high)
    + if is_picked { grams_at(tree, root, parent, shape) } else { [] }
}

pub spec fn topmost<Label: Owned>(tree: Tree<Label>, parent: Int, shape: FragmentShape) -> Int {
  require 0 <= parent < tree.size()

  tree.ancestor(parent, tree.depths[parent] + 1 - shape.ancestors)
}

pub spec fn rooted_grams<Label: Owned>(
  tree: Tree<Label>,
  top: Int,
  shape: FragmentShape,
) -> List<Gram<Label>> {
  require 0 <= top < tree.size()

  grams_from(tree, top, shape, tree.end(top), -1, top)
}

// The inner fragments of the nodes from `start` up to `end`.
pub spec fn inner_grams<Label: Owned>(
  tree: Tree<Label>,
  start: Int,
  end: Int,
  shape: FragmentShape,
) -> List<Gram<Label>> {
  require 0 <= start <= end <= tree.size()
  decreases end

  if end == start { return [] }
  top = end - 1
  inner_grams(tree, start, top, shape) + grams_from(tree, top, shape, tree.end(top), top, end)
}

// A subtree's fragments, in the order that a forest has them.
pub spec fn stored_grams<Label: Owned>(
  tree: Tree<Label>,
  root: Int,
  shape: FragmentShape,
) -> List<Gram<Label>> {
  require 0 <= root < tree.size()

  rooted_grams(tree, root, shape) + inner_grams(tree, root, tree.end(root), shape)
}

// Storing each fragment with its topmost node loses none, and repeats none.
pub proof fn rooted_and_inner_are_all<Label: Owned>(
  tree: Tree<Label>,
  root: Int,
  shape: FragmentShape,
) {
  require 0 <= root < tree.size()

  spec stored = stored_grams(tree, root, shape)
  claim is_permutation(stored, grams(tree, root, shape))

  end = tree.end(root)
  picking_all(tree, root, shape, end)
  prove every gram in stored + grams(tree, root, shape) {
    stored.count_of(gram) == grams(tree, root, shape).count_of(gram)
  } by {
    counts_so_far(tree, root, shape, end, gram)
  }
}

proof fn picking_all<Label: Owned>(tree: Tree<Label>, root: Int, shape: FragmentShape, end: Int) {
  require 0 <= root < tree.size(), root <= end <= tree.end(root)
  decreases end
  claim identical(
    grams_from(tree, root, shape, end, -1, tree.end(root)),
    grams_before(tree, root, end, shape),
  )

  if end > root { picking_all(tree, root, shape, end - 1) }
}

proof fn counts_so_far<Label: Owned>(
  tree: Tree<Label>,
  root: Int,
  shape: FragmentShape,
  high: Int,
  gram: Gram<Label>,
) {
  require 0 <= root < tree.size(), root <= high <= tree.end(root)
  decreases high
  claim grams_from(tree, root, shape, tree.end(root), -1, high).count_of(gram)
    == rooted_grams(tree, root, shape).count_of(gram)
      + inner_grams(tree, root, high, shape).count_of(gram)

  if high > root {
    counts_so_far(tree, root, shape, high - 1, gram)
    counts_add_up(tree, root, shape, tree.end(root), high - 1, gram)
    inner_grams_ignore_the_root(tree, root, shape, tree.end(root), high - 1)
  }
}

proof fn counts_add_up<Label: Owned>(
  tree: Tree<Label>,
  root: Int,
  shape: FragmentShape,
  end: Int,
  top: Int,
  gram: Gram<Label>,
) {
  require 0 <= root <= end <= tree.size(), top >= 0
  decreases end
  claim grams_from(tree, root, shape, end, -1, top + 1).count_of(gram)
    == grams_from(tree, root, shape, end, -1, top).count_of(gram)
      + grams_from(tree, root, shape, end, top, top + 1).count_of(gram)

  if end > root { counts_add_up(tree, root, shape, end - 1, top, gram) }
}

proof fn inner_grams_ignore_the_root<Label: Owned>(
  tree: Tree<Label>,
  root: Int,
  shape: FragmentShape,
  end: Int,
  top: Int,
) {
  require 0 <= root < tree.size(), root <= top < tree.end(root), root <= end <= tree.end(root)
  decreases end
  claim identical(
    grams_from(tree, root, shape, end, top, top + 1),
    grams_from(tree, top, shape, max(top, min(end, tree.end(top))), top, top + 1),
  )

  if end > root {
    inner_grams_ignore_the_root(tree, root, shape, end - 1, top)
    if topmost(tree, end - 1, shape) == top {
      inner_gram_ignores_the_root(tree, root, shape, end - 1, top)
    }
  }
}

proof fn inner_gram_ignores_the_root<Label: Owned>(
  tree: Tree<Label>,
  root: Int,
  shape: FragmentShape,
  parent: Int,
  top: Int,
) {
  require 0 <= root <= top <= parent < tree.size(),
    parent < tree.end(root),
    topmost(tree, parent, shape) == top
  claim parent < tree.end(top)
  claim identical(grams_at(tree, root, parent, shape), grams_at(tree, top, parent, shape))
}

pub proof fn only_strangers_are_at_one(shared: Int, total: Int) {
  require 0 <= shared <= 1 << 40, 1 <= total <= 1 << 40
  claim if shared == 0 {
    unshared_part(shared, total) == 1.0
  } else {
    unshared_part(shared, total) <= 1.0 - F64.epsilon()
  }
}

pub proof fn all_unshared_is_one(total: Int) {
  require 1 <= total <= 1 << 40
  claim F64(total - 2 * 0) / F64(total) == 1.0
}
