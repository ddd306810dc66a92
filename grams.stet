// Defines a subtree's fragments, for claims. Nothing here runs, or knows how an index is stored.
part proofs/grams

import ./fragment { FragmentShape }
import ./tree { Tree }

// A fragment's ancestors and then its siblings, with none for a blank.
pub type Gram<Label: Owned> = List<Label?>

// The fragments of the subtree at `root`, with repeats.
pub spec fn grams<Label: Owned>(
  tree: Tree<Label>,
  root: Int,
  shape: FragmentShape,
) -> List<Gram<Label>> {
  opaque

  require 0 <= root < tree.size()
  claim result.size >= 1

  grams_before(tree, root, tree.end(root), shape)
}

// Those whose parents come before `end`.
spec fn grams_before<Label: Owned>(
  tree: Tree<Label>,
  root: Int,
  end: Int,
  shape: FragmentShape,
) -> List<Gram<Label>> {
  require 0 <= root <= end <= tree.size()
  decreases end
  claim result.size >= end - root

  if end == root { return [] }
  grams_before(tree, root, end - 1, shape) + grams_at(tree, root, end - 1, shape)
}

// The fragments whose siblings are the children of `parent`. A leaf has one, with just blanks.
pub spec fn grams_at<Label: Owned>(
  tree: Tree<Label>,
  root: Int,
  parent: Int,
  shape: FragmentShape,
) -> List<Gram<Label>> {
  opaque

  require 0 <= root <= parent < tree.size()
  claim result.size >= 1

  above = ancestors(tree, root, parent, shape.ancestors)
  below = children(tree, parent, tree.end(parent))
  if below.size == 0 { return [above + window(below, 0, shape.siblings)] }
  windows(above, below, below.size + shape.siblings - 1, shape.siblings)
}

// The labels of `count` levels, down to the node's own. Those above the root are blank.
pub spec fn ancestors<Label: Owned>(
  tree: Tree<Label>,
  root: Int,
  node: Int,
  count: Int,
) -> List<Label?> {
  require 0 <= root <= node < tree.size()
  claim result.size == max(count, 0)
  claim every at, label in result {
    identical(label, label_above(tree, root, node, count - 1 - at))
  }

  if count <= 0 { return [] }
  [label_above(tree, root, node, count - 1)] + ancestors(tree, root, node, count - 1)
}

pub spec fn label_above<Label: Owned>(
  tree: Tree<Label>,
  root: Int,
  node: Int,
  levels: Int,
) -> Label? {
  require 0 <= root <= node < tree.size()

  depth = tree.depths[node] - levels
  if depth < tree.depths[root] { none } else { some(tree.labels[tree.ancestor(node, depth)]) }
}

// The labels of a node's children that come before `end`.
pub spec fn children<Label: Owned>(tree: Tree<Label>, parent: Int, end: Int) -> List<Label?> {
  require 0 <= parent < end <= tree.size()

  last = end - 1
  if last == parent { return [] }
  is_child = tree.depths[last] == tree.depths[parent] + 1
  children(tree, parent, last) + if is_child { [some(tree.labels[last])] } else { [] }
}

// The first `count` windows that have some of the labels `below`, each after the labels `above`.
pub spec fn windows<Label: Owned>(
  above: [Label?],
  below: [Label?],
  count: Int,
  width: Int,
) -> List<Gram<Label>> {
  claim result.size == max(count, 0)

  if count <= 0 { return [] }
  windows(above, below, count - 1, width) + [above + window(below, count, width)]
}

// The `width` labels that come just before `end`, with blanks beyond the first and the last.
pub spec fn window<Label: Owned>(labels: [Label?], end: Int, width: Int) -> List<Label?> {
  claim result.size == max(width, 0)
  claim every at, label in result { identical(label, label_or_blank(labels, end - width + at)) }

  if width <= 0 { return [] }
  window(labels, end - 1, width - 1) + [label_or_blank(labels, end - 1)]
}

pub spec fn label_or_blank<Label: Owned>(labels: [Label?], at: Int) -> Label? {
  if 0 <= at < labels.size { labels[at] } else { none }
}

// Whether two subtrees have the same labels in the same structure, wherever they stand.
pub spec fn are_identical<Label: Owned>(
  a: Tree<Label>,
  a_root: Int,
  b: Tree<Label>,
  b_root: Int,
) -> Bool {
  require 0 <= a_root < a.size(), 0 <= b_root < b.size()

  a.end(a_root) - a_root == b.end(b_root) - b_root and every node in a_root..a.end(a_root) {
    twin = node - a_root + b_root
    identical(a.labels[node], b.labels[twin])
      and a.depths[node] - a.depths[a_root] == b.depths[twin] - b.depths[b_root]
  }
}

// How many items two lists have in common, counting repeats. An item of `b` counts unless earlier
// ones have used up its equals in `a`.
pub spec fn common<T: Exact>(a: [T], b: [T]) -> Int {
  claim 0 <= result <= b.size

  if b.is_empty() { return 0 }
  (earlier, last) = (b[..b.size - 1], b[b.size - 1])
  common(a, earlier) + Int(earlier.count_of(last) < a.count_of(last))
}

// The part of two lists of fragments that they don't share.
pub spec fn distance_between<T: Exact>(a: [T], b: [T]) -> F64 {
  unshared_part(common(a, b), a.size + b.size)
}

// A subtree of an index has fewer than 2^33 fragments, so the limits leave no real case out.
pub spec fn unshared_part(shared: Int, total: Int) -> F64 {
  opaque

  if 0 <= shared <= 1 << 40 and 1 <= total <= 1 << 40 {
    F64(total - 2 * shared) / F64(total)
  } else {
    2.0
  }
}
