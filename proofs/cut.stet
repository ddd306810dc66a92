part of cut

proof fn adds_nothing<T: Exact>(meanings: [T], ids: [FragmentId]) {
  claim adds(meanings, ids, ids, [])

  unfold adds(meanings, ids, ids, [])
}

proof fn adds_more<T: Exact>(
  earlier: [T],
  meanings: [T],
  a: [FragmentId],
  b: [FragmentId],
  c: [FragmentId],
  first: [T],
  second: [T],
) {
  require earlier.is_prefix_of(meanings), adds(earlier, a, b, first), adds(meanings, b, c, second)
  claim adds(meanings, a, c, first + second)

  unfold adds(earlier, a, b, first)
  unfold adds(meanings, b, c, second)
  unfold adds(meanings, a, c, first + second)
  prove c[a.size..] == b[a.size..] + c[b.size..]
  spells_joined(earlier, meanings, b[a.size..], first, c[b.size..], second)
}

pub proof fn spells_joined<T: Exact>(
  earlier: [T],
  meanings: [T],
  a: [u32],
  first: [T],
  b: [u32],
  second: [T],
) {
  require earlier.is_prefix_of(meanings), spells(earlier, a, first), spells(meanings, b, second)
  claim spells(meanings, a + b, first + second)
}

// Whether `path` starts with the labels from `top` down to the parent of `next`, and has room for
// it.
spec fn leads_to<Label: Owned>(
  nodes: Numbered<Label>,
  top: Int,
  next: Int,
  height: Int,
  path: [LabelId],
) -> Bool {
  require 0 <= top <= next < nodes.tree.size()

  depths = nodes.tree.depths
  levels = depths[next] - depths[top]
  0 <= levels < height and levels <= path.size and every level in 0..levels {
    node = last_above(depths, depths[top] + level + 1, next)
    node >= 0 and path[level] == nodes.labels[node]
  }
}

// Whether `path` is the labels from `top` down to `last`.
spec fn is_path<Label: Owned>(
  nodes: Numbered<Label>,
  top: Int,
  last: Int,
  path: [LabelId],
) -> Bool {
  require 0 <= top <= last < nodes.tree.size()

  depths = nodes.tree.depths
  path.size == depths[last] - depths[top] + 1 and every level, id in path {
    node = last_above(depths, depths[top] + level + 1, last + 1)
    node >= 0 and id == nodes.labels[node]
  }
}

proof fn path_leads_on<Label: Owned>(
  nodes: Numbered<Label>,
  top: Int,
  parent: Int,
  next: Int,
  height: Int,
  path: [LabelId],
) {
  require 0 <= top < nodes.tree.size(), top <= parent < nodes.tree.end(top)
  require is_path(nodes, top, parent, path), path.size <= height
  require next == if path.size == height { nodes.tree.end(parent) } else { parent + 1 }
  claim parent < next <= nodes.tree.end(top)
  claim next == nodes.tree.end(top) or leads_to(nodes, top, next, height, path)

  depths = nodes.tree.depths
  prove next <= nodes.tree.end(top)
  prove every level in 0..path.size {
    last_above(depths, depths[top] + level + 1, next)
      == last_above(depths, depths[top] + level + 1, parent + 1)
  }
}

proof fn path_spells_ancestors<Label: Owned>(
  nodes: Numbered<Label>,
  top: Int,
  parent: Int,
  path: [LabelId],
  row: [LabelId],
  names: [Label?],
) {
  require 0 <= top <= parent < nodes.tree.size(),
    is_path(nodes, top, parent, path),
    nodes.is_named_by(names)
  require path.size <= row.size
  require every at, id in row {
    id == if at < row.size - path.size { blank } else { path[at - row.size + path.size] }
  }

  claim spells(names, row, ancestors(nodes.tree, top, parent, row.size))

  prove every at, id in row {
    id < names.size
      and identical(names[id], label_above(nodes.tree, top, parent, row.size - 1 - at))
  }
}

// Of the nodes from `parent` up to `next`, only the first has fragments that are stored with `top`.
proof fn cut_up_to_next<Label: Owned>(
  tree: Tree<Label>,
  top: Int,
  parent: Int,
  next: Int,
  shape: FragmentShape,
) {
  require 0 <= top < tree.size(), top <= parent < tree.end(top)

  spec levels = tree.depths[parent] - tree.depths[top] + 1
  spec here = grams_at(tree, top, parent, shape)

  require levels <= shape.ancestors
  require parent < next <= if levels == shape.ancestors { tree.end(parent) } else { parent + 1 }
  decreases next

  claim identical(
    grams_from(tree, top, shape, next, -1, top),
    grams_from(tree, top, shape, parent, -1, top)
      + if levels == shape.ancestors { [] } else { here },
  )
  claim identical(
    grams_from(tree, top, shape, next, top, top + 1),
    grams_from(tree, top, shape, parent, top, top + 1)
      + if levels == shape.ancestors { here } else { [] },
  )

  if next > parent + 1 {
    cut_up_to_next(tree, top, parent, next - 1, shape)
    has_ancestor_below(tree, top, next - 1, tree.depths[next - 1] + 1 - shape.ancestors)
    prove topmost(tree, next - 1, shape) > top
  } else {
    prove if levels == shape.ancestors {
      topmost(tree, parent, shape) == top
    } else {
      topmost(tree, parent, shape) < top
    }
  }
}

proof fn has_ancestor_below<Label: Owned>(tree: Tree<Label>, top: Int, node: Int, depth: Int) {
  require 0 <= top < node < tree.size(), depth > tree.depths[top]
  claim tree.ancestor(node, depth) > top

  prove tree.depths[top + 1] <= depth
}

proof fn next_child<Label: Owned>(tree: Tree<Label>, parent: Int, child: Int) {
  require 0 <= parent < tree.size(), parent < child < tree.end(parent)
  require tree.depths[child] == tree.depths[parent] + 1

  spec count = children(tree, parent, child).size
  spec all = children(tree, parent, tree.end(parent))
  spec next = tree.end(child)
  claim next == tree.end(parent)
    or (next < tree.end(parent) and tree.depths[next] == tree.depths[child])
  claim children(tree, parent, next).size == count + 1
  claim count < all.size and identical(all[count], some(tree.labels[child]))

  prove next <= tree.end(parent)
  no_children_below(tree, parent, child, next)
  children_only_grow(tree, parent, child + 1, tree.end(parent))
}

proof fn no_children_below<Label: Owned>(tree: Tree<Label>, parent: Int, child: Int, end: Int) {
  require 0 <= parent < child < tree.size(), child < end <= tree.end(child)
  require tree.depths[child] == tree.depths[parent] + 1
  decreases end
  claim children(tree, parent, end).size == children(tree, parent, child).size + 1

  if end > child + 1 { no_children_below(tree, parent, child, end - 1) }
}

proof fn children_only_grow<Label: Owned>(tree: Tree<Label>, parent: Int, a: Int, b: Int) {
  require 0 <= parent < a <= b <= tree.size()
  decreases b
  claim children(tree, parent, a).is_prefix_of(children(tree, parent, b))

  if b > a { children_only_grow(tree, parent, a, b - 1) }
}

// Whether `after` is `before`, and then the id of a row.
spec fn adds_row<T: Exact>(
  names: [T],
  meanings: [List<T>],
  row: [LabelId],
  before: [FragmentId],
  after: [FragmentId],
) -> Bool {
  after.size == before.size + 1
    and before.is_prefix_of(after)
    and after[before.size] < meanings.size
    and spells(names, row, meanings[after[before.size]])
}

proof fn stored_is<T: Exact>(
  names: [T],
  meanings: [List<T>],
  row: [LabelId],
  before: [FragmentId],
  after: [FragmentId],
  gram: [T],
) {
  require adds_row(names, meanings, row, before, after), spells(names, row, gram)
  claim adds(meanings, before, after, [gram])

  one_spelling(names, names, row, gram, meanings[after[before.size]])
  unfold adds(meanings, before, after, [gram])
}

// How many windows have been stored of those over a parent's children, and what was there `first`.
spec data Slid<Label: Owned> {
  tree: Tree<Label>,
  top: Int,
  parent: Int,
  first: List<FragmentId>,
  count: Int,
}

spec fn Slid.is_valid(self) -> Bool { 0 <= @top <= @parent < @tree.size() and @count >= 0 }

spec fn Slid.below(self) -> List<Label?> {
  require @is_valid()

  children(@tree, @parent, @tree.end(@parent))
}

spec fn Slid.above(self, shape: FragmentShape) -> List<Label?> {
  require @is_valid()

  ancestors(@tree, @top, @parent, shape.ancestors)
}

spec fn Slid.gram(self, count: Int, shape: FragmentShape) -> Gram<Label> {
  require @is_valid()

  @above(shape) + window(@below(), count, shape.siblings)
}

spec fn Slid.grams(self, count: Int, shape: FragmentShape) -> List<Gram<Label>> {
  require @is_valid()

  windows(@above(shape), @below(), count, shape.siblings)
}

spec fn Slid.is_at<Label: Key + Copy + Owned>(
  self,
  dictionary: Dictionary<Label>,
  row: [LabelId],
  stored: [FragmentId],
) -> Bool {
  @is_valid()
    and spells(dictionary.names(), row, @gram(@count, dictionary.shape))
    and adds(dictionary.meanings(), @first, stored, @grams(@count, dictionary.shape))
}

proof fn first_window<Label: Key + Copy + Owned>(
  slid: Slid<Label>,
  dictionary: Dictionary<Label>,
  row: [LabelId],
) {
  spec shape = dictionary.shape

  require slid.is_valid(), slid.count == 0, row.size == shape.ancestors + shape.siblings
  require spells(dictionary.names(), row[..shape.ancestors], slid.above(shape))
  require every at in shape.ancestors..row.size { row[at] == blank }

  claim slid.is_at(dictionary, row, slid.first)

  adds_nothing(dictionary.meanings(), slid.first)
}

proof fn next_window<Label: Key + Copy + Owned>(
  slid: Slid<Label>,
  dictionary: Dictionary<Label>,
  before: [LabelId],
  row: [LabelId],
) {
  spec shape = dictionary.shape
  spec names = dictionary.names()

  require slid.is_valid(),
    spells(names, before, slid.gram(slid.count, shape)),
    row.size == before.size
  require every at in 0..row.size - 1 {
    row[at] == before[if at < shape.ancestors { at } else { at + 1 }]
  }

  require row[row.size - 1] < names.size,
    identical(names[row[row.size - 1]], label_or_blank(slid.below(), slid.count))

  claim spells(names, row, slid.gram(slid.count + 1, shape))
}

proof fn leaf_is_stored<Label: Key + Copy + Owned>(
  slid: Slid<Label>,
  dictionary: Dictionary<Label>,
  row: [LabelId],
  stored: [FragmentId],
) {
  spec shape = dictionary.shape
  spec (names, meanings) = (dictionary.names(), dictionary.meanings())

  require slid.is_valid(), slid.tree.end(slid.parent) == slid.parent + 1
  require adds_row(names, meanings, row, slid.first, stored),
    spells(names, row, slid.gram(0, shape))

  claim adds(meanings, slid.first, stored, grams_at(slid.tree, slid.top, slid.parent, shape))

  stored_is(names, meanings, row, slid.first, stored, slid.gram(0, shape))
  unfold grams_at(slid.tree, slid.top, slid.parent, shape)
}

proof fn window_is_stored<Label: Key + Copy + Owned>(
  slid: Slid<Label>,
  earlier: Dictionary<Label>,
  dictionary: Dictionary<Label>,
  row: [LabelId],
  before: [FragmentId],
  after: [FragmentId],
) {
  spec shape = dictionary.shape
  spec (names, meanings) = (dictionary.names(), dictionary.meanings())

  require slid.is_valid(), dictionary.extends(earlier)
  require adds(earlier.meanings(), slid.first, before, slid.grams(slid.count, shape))
  require adds_row(names, meanings, row, before, after),
    spells(names, row, slid.gram(slid.count + 1, shape))

  claim adds(meanings, slid.first, after, slid.grams(slid.count + 1, shape))

  (grams, gram) = (slid.grams(slid.count, shape), slid.gram(slid.count + 1, shape))
  stored_is(names, meanings, row, before, after, gram)
  adds_more(earlier.meanings(), meanings, slid.first, before, after, grams, [gram])
}

proof fn nothing_is_cut<Label: Key + Copy + Owned>(
  tree: Tree<Label>,
  top: Int,
  first: Stored<Label>,
) {
  require 0 <= top < tree.size()
  claim is_cut(tree, top, top, first, first)

  adds_nothing(first.dictionary.meanings(), first.rooted)
  adds_nothing(first.dictionary.meanings(), first.inner)
}

proof fn more_is_cut<Label: Key + Copy + Owned>(
  tree: Tree<Label>,
  top: Int,
  parent: Int,
  next: Int,
  first: Stored<Label>,
  before: Stored<Label>,
  after: Stored<Label>,
) {
  spec shape = first.dictionary.shape
  spec (earlier, meanings) = (before.dictionary.meanings(), after.dictionary.meanings())

  require 0 <= top < tree.size(), top <= parent < tree.end(top), earlier.is_prefix_of(meanings)

  spec levels = tree.depths[parent] - tree.depths[top] + 1
  spec here = grams_at(tree, top, parent, shape)

  require is_cut(tree, top, parent, first, before), levels <= shape.ancestors
  require if levels == shape.ancestors {
    next == tree.end(parent)
      and after.rooted == before.rooted
      and adds(meanings, before.inner, after.inner, here)
  } else {
    next == parent + 1
      and after.inner == before.inner
      and adds(meanings, before.rooted, after.rooted, here)
  }

  claim is_cut(tree, top, next, first, after)

  cut_up_to_next(tree, top, parent, next, shape)
  rooted = grams_from(tree, top, shape, parent, -1, top)
  inner = grams_from(tree, top, shape, parent, top, top + 1)
  if levels == shape.ancestors {
    adds_nothing(meanings, after.rooted)
    adds_more(earlier, meanings, first.rooted, before.rooted, after.rooted, rooted, [])
    adds_more(earlier, meanings, first.inner, before.inner, after.inner, inner, here)
  } else {
    adds_nothing(meanings, after.inner)
    adds_more(earlier, meanings, first.rooted, before.rooted, after.rooted, rooted, here)
    adds_more(earlier, meanings, first.inner, before.inner, after.inner, inner, [])
  }
}
