part of cut

// Whether `path` starts with the labels from `top` down to the parent of `next`, and has room for
// it.
spec fn leads_to<Label: Owned>(
  nodes: Numbered<Label>,
  top: Int,
  next: Int,
  height: Int,
  path: [LabelId],
) -> Bool {
  require 0 <= top <= next < nodes.tree.size()

  depths = nodes.tree.depths
  levels = depths[next] - depths[top]
  0 <= levels < height and levels <= path.size and every level in 0..levels {
    node = last_above(depths, depths[top] + level + 1, next)
    node >= 0 and path[level] == nodes.labels[node]
  }
}

// Whether `path` is the labels from `top` down to `last`.
spec fn is_path<Label: Owned>(
  nodes: Numbered<Label>,
  top: Int,
  last: Int,
  path: [LabelId],
) -> Bool {
  require 0 <= top <= last < nodes.tree.size()

  depths = nodes.tree.depths
  path.size == depths[last] - depths[top] + 1 and every level, id in path {
    node = last_above(depths, depths[top] + level + 1, last + 1)
    node >= 0 and id == nodes.labels[node]
  }
}

// Of the nodes from `parent` up to `next`, only the first has fragments that are stored with `top`.
proof fn cut_up_to_next<Label: Owned>(
  tree: Tree<Label>,
  top: Int,
  parent: Int,
  next: Int,
  shape: FragmentShape,
) {
  require 0 <= top < tree.size(), top <= parent < tree.end(top)

  spec levels = tree.depths[parent] - tree.depths[top] + 1
  spec here = grams_at(tree, top, parent, shape)

  require levels <= shape.ancestors
  require parent < next <= if levels == shape.ancestors { tree.end(parent) } else { parent + 1 }
  decreases next

  claim identical(
    grams_from(tree, top, shape, next, -1, top),
    grams_from(tree, top, shape, parent, -1, top)
      + if levels == shape.ancestors { [] } else { here },
  )
  claim identical(
    grams_from(tree, top, shape, next, top, top + 1),
    grams_from(tree, top, shape, parent, top, top + 1)
      + if levels == shape.ancestors { here } else { [] },
  )

  if next > parent + 1 { cut_up_to_next(tree, top, parent, next - 1, shape) }
}

proof fn next_child<Label: Owned>(tree: Tree<Label>, parent: Int, child: Int) {
  require 0 <= parent < tree.size(), parent < child < tree.end(parent)
  require tree.depths[child] == tree.depths[parent] + 1

  spec count = children(tree, parent, child).size
  spec all = children(tree, parent, tree.end(parent))
  spec next = tree.end(child)
  claim next == tree.end(parent)
    or (next < tree.end(parent) and tree.depths[next] == tree.depths[child])
  claim children(tree, parent, next).size == count + 1
  claim count < all.size and identical(all[count], some(tree.labels[child]))

  no_children_below(tree, parent, child, next)
  children_only_grow(tree, parent, child + 1, tree.end(parent))
}

proof fn no_children_below<Label: Owned>(tree: Tree<Label>, parent: Int, child: Int, end: Int) {
  require 0 <= parent < child < tree.size(), child < end <= tree.end(child)
  require tree.depths[child] == tree.depths[parent] + 1
  decreases end
  claim children(tree, parent, end).size == children(tree, parent, child).size + 1

  if end > child + 1 { no_children_below(tree, parent, child, end - 1) }
}

proof fn children_only_grow<Label: Owned>(tree: Tree<Label>, parent: Int, a: Int, b: Int) {
  require 0 <= parent < a <= b <= tree.size()
  decreases b
  claim children(tree, parent, a).is_prefix_of(children(tree, parent, b))

  if b > a { children_only_grow(tree, parent, a, b - 1) }
}

// Whether `after` is `before`, and then the id of a row.
spec fn adds_row<T: Exact>(
  names: [T],
  meanings: [List<T>],
  row: [LabelId],
  before: [FragmentId],
  after: [FragmentId],
) -> Bool {
  after.size == before.size + 1
    and before.is_prefix_of(after)
    and after[before.size] < meanings.size
    and spells(names, row, meanings[after[before.size]])
}

// How many windows have been stored of those over a parent's children, and what was there `first`.
spec data Slid<Label: Owned> {
  tree: Tree<Label>,
  top: Int,
  parent: Int,
  first: List<FragmentId>,
  count: Int,
}

spec fn Slid.is_valid(self) -> Bool { 0 <= @top <= @parent < @tree.size() and @count >= 0 }

spec fn Slid.below(self) -> List<Label?> {
  require @is_valid()

  children(@tree, @parent, @tree.end(@parent))
}

spec fn Slid.above(self, shape: FragmentShape) -> List<Label?> {
  require @is_valid()

  ancestors(@tree, @top, @parent, shape.ancestors)
}

spec fn Slid.gram(self, count: Int, shape: FragmentShape) -> Gram<Label> {
  require @is_valid()

  @above(shape) + window(@below(), count, shape.siblings)
}

spec fn Slid.grams(self, count: Int, shape: FragmentShape) -> List<Gram<Label>> {
  require @is_valid()

  windows(@above(shape), @below(), count, shape.siblings)
}

spec fn Slid.is_at<Label: Key + Copy + Owned>(
  self,
  dictionary: Dictionary<Label>,
  row: [LabelId],
  stored: [FragmentId],
) -> Bool {
  @is_valid()
    and spells(dictionary.names(), row, @gram(@count, dictionary.shape))
    and adds(dictionary.meanings(), @first, stored, @grams(@count, dictionary.shape))
}

proof fn first_window<Label: Key + Copy + Owned>(
  slid: Slid<Label>,
  dictionary: Dictionary<Label>,
  row: [LabelId],
) {
  spec shape = dictionary.shape

  require slid.is_valid(), slid.count == 0, row.size == shape.ancestors + shape.siblings
  require spells(dictionary.names(), row[..shape.ancestors], slid.above(shape))
  require every at in shape.ancestors..row.size { row[at] == blank }

  claim slid.is_at(dictionary, row, slid.first)
}

proof fn window_is_stored<Label: Key + Copy + Owned>(
  slid: Slid<Label>,
  earlier: Dictionary<Label>,
  dictionary: Dictionary<Label>,
  row: [LabelId],
  before: [FragmentId],
  after: [FragmentId],
) {
  spec shape = dictionary.shape
  spec (names, meanings) = (dictionary.names(), dictionary.meanings())

  require slid.is_valid(), dictionary.extends(earlier)
  require adds(earlier.meanings(), slid.first, before, slid.grams(slid.count, shape))
  require adds_row(names, meanings, row, before, after),
    spells(names, row, slid.gram(slid.count + 1, shape))

  claim adds(meanings, slid.first, after, slid.grams(slid.count + 1, shape))
}

proof fn more_is_cut<Label: Key + Copy + Owned>(
  tree: Tree<Label>,
  top: Int,
  parent: Int,
  next: Int,
  first: Stored<Label>,
  before: Stored<Label>,
  after: Stored<Label>,
) {
  spec shape = first.dictionary.shape
  spec (earlier, meanings) = (before.dictionary.meanings(), after.dictionary.meanings())

  require 0 <= top < tree.size(), top <= parent < tree.end(top), earlier.is_prefix_of(meanings)

  spec levels = tree.depths[parent] - tree.depths[top] + 1
  spec here = grams_at(tree, top, parent, shape)

  require is_cut(tree, top, parent, first, before), levels <= shape.ancestors
  require if levels == shape.ancestors {
    next == tree.end(parent)
      and after.rooted == before.rooted
      and adds(meanings, before.inner, after.inner, here)
  } else {
    next == parent + 1
      and after.inner == before.inner
      and adds(meanings, before.rooted, after.rooted, here)
  }

  claim is_cut(tree, top, next, first, after)

  cut_up_to_next(tree, top, parent, next, shape)
}
