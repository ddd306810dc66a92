// Cuts a tree into fragments, one topmost node at a time.
part proofs/cut

import ./fragment { Dictionary, FragmentId, FragmentShape, LabelId, blank, spells }
import ./grams { Gram, ancestors, children, grams_at, grams_from, label_or_blank, window, windows }
import ./tree { Tree, last_above }

// A tree, with each node's label id and the size of its subtree.
pub type Numbered<Label: Owned> {
  pub readonly tree: read Tree<Label>,
  pub readonly sizes: List<Int>,
  pub readonly labels: List<LabelId>,
}
  claim @labels.size == @tree.size() and @sizes.size == @tree.size()
  claim every node, size in @sizes { node + size == @tree.end(node) }

// Whether the label ids are those of a dictionary that has these names.
pub spec fn Numbered.is_named_by(self, names: [Label?]) -> Bool {
  names.size > 0 and names[0] is none and every node, id in @labels {
    id < names.size and identical(names[id], some(@tree.labels[node]))
  }
}

pub fn numbered<Label: Key + Copy + Owned>(
  tree: Tree<Label>,
  edit dictionary: Dictionary<Label>,
) -> Numbered<Label> {
  claim identical(result.tree, tree) and result.is_named_by(dictionary.names())
  claim dictionary.extends(old dictionary)

  var labels = List<LabelId>()
  for at, label in tree.labels {
    invariant dictionary.extends(old dictionary) and labels.size == at

    labels.push(dictionary.add_label(label))
  }

  Numbered { tree, sizes: tree.subtree_sizes(), labels }
}

// Adds the fragments whose topmost node is `top`. `row` and `path` are scratch space.
internal fn cut<Label: Key + Copy + Owned>(
  nodes: Numbered<Label>,
  top: Int,
  edit dictionary: Dictionary<Label>,
  edit rooted: List<FragmentId>,
  edit inner: List<FragmentId>,
  edit row: List<LabelId>,
  edit path: List<LabelId>,
) {
  spec tree = nodes.tree
  spec first = Stored { dictionary: old dictionary, rooted: old rooted, inner: old inner }

  proved require 0 <= top < tree.size() and nodes.is_named_by(dictionary.names())
  proved require row.size == dictionary.shape.ancestors + dictionary.shape.siblings
  claim dictionary.keeps_labels_of(old dictionary) and row.size == old row.size
  claim is_cut(tree, top, tree.end(top), first, Stored { dictionary, rooted, inner })

  height = dictionary.shape.ancestors
  var parent = top
  while parent < top + nodes.sizes[top] {
    invariant parent == tree.end(top) or leads_to(nodes, top, parent, height, path)

    spec before = Stored { dictionary, rooted, inner }
    step_to(nodes, top, parent, edit path, edit row, dictionary)
    is_inner = path.size == height
    edit stored = if is_inner { inner } else { rooted }
    slide_over_children(nodes, top, parent, edit row, edit dictionary, edit stored)

    // The fragments that are deeper than this have another topmost node.
    next = parent + if is_inner { nodes.sizes[parent] } else { 1 }
    proof more_is_cut(tree, top, parent, next, first, before, Stored { dictionary, rooted, inner })
    parent = next
  }
}

pub spec data Stored<Label: Key + Copy + Owned> {
  dictionary: Dictionary<Label>,
  rooted: List<FragmentId>,
  inner: List<FragmentId>,
}

// Whether what was added is the fragments of `top` whose parents come before `end`.
pub spec fn is_cut<Label: Key + Copy + Owned>(
  tree: Tree<Label>,
  top: Int,
  end: Int,
  before: Stored<Label>,
  after: Stored<Label>,
) -> Bool {
  require 0 <= top <= end <= tree.size()

  (meanings, shape) = (after.dictionary.meanings(), before.dictionary.shape)
  adds(meanings, before.rooted, after.rooted, grams_from(tree, top, shape, end, -1, top))
    and adds(meanings, before.inner, after.inner, grams_from(tree, top, shape, end, top, top + 1))
}

// Makes `path` the labels from `top` down to `parent`, and starts `row` with them, after blanks.
fn step_to<Label: Key + Copy + Owned>(
  nodes: Numbered<Label>,
  top: Int,
  parent: Int,
  edit path: List<LabelId>,
  edit row: [LabelId],
  dictionary: Dictionary<Label>,
) {
  spec names = dictionary.names()
  spec height = dictionary.shape.ancestors

  proved require 0 <= top < nodes.tree.size() and top <= parent < nodes.tree.end(top)
  proved require leads_to(nodes, top, parent, height, path) and nodes.is_named_by(names)
  claim is_path(nodes, top, parent, path) and path.size <= height
  claim height <= row.size
    and spells(names, row[..height], ancestors(nodes.tree, top, parent, height))

  path.truncate(nodes.tree.depths[parent] - nodes.tree.depths[top])
  path.push(nodes.labels[parent])
  blanks = dictionary.shape.ancestors - path.size
  row[..blanks].fill(blank)
  row[blanks..blanks + path.size].copy_from(path)
}

// Uses the end of `row`, after the ancestors, as a window that slides over a node's children, with
// blanks on both sides of them. A leaf has one window, which is all blanks.
fn slide_over_children<Label: Key + Copy + Owned>(
  nodes: Numbered<Label>,
  top: Int,
  parent: Int,
  edit row: [LabelId],
  edit dictionary: Dictionary<Label>,
  edit stored: List<FragmentId>,
) {
  spec tree = nodes.tree
  spec shape = old dictionary.shape

  proved require 0 <= top <= parent < tree.size() and nodes.is_named_by(dictionary.names())
  proved require row.size == shape.ancestors + shape.siblings
  proved require spells(
    dictionary.names(),
    row[..shape.ancestors],
    ancestors(tree, top, parent, shape.ancestors),
  )
  claim dictionary.keeps_labels_of(old dictionary)
  claim adds(dictionary.meanings(), old stored, stored, grams_at(tree, top, parent, shape))

  spec var slid = Slid { tree, top, parent, first: stored, count: 0 }
  start = dictionary.shape.ancestors
  row[start..].fill(blank)
  proof first_window(slid, dictionary, row)
  if nodes.sizes[parent] == 1 {
    stored.push(dictionary.add_row(row))
    return
  }

  spec initial = slid
  var child = parent + 1
  proof next_child(tree, parent, child)
  while child < parent + nodes.sizes[parent] {
    invariant parent < child <= tree.end(parent)
    invariant child == tree.end(parent) or tree.depths[child] == tree.depths[parent] + 1
    invariant identical(slid, Slid { ..initial, count: children(tree, parent, child).size })

    proof next_child(tree, parent, child)
    slide(edit row, nodes.labels[child], edit dictionary, edit stored, proof_only(slid))
    spec slid.count += 1
    child += nodes.sizes[child]
  }

  for at in start + 1..row.size {
    invariant identical(slid, Slid { ..initial, count: initial.below().size + at - start - 1 })

    slide(edit row, blank, edit dictionary, edit stored, proof_only(slid))
    spec slid.count += 1
  }
}

// Shifts the next label into the window, and stores the fragment that this makes.
inline fn slide<Label: Key + Copy + Owned>(
  edit row: [LabelId],
  label: LabelId,
  edit dictionary: Dictionary<Label>,
  edit stored: List<FragmentId>,
  slid: ProofOnly<Slid<Label>>,
) {
  proved require slid.is_at(dictionary, row, stored) and label < dictionary.names().size
  proved require identical(dictionary.names()[label], label_or_blank(slid.below(), slid.count))
  claim dictionary.keeps_labels_of(old dictionary)
  claim Slid { ..slid, count: slid.count + 1 }.is_at(dictionary, row, stored)

  shift_in(edit row[dictionary.shape.ancestors..], label)
  stored.push(dictionary.add_row(row))
  proof window_is_stored(slid, old dictionary, dictionary, row, old stored, stored)
}

fn shift_in(edit window: [LabelId], label: LabelId) {
  claim window.size >= 1 and window == (old window)[1..] + [label]

  for at in 1..window.size { window[at - 1] = window[at] }

  window[window.size - 1] = label
}

// Whether `after` is `before`, and then some ids that stand for these fragments.
pub spec fn adds<T: Exact>(
  meanings: [T],
  before: [FragmentId],
  after: [FragmentId],
  grams: [T],
) -> Bool {
  opaque

  before.is_prefix_of(after) and spells(meanings, after[before.size..], grams)
}
