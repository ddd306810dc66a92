// A generic function's claims are proved for the types that it's called with. These calls have each
// one proved for Int and Text labels. The package's users can't import this file.
import ./lookalike { Distance, FragmentShape, Index, Query, Scope, Subtree, Tree, Verdict, compare }

pub data Node<Label: Owned> { label: Label, children: List<Node<Label>> }

pub data Arguments<Label: Owned> {
  root: Node<Label>,
  trees: List<Tree<Label>>,
  shape: FragmentShape,
  query: Query<Label>,
  subtree: Subtree,
  steps: List<Int>,
  max_distance: Distance,
  number: Size,
  verdict_on: fn(Subtree, Label) -> Verdict,
  scope: Scope?,
  focus: List<Int>?,
  across_trees: Bool,
}

fn call_each<Label: Key + Copy + Owned>(given: Arguments<Label>) {
  copied = Tree<Label>.new(given.root, node => node.label, node => node.children)
  unfolded = Tree<Label>.unfold(given.root, node => node.label, (take node) => node.children)
  _ = compare(copied, unfolded, given.shape)

  index = Index.new(given.trees, given.shape)
  _ = index.scope(given.verdict_on)
  _ = index.within(given.query, given.max_distance, given.scope)
  _ = index.nearest(given.query, given.number, given.scope)
  _ = index.families(given.max_distance, given.number, given.scope, given.focus, given.across_trees)
  _ = index.subtree(given.number, given.steps)
  _ = index.path(given.subtree)
}

pub fn with_ints(given: Arguments<Int>) { call_each(given) }

pub fn with_texts(given: Arguments<Text>) { call_each(given) }
