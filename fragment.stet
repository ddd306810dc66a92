// Fragments, which are pq-grams, and the numbers that stand for them.

pub type Width = Int where it >= 1

// How many labels a fragment has of each kind. In the literature, these are p and q.
pub data FragmentShape { ancestors: Width = 2, siblings: Width = 3 }

// A few adjacent siblings, and their nearest ancestors with the parent last. A label is none where
// the fragment reaches above the subtree's root, past the first or last sibling, or below a leaf.
pub data Fragment<Label: Owned> { ancestors: List<Label?>, siblings: List<Label?> }

// A fragment prints as "body > ul > [* li li]", where * is a blank.
Fragment<Label: Owned + Shown> is Shown {
  fn text(self) -> Text { "{joined(@ancestors, " > ")} > [{joined(@siblings, " ")}]" }
}

fn joined<Label: Owned + Shown>(labels: [Label?], separator: Str) -> Text {
  labels.map(label => if label is some(known) { "{known}" } else { "*" }).join(separator)
}

pub type LabelId = u32
pub type FragmentId = u32

pub const blank: LabelId = 0

// Numbers the labels and fragments that it has seen. It compares whole values and not their
// hashes, so two different fragments never get one number.
pub type Dictionary<Label: Key + Copy + Owned> {
  pub readonly shape: FragmentShape,
  labels: Map<Label, ()>,  // A label's id is one more than its position, to leave room for blank.
  rows: Map<List<LabelId>, ()>,  // A fragment's id is its position.
}

pub fn Dictionary.new(shape: FragmentShape) -> Dictionary<Label> {
  Dictionary { shape, labels: Map(), rows: Map() }
}

pub fn Dictionary.add_label(edit self, label: Label) -> LabelId {
  u32(@labels.position_or_insert(label, ()) + 1)
}

// A row has a fragment's ancestors and then its siblings.
pub fn Dictionary.add_row(edit self, row: [LabelId]) -> FragmentId {
  u32(@rows.position_or_insert(row, ()))
}

// How many different fragments there are.
pub fn Dictionary.size(self) -> Size { @rows.size }

pub fn Dictionary.find(self, fragment: Fragment<Label>) -> FragmentId? {
  var row = List<LabelId>()
  for label in fragment.ancestors { row.push(try @find_label(label)) }
  for label in fragment.siblings { row.push(try @find_label(label)) }
  u32(try @rows.position(row))
}

fn Dictionary.find_label(self, label: Label?) -> LabelId? {
  known = label else return blank
  u32((try @labels.position(known)) + 1)
}

pub fn Dictionary.fragment(self, id: FragmentId) -> Fragment<Label> {
  row = @rows.key_at(id)
  Fragment {
    ancestors: row[..@shape.ancestors].map(label => @label(label)),
    siblings: row[@shape.ancestors..].map(label => @label(label)),
  }
}

fn Dictionary.label(self, id: LabelId) -> Label? {
  if id == blank { none } else { some(@labels.key_at(id - 1)) }
}
