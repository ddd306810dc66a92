// A slow, plain version of the package, written from the definition of pq-grams. It calls none of
// the package's code.
import lookalike { FragmentShape }
import ./samples { Node }

// A fragment is its ancestors followed by its siblings.
pub type Counts = Map<List<Text?>, Int>

pub fn counts(root: Node, shape: FragmentShape) -> Counts {
  var found = Counts()
  collect(root, blanks(shape.ancestors), shape.siblings, edit found)
  found
}

fn blanks(count: Int) -> List<Text?> { List.filled_by(count, _ => none) }

fn collect(node: Node, above: [Text?], width: Int, edit found: Counts) {
  ancestors = above[1..].list() + [some(node.label)]
  below = if node.children.is_empty() {
    blanks(width)
  } else {
    blanks(width - 1) + node.children.map(child => some(child.label)) + blanks(width - 1)
  }

  for at in 0..=below.size - width { found.increment(ancestors + below[at..at + width].list()) }
  for child in node.children { collect(child, ancestors, width, edit found) }
}

pub fn minus(a: Counts, b: Counts) -> Counts {
  left = a.map((fragment, count) => (fragment, count - (b.get(fragment) else 0)))
  Map.of_pairs(left.filter(((_, count)) => count > 0))
}

pub fn distance(a: Counts, b: Counts) -> F64 {
  unshared = minus(a, b).values().sum() + minus(b, a).values().sum()
  F64(unshared) / F64(a.values().sum() + b.values().sum())
}
