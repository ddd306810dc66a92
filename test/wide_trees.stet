// Times paths and searches on trees whose roots have up to a million children.
import lookalike { Index, Tree }
import ./support/checks { check }
import ./support/timing { ample, indexed, timed }
import ./support/trees { Outline, two_versions }

fn equal_children() {
  leaves = List.filled_by(1_000_000, n => n + 1)
  tree = Tree.new(0, node => min(node, 1), node => if node == 0 { leaves[..] } else { leaves[..0] })
  timed("a node with 1,000,000 equal children", limit: none, () => {
    index = Index.new([tree])
    families = index.families(0.2, 1)
    check(families.size == 1 and families[0].copies.size == 999_999, "the leaves are one family")
    nearest = index.nearest(:subtree(families[0].center), 1_000_000)
    for n, found in nearest {
      check(index.path(found.subtree) == [n + 1], "ties are in order")
    }

    check(nearest.size == 999_999, "every other leaf is near the first")
  })
}

fn rows_of_a_table() {
  nodes = 100_000
  (index, indexing) = indexed([Outline.flat.tree(List.filled(nodes, 0))])
  timed("finding each row of a long table", indexing * ample, () => {
    for row in 0..nodes - 1 {
      check(index.subtree(0, [row])?.position == row + 1, "a path leads to its row")
    }
  })
}

fn repeats_in_a_focus() {
  (index, indexing) = indexed(two_versions(:flat, nodes: 100_000, distinct_labels: 1))
  timed("a focus that repeats one tree", indexing * ample, () => {
    families = index.families(0.2, 10, focus: List.filled(5_000_000, 1))
    check(families.size == 1 and families[0].center.tree == 1, "the focused tree is the center")
  })
}

fn main() {
  equal_children()
  rows_of_a_table()
  repeats_in_a_focus()
}
