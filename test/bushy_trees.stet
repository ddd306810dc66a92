// Times all three searches on a million nodes of random, bushy trees, which are like syntax trees.
import lookalike { Index, Tree }
import random
import ./support/checks { check }
import ./support/timing { indexed, time_of, timed }

// Trees with one seed differ only in the label of node `changed`. Low labels are the commonest.
fn random_tree(seed: Int, size: Int, changed: Int? = none) -> Tree<Int> {
  var rng = random.new(u64(seed)), children = List.filled(size, List<Int>())
  for node in 1..size { children[rng.below(node)].push(node) }
  var labels = List.filled_by(size, _ => rng.below(1 + rng.below(40)))
  if changed is some(node) { labels[node] = -1 }
  Tree.new(0, node => labels[node], node => children[node])
}

// Tree 5000 + n is a near copy of tree n.
fn bushy_forest() {
  trees = List.filled_by(10_000, n => random_tree(n % 5000, 100, if n >= 5000 { 99 } else { none }))
  (index, _) = indexed(trees)

  timed("100 searches within 0.2", limit: none, () => {
    for n in 0..100 {
      found = index.within(:tree(trees[n]), 0.2).map(near => Int(near.subtree.tree))
      check(found == [n, 5000 + n], "a tree is within 0.2 of itself and its copy")
    }
  })

  timed("10 searches for the 10 nearest", limit: none, () => {
    for n in 0..10 {
      found = index.nearest(:tree(trees[n]), 10).map(near => Int(near.subtree.tree))
      check(found.size == 10 and found[..2] == [n, 5000 + n], "a tree and its copy are nearest")
    }
  })

  timed("families", limit: none, () => {
    families = index.families(0.2, 10)
    check(families.size == 5000, "each tree and its copy are one family")
    for n, family in families {
      copies = family.copies.map(near => Int(near.subtree.tree))
      check(family.center.tree == n and copies == [5000 + n], "a family is a tree and its copy")
    }
  })
}

// Tree 399 is a near copy of tree 0, and the rest are unrelated.
fn focus_on_one_tree() {
  index = Index.new(
    List.filled_by(400, n => random_tree(n % 399, 2500, if n == 399 { 99 } else { none }))
  )
  unfocused = time_of("families of 400 trees", limit: none, () => {
    check(index.families(0.2, 10).size == 1, "only one tree has a copy")
  })

  focused = time_of("families of one of them", limit: none, () => {
    check(index.families(0.2, 10, focus: [7]).is_empty(), "tree 7 has no copies")
  })

  check(focused * 5 < unfocused, "a focus saves most of the time")

  families = index.families(0.2, 10, focus: [399])
  check(families.size == 1 and families[0].center.tree == 399, "the focused tree is the center")
}

fn main() {
  bushy_forest()
  focus_on_one_tree()
}
