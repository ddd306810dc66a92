// Runs the built package on a forest of a million nodes, and prints how long each part takes.
import lookalike { Index, Tree }
import random
import ./support/checks { check }
import ./support/timing { indexed, time_of, timed }
import ./support/trees { Outline, cons_labels, cons_list, parent_in_list, parse, tree_of }

// Trees with one seed differ only in the label of node `changed`. Low labels are the commonest.
fn random_tree(seed: Int, size: Int, changed: Int? = none) -> Tree<Int> {
  var rng = random.new(u64(seed)), children = List.filled(size, List<Int>())
  for node in 1..size { children[rng.below(node)].push(node) }
  var labels = List.filled_by(size, _ => rng.below(1 + rng.below(40)))
  if changed is some(node) { labels[node] = -1 }
  Tree.new(0, node => labels[node], node => children[node])
}

// Tree 5000 + n is a near copy of tree n.
fn bushy_forest() {
  trees = List.filled_by(10_000, n => random_tree(n % 5000, 100, if n >= 5000 { 99 } else { none }))
  (index, _) = indexed(trees)

  timed("100 searches within 0.2", limit: none, () => {
    for n in 0..100 {
      found = index.within(:tree(trees[n]), 0.2).map(near => Int(near.subtree.tree))
      check(found == [n, 5000 + n], "a tree is within 0.2 of itself and its copy")
    }
  })

  timed("10 searches for the 10 nearest", limit: none, () => {
    for n in 0..10 {
      found = index.nearest(:tree(trees[n]), 10).map(near => Int(near.subtree.tree))
      check(found.size == 10 and found[..2] == [n, 5000 + n], "a tree and its copy are nearest")
    }
  })

  timed("families", limit: none, () => {
    families = index.families(0.2, 10)
    check(families.size == 5000, "each tree and its copy are one family")
    for n, family in families {
      copies = family.copies.map(near => Int(near.subtree.tree))
      check(family.center.tree == n and copies == [5000 + n], "a family is a tree and its copy")
    }
  })
}

// Tree 399 is a near copy of tree 0, and the rest are unrelated.
fn focus_on_one_tree() {
  index = Index.new(
    List.filled_by(400, n => random_tree(n % 399, 2500, if n == 399 { 99 } else { none }))
  )
  unfocused = time_of("families of 400 trees", limit: none, () => {
    check(index.families(0.2, 10).size == 1, "only one tree has a copy")
  })

  focused = time_of("families of one of them", limit: none, () => {
    check(index.families(0.2, 10, focus: [7]).is_empty(), "tree 7 has no copies")
  })

  check(focused * 5 < unfocused, "a focus saves most of the time")

  families = index.families(0.2, 10, focus: [399])
  check(families.size == 1 and families[0].center.tree == 399, "the focused tree is the center")
}

fn wide_tree() {
  leaves = List.filled_by(1_000_000, n => n + 1)
  tree = Tree.new(0, node => min(node, 1), node => if node == 0 { leaves[..] } else { leaves[..0] })
  timed("a node with 1,000,000 equal children", limit: none, () => {
    index = Index.new([tree])
    families = index.families(0.2, 1)
    check(families.size == 1 and families[0].copies.size == 999_999, "the leaves are one family")
    nearest = index.nearest(:subtree(families[0].center), 1_000_000)
    for n, found in nearest {
      check(index.path(found.subtree) == [n + 1], "ties are in order")
    }

    check(nearest.size == 999_999, "every other leaf is near the first")
  })
}

// A list of 100,000 items. Those with one seed differ only in the label of node `changed`.
fn random_list(seed: Int, distinct_labels: Int, changed: Int? = none) -> Tree<Int> {
  var rng = random.new(u64(seed))
  var labels = List.filled_by(200_001, _ => rng.below(distinct_labels))
  if changed is some(node) { labels[node] = -1 }
  Outline.nested_list.tree(labels)
}

fn deep_trees() {
  timed("one tree of depth 100,000", limit: none, () => {
    families = Index.new([random_list(1, 1)]).families(0.2, 2)
    check(families.is_empty(), "a list isn't a copy of its own tail")
  })

  timed("three trees of depth 100,000", limit: none, () => {
    index = Index.new([random_list(1, 40), random_list(2, 40), random_list(1, 40, 99_999)])
    families = index.families(0.2, 10)
    check(families.size == 1 and families[0].copies.size == 1, "only the whole copy is reported")
    check(families[0].copies[0].subtree == index.subtree(2, []), "the copy is the third tree")
  })
}

fn list_whose_copy_is_shut_out() {
  list = cons_list(100_000, depth: 0, _ => "item")
  index = Index.new([list, list])
  timed("a list of depth 100,000 whose copy is shut out", 10s, () => {
    scope = index.scope((subtree, _) => if subtree.tree == 0 { :accept } else { :shut_out })
    for threshold in [0.0, 0.2] {
      check(index.families(threshold, 20, scope).is_empty(), "a shut-out list is no copy")
    }
  })
}

// The tree is `m(L L)`, where L is the list.
fn lists_that_only_one_tree_has() {
  list = cons_labels(100_000, depth: 0, _ => "item")
  root: List<Text> = ["m"]
  twice = tree_of(root + list + list, node => {
    start = if node <= list.size { 1 } else { 1 + list.size }
    if node == start { 0 } else { start + parent_in_list(node - start) }
  })

  index = Index.new([twice, parse("fn(a b)")])
  timed("families across trees, where one tree has a list of depth 100,000 twice", 10s, () => {
    for threshold in [0.0, 0.2] {
      families = index.families(threshold, 20, across_trees: true)
      check(families.is_empty(), "copies in one tree are no family")
    }
  })
}

fn main() {
  bushy_forest()
  focus_on_one_tree()
  wide_tree()
  deep_trees()
  list_whose_copy_is_shut_out()
  lists_that_only_one_tree_has()
}
