// Times families on a few nested lists that are up to 100,000 deep.
import lookalike { Index, Tree }
import random
import ./support/checks { check }
import ./support/timing { ample, indexed, timed }
import ./support/trees {
  Outline, cons_labels, cons_list, parent_in_list, parse, tree_of, two_versions,
}

// A list of 100,000 items. Those with one seed differ only in the label of node `changed`.
fn random_list(seed: Int, distinct_labels: Int, changed: Int? = none) -> Tree<Int> {
  var rng = random.new(u64(seed))
  var labels = List.filled_by(200_001, _ => rng.below(distinct_labels))
  if changed is some(node) { labels[node] = -1 }
  Outline.nested_list.tree(labels)
}

fn random_lists() {
  timed("one tree of depth 100,000", limit: none, () => {
    families = Index.new([random_list(1, 1)]).families(0.2, 2)
    check(families.is_empty(), "a list isn't a copy of its own tail")
  })

  timed("three trees of depth 100,000", limit: none, () => {
    index = Index.new([random_list(1, 40), random_list(2, 40), random_list(1, 40, 99_999)])
    families = index.families(0.2, 10)
    check(families.size == 1 and families[0].copies.size == 1, "only the whole copy is reported")
    check(families[0].copies[0].subtree == index.subtree(2, []), "the copy is the third tree")
  })
}

fn list_whose_copy_is_shut_out() {
  list = cons_list(100_000, depth: 0, _ => "item")
  index = Index.new([list, list])
  timed("a list of depth 100,000 whose copy is shut out", 10s, () => {
    scope = index.scope((subtree, _) => if subtree.tree == 0 { :accept } else { :shut_out })
    for threshold in [0.0, 0.2] {
      check(index.families(threshold, 20, scope).is_empty(), "a shut-out list is no copy")
    }
  })
}

// The tree is `m(L L)`, where L is the list.
fn lists_that_only_one_tree_has() {
  list = cons_labels(100_000, depth: 0, _ => "item")
  root: List<Text> = ["m"]
  twice = tree_of(root + list + list, node => {
    start = if node <= list.size { 1 } else { 1 + list.size }
    if node == start { 0 } else { start + parent_in_list(node - start) }
  })

  index = Index.new([twice, parse("fn(a b)")])
  timed("families across trees, where one tree has a list of depth 100,000 twice", 10s, () => {
    for threshold in [0.0, 0.2] {
      families = index.families(threshold, 20, across_trees: true)
      check(families.is_empty(), "copies in one tree are no family")
    }
  })
}

fn lists_that_end_differently() {
  (index, indexing) = indexed(two_versions(:nested_list, nodes: 100_000, distinct_labels: 40))
  timed("two lists that end differently", indexing * ample, () => {
    check(index.families(0.0, 10).is_empty(), "no tail is an exact copy")
  })
}

fn main() {
  random_lists()
  list_whose_copy_is_shut_out()
  lists_that_only_one_tree_has()
  lists_that_end_differently()
}
