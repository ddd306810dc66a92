// Checks that the jobs which should take about as long as indexing a forest don't take far longer.
import lookalike { Distance, Index, Tree }
import random
import ./support/checks { check }
import ./support/timing { ample, indexed, timed }
import ./support/trees { Outline }

const nodes = 100_000

fn rows_of_a_table() {
  (index, indexing) = indexed([Outline.flat.tree(List.filled(nodes, 0))])
  timed("finding each row of a long table", indexing * ample, () => {
    for row in 0..nodes - 1 {
      check(index.subtree(0, [row])?.position == row + 1, "a path leads to its row")
    }
  })
}

// A path costs its length, so of the deep trees this only visits the tops.
fn paths_lead_back(index: Index<Int>, path: [Int]) -> Bool {
  subtree = index.subtree(0, path) else return false
  if index.path(subtree) != path { return false }
  var child = path.list() + [0]
  while path.size < 12 and index.subtree(0, child) is not none {
    // allow(may-not-terminate): each call has a longer path, of at most 12 steps.
    if not paths_lead_back(index, child) { return false }
    child[path.size] += 1
  }

  true
}

fn every_path(outline: Outline) {
  (index, indexing) = indexed([outline.tree(List.filled(nodes, 0))])
  timed("paths ({outline.name})", indexing * ample, () => {
    check(paths_lead_back(index, []), "a path and a subtree lead to each other")
  })
}

// Two trees that differ only in the label of their last node.
fn two_versions(outline: Outline, distinct_labels: Int) -> List<Tree<Int>> {
  var rng = random.new(1)
  var labels = List.filled_by(nodes, _ => rng.below(distinct_labels))
  first = outline.tree(labels)
  labels[nodes - 1] = if labels[nodes - 1] == 0 { 1 } else { 0 }
  [first, outline.tree(labels)]
}

fn lists_that_end_differently() {
  (index, indexing) = indexed(two_versions(:nested_list, 40))
  timed("two lists that end differently", indexing * ample, () => {
    check(index.families(0.0, 10).is_empty(), "no tail is an exact copy")
  })
}

fn families_of_versions(outline: Outline, distinct_labels: Int, threshold: Distance) {
  what = "families within {threshold} ({outline.name}, {distinct_labels} labels)"
  (index, indexing) = indexed(two_versions(outline, distinct_labels))
  timed(what, indexing * ample, () => {
    is_whole = index.families(threshold, 10).any(family => family.center.size == nodes)
    check(is_whole == (threshold > 0.0), "the versions are near copies, but not exact ones")
  })
}

fn scope_of_everything(outline: Outline) {
  (index, indexing) = indexed(two_versions(outline, 40))
  timed("making a scope ({outline.name})", indexing * ample, () => {
    var tested = 0
    _ = index.scope((_, _) => {
      tested += 1
      :accept
    })

    check(tested == 2 * nodes, "each subtree is tested once")
  })
}

// Nearly every eligible subtree has a copy that isn't, which settles nothing.
fn families_of_one_version(outline: Outline, distinct_labels: Int, threshold: Distance) {
  what = "families within {threshold} in a scope ({outline.name}, {distinct_labels} labels)"
  var trees = two_versions(outline, distinct_labels)
  trees.push(trees[0])
  (index, indexing) = indexed(trees)
  timed(what, indexing * ample, () => {
    scope = index.scope((subtree, _) => if subtree.tree == 0 { :accept } else { :pass_over })
    for family in index.families(threshold, 10, scope) {
      check(family.center.tree == 0, "a center is eligible")
      check(family.copies.all(found => found.subtree.tree == 0), "a copy is eligible")
    }
  })
}

// With few labels, each tree is full of its own copies, which settle nothing.
fn families_across_strangers(outline: Outline, distinct_labels: Int, threshold: Distance) {
  what = "families within {threshold} across trees ({outline.name}, {distinct_labels} labels)"
  var rng = random.new(1)
  trees = List.filled_by(2, tree => {
    labels = List.filled_by(nodes, _ => tree * distinct_labels + rng.below(distinct_labels))
    outline.tree(labels)
  })

  (index, indexing) = indexed(trees)
  timed(what, indexing * ample, () => {
    check(index.families(threshold, 1, across_trees: true).is_empty(), "strangers have no family")
  })
}

// Each record has a field of its own, so they're near copies, and not exact ones.
fn records_whose_other_tree_is_shut_out(threshold: Distance) {
  labels = List.filled_by(8 * nodes, node => if node % 20 == 0 { -node } else { node % 20 })
  log = Outline.records.tree(labels)
  (index, indexing) = indexed([log, log])
  timed("families within {threshold} across a tree that's shut out", indexing * ample, () => {
    scope = index.scope((subtree, _) => if subtree.tree == 0 { :accept } else { :shut_out })
    families = index.families(threshold, 1, scope, across_trees: true)
    check(families.is_empty(), "a shut-out tree has no copies")
  })
}

fn repeats_in_a_focus() {
  (index, indexing) = indexed(two_versions(:flat, 1))
  timed("a focus that repeats one tree", indexing * ample, () => {
    families = index.families(0.2, 10, focus: List.filled(5_000_000, 1))
    check(families.size == 1 and families[0].center.tree == 1, "the focused tree is the center")
  })
}

// Each record is its number's digits, and is there twice. In a small base, no fragment is rare.
fn duplicated_records(base: Int) {
  pairs = 20_000
  records = List.filled_by(2 * pairs, at => {
    var digits = List.filled(20, 0), rest = at % pairs
    for edit digit in digits {
      digit = rest % base
      rest /= base
    }

    Outline.flat.tree(digits.reversed())
  })

  (index, indexing) = indexed(records)
  timed("exact families of records in base {base}", indexing * ample, () => {
    listed = index.families(0.0, 10).sum(family => 1 + family.copies.size)
    check(listed == records.size, "every record is in a family")
  })
}

fn main() {
  rows_of_a_table()
  lists_that_end_differently()
  repeats_in_a_focus()
  for outline in Outline.all {
    every_path(outline)
    scope_of_everything(outline)
    for distinct_labels in [1, 2, 40] {
      for threshold in [0.0, 0.2] {
        families_of_versions(outline, distinct_labels, threshold)
        families_of_one_version(outline, distinct_labels, threshold)
        families_across_strangers(outline, distinct_labels, threshold)
      }
    }
  }

  for threshold in [0.0, 0.2, 1.0] { records_whose_other_tree_is_shut_out(threshold) }
  for base in [2, 100_000] { duplicated_records(base) }
}
