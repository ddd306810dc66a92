// Times paths, scopes and families on trees of every outline, from a chain to a flat list.
import lookalike { Distance, Index }
import random
import ./support/checks { check }
import ./support/timing { ample, indexed, timed }
import ./support/trees { Outline, two_versions }

const nodes = 100_000

// A path costs its length, so of the deep trees this only visits the tops.
fn paths_lead_back(index: Index<Int>, path: [Int]) -> Bool {
  subtree = index.subtree(0, path) else return false
  if index.path(subtree) != path { return false }
  var child = path.list() + [0]
  while path.size < 12 and index.subtree(0, child) is not none {
    // allow(may-not-terminate): each call has a longer path, of at most 12 steps.
    if not paths_lead_back(index, child) { return false }
    child[path.size] += 1
  }

  true
}

fn every_path(outline: Outline) {
  (index, indexing) = indexed([outline.tree(List.filled(nodes, 0))])
  timed("paths ({outline.name})", indexing * ample, () => {
    check(paths_lead_back(index, []), "a path and a subtree lead to each other")
  })
}

fn families_of_versions(outline: Outline, distinct_labels: Int, threshold: Distance) {
  what = "families within {threshold} ({outline.name}, {distinct_labels} labels)"
  (index, indexing) = indexed(two_versions(outline, nodes, distinct_labels))
  timed(what, indexing * ample, () => {
    is_whole = index.families(threshold, 10).any(family => family.center.size == nodes)
    check(is_whole == (threshold > 0.0), "the versions are near copies, but not exact ones")
  })
}

fn scope_of_everything(outline: Outline) {
  (index, indexing) = indexed(two_versions(outline, nodes, 40))
  timed("making a scope ({outline.name})", indexing * ample, () => {
    var tested = 0
    _ = index.scope((_, _) => {
      tested += 1
      :accept
    })

    check(tested == 2 * nodes, "each subtree is tested once")
  })
}

// Nearly every eligible subtree has a copy that isn't, which settles nothing.
fn families_of_one_version(outline: Outline, distinct_labels: Int, threshold: Distance) {
  what = "families within {threshold} in a scope ({outline.name}, {distinct_labels} labels)"
  var trees = two_versions(outline, nodes, distinct_labels)
  trees.push(trees[0])
  (index, indexing) = indexed(trees)
  timed(what, indexing * ample, () => {
    scope = index.scope((subtree, _) => if subtree.tree == 0 { :accept } else { :pass_over })
    for family in index.families(threshold, 10, scope) {
      check(family.center.tree == 0, "a center is eligible")
      check(family.copies.all(found => found.subtree.tree == 0), "a copy is eligible")
    }
  })
}

// With few labels, each tree is full of its own copies, which settle nothing.
fn families_across_strangers(outline: Outline, distinct_labels: Int, threshold: Distance) {
  what = "families within {threshold} across trees ({outline.name}, {distinct_labels} labels)"
  var rng = random.new(1)
  trees = List.filled_by(2, tree => {
    labels = List.filled_by(nodes, _ => tree * distinct_labels + rng.below(distinct_labels))
    outline.tree(labels)
  })

  (index, indexing) = indexed(trees)
  timed(what, indexing * ample, () => {
    check(index.families(threshold, 1, across_trees: true).is_empty(), "strangers have no family")
  })
}

fn main() {
  for outline in Outline.all {
    every_path(outline)
    scope_of_everything(outline)
    for distinct_labels in [1, 2, 40] {
      for threshold in [0.0, 0.2] {
        families_of_versions(outline, distinct_labels, threshold)
        families_of_one_version(outline, distinct_labels, threshold)
        families_across_strangers(outline, distinct_labels, threshold)
      }
    }
  }
}
