// Checks that the jobs which should take about as long as indexing a forest don't take far longer.
import lookalike { Distance, Index, Tree }
import random
import tasks

// Returns whether a job gives the right answer in time. The limit follows the machine's speed, and
// each job should need less than a tenth of it.
fn keeps_up(what: Str, trees: [Tree<Int>], job: fn(Index<Int>) -> Bool) -> Bool {
  start = Clock.monotonic()
  index = Index.new(trees)
  indexed = Clock.monotonic()
  limit = (indexed - start) * 50
  is_right = tasks.isolated(limits: tasks.Limits { cpu: :total(limit) }, () => job(index)) catch e {
    Console.print("FAILED: {what}, with a limit of {limit}: {e}")
    return false
  }

  verdict = if is_right { "ok" } else { "FAILED with a wrong answer" }
  Console.print("{verdict}: {what}, in {Clock.monotonic() - indexed} of {limit}")
  is_right
}

const nodes = 100_000

// Node 0 is the root, and each other node has an earlier one for its parent.
fn tree_of(labels: [Int], parent_of: fn(Int) -> Int) -> Tree<Int> {
  var children = List.filled(labels.size, List<Int>())
  for node in 1..labels.size { children[parent_of(node)].push(node) }
  Tree.new(0, node => labels[node], node => children[node])
}

fn rows_of_a_table() -> Bool {
  rows = tree_of(List.filled(nodes, 0), _ => 0)
  keeps_up("finding each row of a long table", [rows], index => {
    for row in 0..nodes - 1 {
      if index.subtree(0, [row])?.position != row + 1 { return false }
    }

    true
  })
}

type Outline = chain | nested_list | binary | tables | records | flat

fn Outline.parent_of(self, node: Int) -> Int {
  match self {
    :chain => node - 1
    :nested_list => (node - 1) / 2 * 2
    :binary => (node - 1) / 2
    :tables => if node <= 2 { 0 } else { 1 + node % 2 }
    :records => if node % 20 == 1 { 0 } else { (node - 1) / 20 * 20 + 1 }
    :flat => 0
  }
}

// A path costs its length, so of the deep trees this only visits the tops.
fn paths_lead_back(index: Index<Int>, path: [Int]) -> Bool {
  subtree = index.subtree(0, path) else return false
  if index.path(subtree) != path { return false }
  var child = path.list() + [0]
  while path.size < 12 and index.subtree(0, child) is not none {
    // allow(may-not-terminate): each call has a longer path, of at most 12 steps.
    if not paths_lead_back(index, child) { return false }
    child[path.size] += 1
  }

  true
}

fn every_path(outline: Outline) -> Bool {
  tree = tree_of(List.filled(nodes, 0), node => outline.parent_of(node))
  keeps_up("paths ({outline.name})", [tree], index => paths_lead_back(index, []))
}

// Two trees that differ only in the label of their last node.
fn two_versions(outline: Outline, distinct_labels: Int) -> List<Tree<Int>> {
  var rng = random.new(1)
  var labels = List.filled_by(nodes, _ => rng.below(distinct_labels))
  first = tree_of(labels, node => outline.parent_of(node))
  labels[nodes - 1] = if labels[nodes - 1] == 0 { 1 } else { 0 }
  [first, tree_of(labels, node => outline.parent_of(node))]
}

fn lists_that_end_differently() -> Bool {
  lists = two_versions(:nested_list, 40)
  keeps_up("two lists that end differently", lists, index => index.families(0.0, 10).is_empty())
}

fn families_of_versions(outline: Outline, distinct_labels: Int, threshold: Distance) -> Bool {
  what = "families within {threshold} ({outline.name}, {distinct_labels} labels)"
  keeps_up(what, two_versions(outline, distinct_labels), index => {
    is_whole = index.families(threshold, 10).any(family => family.center.size == nodes)
    is_whole == (threshold > 0.0)
  })
}

fn scope_of_everything(outline: Outline) -> Bool {
  keeps_up("making a scope ({outline.name})", two_versions(outline, 40), index => {
    var tested = 0
    _ = index.scope((_, _) => {
      tested += 1
      :accept
    })

    tested == 2 * nodes
  })
}

// Nearly every eligible subtree has a copy that isn't, which settles nothing.
fn families_of_one_version(outline: Outline, distinct_labels: Int, threshold: Distance) -> Bool {
  what = "families within {threshold} in a scope ({outline.name}, {distinct_labels} labels)"
  var trees = two_versions(outline, distinct_labels)
  trees.push(trees[0])
  keeps_up(what, trees, index => {
    scope = index.scope((subtree, _) => if subtree.tree == 0 { :accept } else { :pass_over })
    index.families(threshold, 10, scope).all(family => {
      family.center.tree == 0 and family.copies.all(found => found.subtree.tree == 0)
    })
  })
}

// With few labels, each tree is full of its own copies, which settle nothing.
fn families_across_strangers(outline: Outline, distinct_labels: Int, threshold: Distance) -> Bool {
  what = "families within {threshold} across trees ({outline.name}, {distinct_labels} labels)"
  var rng = random.new(1)
  trees = List.filled_by(2, tree => {
    labels = List.filled_by(nodes, _ => tree * distinct_labels + rng.below(distinct_labels))
    tree_of(labels, node => outline.parent_of(node))
  })

  keeps_up(what, trees, index => index.families(threshold, 1, across_trees: true).is_empty())
}

// Each record has a field of its own, so they're near copies, and not exact ones.
fn records_whose_other_tree_is_shut_out(threshold: Distance) -> Bool {
  labels = List.filled_by(8 * nodes, node => if node % 20 == 0 { -node } else { node % 20 })
  records = tree_of(labels, node => Outline.records.parent_of(node))
  keeps_up(
    "families within {threshold} across a tree that's shut out",
    [records, records],
    index => {
      scope = index.scope((subtree, _) => if subtree.tree == 0 { :accept } else { :shut_out })
      index.families(threshold, 1, scope, across_trees: true).is_empty()
    },
  )
}

fn repeats_in_a_focus() -> Bool {
  keeps_up("a focus that repeats one tree", two_versions(:flat, 1), index => {
    families = index.families(0.2, 10, focus: List.filled(5_000_000, 1))
    families.size == 1 and families[0].center.tree == 1
  })
}

// Each record is its number's digits, and is there twice. In a small base, no fragment is rare.
fn duplicated_records(base: Int) -> Bool {
  pairs = 20_000
  records = List.filled_by(2 * pairs, at => {
    var digits = List.filled(20, 0), rest = at % pairs
    for edit digit in digits {
      digit = rest % base
      rest /= base
    }

    tree_of(digits.reversed(), _ => 0)
  })

  keeps_up("exact families of records in base {base}", records, index => {
    index.families(0.0, 10).sum(family => 1 + family.copies.size) == records.size
  })
}

fn main() -> u8 {
  var passed: List<Bool> = [rows_of_a_table(), lists_that_end_differently(), repeats_in_a_focus()]
  for outline in Outline.all {
    passed.push(every_path(outline))
    passed.push(scope_of_everything(outline))
    for distinct_labels in [1, 2, 40] {
      for threshold in [0.0, 0.2] {
        passed.push(families_of_versions(outline, distinct_labels, threshold))
        passed.push(families_of_one_version(outline, distinct_labels, threshold))
        passed.push(families_across_strangers(outline, distinct_labels, threshold))
      }
    }
  }

  for threshold in [0.0, 0.2, 1.0] { passed.push(records_whose_other_tree_is_shut_out(threshold)) }
  for base in [2, 100_000] { passed.push(duplicated_records(base)) }
  if passed.has(false) { 1 } else { 0 }
}
