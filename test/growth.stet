// Checks that the jobs which should take about as long as indexing a forest don't take far longer.
import lookalike { Index, Tree }
import random
import tasks

// Returns whether a job gives the right answer in time. The limit follows the machine's speed. A
// linear job needs a small part of it, and at these sizes a quadratic one needs several times more.
fn keeps_up(what: Str, trees: [Tree<Int>], job: fn(Index<Int>) -> Bool) -> Bool {
  start = Clock.monotonic()
  index = Index.new(trees)
  indexed = Clock.monotonic()
  limit = (indexed - start) * 50
  is_right = tasks.isolated(limits: tasks.Limits { cpu: :total(limit) }, () => job(index)) catch e {
    Console.print("FAILED: {what}, with a limit of {limit}: {e}")
    return false
  }

  verdict = if is_right { "ok" } else { "FAILED with a wrong answer" }
  Console.print("{verdict}: {what}, in {Clock.monotonic() - indexed} of {limit}")
  is_right
}

const nodes = 100_000

// Node 0 is the root, and each other node has an earlier one for its parent.
fn tree_of(labels: [Int], parent_of: fn(Int) -> Int) -> Tree<Int> {
  var children = List.filled(labels.size, List<Int>())
  for node in 1..labels.size { children[parent_of(node)].push(node) }
  Tree.new(0, node => labels[node], node => children[node])
}

fn rows_of_a_table() -> Bool {
  rows = tree_of(List.filled(nodes, 0), _ => 0)
  keeps_up("finding each row of a long table", [rows], index => {
    for row in 0..nodes - 1 {
      if index.subtree(0, [row])?.position != row + 1 { return false }
    }

    true
  })
}

type Outline = chain | nested_list | binary | tables | records | flat

fn Outline.parent_of(self, node: Int) -> Int {
  match self {
    :chain => node - 1
    :nested_list => (node - 1) / 2 * 2
    :binary => (node - 1) / 2
    :tables => if node <= 2 { 0 } else { 1 + node % 2 }
    :records => if node % 20 == 1 { 0 } else { (node - 1) / 20 * 20 + 1 }
    :flat => 0
  }
}

// A path costs its length, so of the deep trees this only visits the tops.
fn paths_lead_back(index: Index<Int>, path: [Int]) -> Bool {
  subtree = index.subtree(0, path) else return false
  if index.path(subtree) != path { return false }
  var child = path.list() + [0]
  while path.size < 12 and index.subtree(0, child) is not none {
    // allow(may-not-terminate): each call has a longer path, of at most 12 steps.
    if not paths_lead_back(index, child) { return false }
    child[path.size] += 1
  }

  true
}

fn every_path(outline: Outline) -> Bool {
  tree = tree_of(List.filled(nodes, 0), node => outline.parent_of(node))
  keeps_up("paths ({outline.name})", [tree], index => paths_lead_back(index, []))
}

// Two trees that differ only in the label of their last node.
fn two_versions(outline: Outline, distinct_labels: Int) -> List<Tree<Int>> {
  var rng = random.new(1)
  var labels = List.filled_by(nodes, _ => rng.below(distinct_labels))
  first = tree_of(labels, node => outline.parent_of(node))
  labels[nodes - 1] = if labels[nodes - 1] == 0 { 1 } else { 0 }
  [first, tree_of(labels, node => outline.parent_of(node))]
}

fn lists_that_end_differently() -> Bool {
  lists = two_versions(:nested_list, 40)
  keeps_up("two lists that end differently", lists, index => index.families(0.0, 10).is_empty())
}

fn main() -> u8 {
  var passed: List<Bool> = [rows_of_a_table(), lists_that_end_differently()]
  for outline in Outline.all { passed.push(every_path(outline)) }
  if passed.has(false) { 1 } else { 0 }
}
