// Times families across trees, where another tree's copies are ineligible or too small.
import lookalike { Distance }
import random
import ./support/checks { check, is_one_family }
import ./support/timing { ample, indexed, timed }
import ./support/trees { Outline, node, parse, parse_all }

const orders = [[0, 1, 2], [0, 2, 1], [1, 0, 2], [1, 2, 0], [2, 0, 1], [2, 1, 0]]

fn record(prefix: Str, fields: Size) -> Text { node("rec", fields, at => "{prefix}{at}") }

fn records(label: Str, count: Size, fields: Size) -> Text {
  node(label, count, _ => record("f", fields))
}

// Expects a family of exact copies at these locations, or none if there are no locations.
fn search_outside_gen(trees: [Text], locations: [(Int, Int)]) {
  (index, _) = indexed(parse_all(trees))
  scope = index.scope((_, label) => if label == "gen" { :shut_out } else { :accept })
  timed("copies that are shut out", 10s, () => {
    families = index.families(0.2, 20, scope, across_trees: true)
    if locations.is_empty() {
      check(families.is_empty(), "gen has no copies")
    } else {
      check(is_one_family(families, locations, 0.0), "one eligible copy makes a family")
    }
  })
}

fn copies_that_are_shut_out() {
  trees: List<Text> = [record("g", 19), records("gen", 50_000, 20), records("m", 50_000, 20)]
  for order in orders { search_outside_gen(order.map(at => trees[at]), []) }

  locations = List.filled_by(50_000, at => (2, 1 + 21 * at)) + [(3, 0)]
  search_outside_gen(trees + [record("f", 20)], locations)
}

// Each record has a field of its own, so they're near copies, and not exact ones.
fn records_whose_other_tree_is_shut_out(threshold: Distance) {
  labels = List.filled_by(800_000, at => if at % 20 == 0 { -at } else { at % 20 })
  log = Outline.records.tree(labels)
  (index, indexing) = indexed([log, log])
  timed("families within {threshold} across a tree that's shut out", indexing * ample, () => {
    scope = index.scope((subtree, _) => if subtree.tree == 0 { :accept } else { :shut_out })
    families = index.families(threshold, 1, scope, across_trees: true)
    check(families.is_empty(), "a shut-out tree has no copies")
  })
}

fn copies_that_are_too_small() {
  trees = [record("g", 19), records("m", 20_000, 19), records("n", 20_000, 18)]
  for order in orders {
    (index, _) = indexed(order.map(at => parse(trees[at])))
    timed("copies that are too small", 10s, () => {
      families = index.families(0.2, 20, across_trees: true)
      check(families.is_empty(), "records of 19 nodes are no copies")
    })
  }
}

// Each has a field of its own, so they're near copies, and not exact ones.
fn numbered(number: Int, fields: Size) -> Text {
  node("rec", fields, at => if at == fields - 1 { "id{number}" } else { "f{at}" })
}

// Draws how many trees the copies that can't count are spread over, and the order of the trees.
// Those copies are mixed with unrelated records of their size, and with wrappers, which do count.
fn drawn(seed: Int) {
  var rng = random.new(u64(seed))
  (others, are_too_small) = (1 + rng.below(200), seed % 2 == 0)
  fields = if are_too_small { 18 } else { 19 }
  var trees = List.filled_by(others, tree => node("n", 60_000 / others, at => match rng.below(3) {
    0 => numbered(at, fields)
    1 => "wrapper{tree}_{at}({numbered(at, fields)})"
    else => record("t{tree}r{at}f", fields)
  }))

  own = rng.below(others + 1)
  trees.insert(own, node("m", 40_000, at => numbered(at, 19)))
  (index, indexing) = indexed(parse_all(trees))

  // A record's first field comes just after it.
  var copies = Set<(Int, Int)>()
  _ = index.scope((subtree, label) => {
    if label == "f0" and subtree.tree != own { copies.add((subtree.tree, subtree.position - 1)) }
    :accept
  })

  scope = index.scope((subtree, _) => {
    if not are_too_small and copies.has((subtree.tree, subtree.position)) {
      :pass_over
    } else {
      :accept
    }
  })

  timed("drawn copies that can't count", indexing * 15, () => {
    families = index.families(0.2, 20, scope, across_trees: true)
    check(families.is_empty(), "no copy in another tree counts")
  })
}

fn main() {
  for seed in 0..4 { drawn(seed) }
  copies_that_are_shut_out()
  for threshold in [0.0, 0.2, 1.0] { records_whose_other_tree_is_shut_out(threshold) }
  copies_that_are_too_small()
}
