// Times families across trees, where another tree's copies are ineligible or too small.
import lookalike { Family }
import random
import ./searches { check, indexed, is_one_family, node }

const orders = [[0, 1, 2], [0, 2, 1], [1, 0, 2], [1, 2, 0], [2, 0, 1], [2, 1, 0]]

fn record(prefix: Str, fields: Size) -> Text { node("rec", fields, at => "{prefix}{at}") }

fn records(label: Str, count: Size, fields: Size) -> Text {
  node(label, count, _ => record("f", fields))
}

fn families_outside_gen(trees: [Text]) -> List<Family<Text>> {
  forest = indexed(trees)
  scope = forest.index.scope((_, label) => if label == "gen" { :shut_out } else { :accept })
  forest.families(0.2, 10s, scope, across_trees: true)
}

fn copies_that_are_shut_out() {
  trees: List<Text> = [record("g", 19), records("gen", 50_000, 20), records("m", 50_000, 20)]
  for order in orders {
    check(families_outside_gen(order.map(at => trees[at])).is_empty(), "gen has no copies")
  }

  families = families_outside_gen(trees + [record("f", 20)])
  places = List.filled_by(50_000, at => (2, 1 + 21 * at)) + [(3, 0)]
  check(is_one_family(families, places, 0.0), "one eligible copy makes a family")
}

fn copies_that_are_too_small() {
  trees = [record("g", 19), records("m", 20_000, 19), records("n", 20_000, 18)]
  for order in orders {
    families = indexed(order.map(at => trees[at])).families(0.2, 10s, across_trees: true)
    check(families.is_empty(), "records of 19 nodes are no copies")
  }
}

// Each has a field of its own, so they're near copies, and not exact ones.
fn numbered(number: Int, fields: Size) -> Text {
  node("rec", fields, at => if at == fields - 1 { "id{number}" } else { "f{at}" })
}

// Draws how many trees the copies that can't count are spread over, and the order of the trees.
// Those copies are mixed with unrelated records of their size, and with wrappers, which do count.
fn drawn(seed: Int) {
  var rng = random.new(u64(seed))
  (others, are_too_small) = (1 + rng.below(200), seed % 2 == 0)
  fields = if are_too_small { 18 } else { 19 }
  var trees = List.filled_by(others, tree => node("n", 60_000 / others, at => match rng.below(3) {
    0 => numbered(at, fields)
    1 => "wrapper{tree}_{at}({numbered(at, fields)})"
    else => record("t{tree}r{at}f", fields)
  }))

  own = rng.below(others + 1)
  trees.insert(own, node("m", 40_000, at => numbered(at, 19)))
  forest = indexed(trees)

  // A record's first field comes just after it.
  var copies = Set<(Int, Int)>()
  _ = forest.index.scope((subtree, label) => {
    if label == "f0" and subtree.tree != own { copies.add((subtree.tree, subtree.position - 1)) }
    :accept
  })

  scope = forest.index.scope((subtree, _) => {
    if not are_too_small and copies.has((subtree.tree, subtree.position)) {
      :pass_over
    } else {
      :accept
    }
  })

  families = forest.families(0.2, forest.took * 15, scope, across_trees: true)
  check(families.is_empty(), "no copy in another tree counts")
}

fn main() {
  for seed in 0..4 { drawn(seed) }
  copies_that_are_shut_out()
  copies_that_are_too_small()
}
