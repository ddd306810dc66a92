// Times families across trees, where another tree's copies are ineligible or too small.
import lookalike { Family }
import ./searches { check, indexed, is_one_family, node }

const orders = [[0, 1, 2], [0, 2, 1], [1, 0, 2], [1, 2, 0], [2, 0, 1], [2, 1, 0]]

fn record(prefix: Str, fields: Size) -> Text { node("rec", fields, at => "{prefix}{at}") }

fn records(label: Str, count: Size, fields: Size) -> Text {
  node(label, count, _ => record("f", fields))
}

fn families_outside_gen(trees: [Text]) -> List<Family<Text>> {
  forest = indexed(trees)
  scope = forest.index.scope((_, label) => if label == "gen" { :shut_out } else { :accept })
  forest.families(0.2, 10s, scope, across_trees: true)
}

fn copies_that_are_shut_out() {
  trees: List<Text> = [record("g", 19), records("gen", 50_000, 20), records("m", 50_000, 20)]
  for order in orders {
    check(families_outside_gen(order.map(at => trees[at])).is_empty(), "gen has no copies")
  }

  families = families_outside_gen(trees + [record("f", 20)])
  places = List.filled_by(50_000, at => (2, 1 + 21 * at)) + [(3, 0)]
  check(is_one_family(families, places, 0.0), "one eligible copy makes a family")
}

fn copies_that_are_too_small() {
  trees = [record("g", 19), records("m", 20_000, 19), records("n", 20_000, 18)]
  for order in orders {
    families = indexed(order.map(at => trees[at])).families(0.2, 10s, across_trees: true)
    check(families.is_empty(), "records of 19 nodes are no copies")
  }
}

fn main() {
  copies_that_are_shut_out()
  copies_that_are_too_small()
}
