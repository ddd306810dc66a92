// Times families on tables whose records have some constant parts, but are far apart.
import random
import ./searches { check, distance, indexed, is_one_family, node }

// Any two are 0.54 apart.
fn record(number: Int) -> Text {
  node("obj", 10, key => if key < 3 { "k{key}(same)" } else { "k{key}(v{number})" })
}

fn log_of_records(count: Size, threshold: F64) {
  log = node("arr", count, record)
  check(indexed([log]).families(threshold, 10s).is_empty(), "no two records are near")

  changed = record(0).replace("k9(v0)", "k9(x)")
  families = indexed([log, changed]).families(threshold, 10s)
  check(is_one_family(families, [(0, 1), (1, 0)], 1.0 / 13.0), "a changed record is found")
}

fn table_of_rows() {
  rows = node("table", 100_000, row => node("tr", 7, cell => "td(span(r{row}c{cell}))"))
  check(indexed([rows]).families(0.3, 10s).is_empty(), "no two rows are near")
}

// Draws how many fields are constant and how many aren't, and the order of the trees. Records come
// in three sizes, and a tenth of them are there twice. The threshold is most of the way to the
// distance of the smallest, which are the nearest.
fn drawn(seed: Int) {
  var rng = random.new(u64(seed))
  (constant, own) = (2 + rng.below(4), 8 + rng.below(3))
  var records = List.filled_by(60_000, number => {
    node("obj", constant + own + number % 3, key => {
      if key < constant { "k{key}(same)" } else { "k{key}(v{number})" }
    })
  })

  threshold = 0.85 * distance(records[0], records[3])
  records.append(copy records[..6000])
  rng.shuffle(edit records)
  forest = indexed(records)
  families = forest.families(threshold, forest.took * 4, across_trees: seed % 2 == 1)
  check(families.map(family => family.copies.size) == List.filled(6000, 1), "just the repeats pair")
}

fn main() {
  for seed in 0..3 { drawn(seed) }
  log_of_records(200_000, 0.2)
  log_of_records(100_000, 0.3)
  table_of_rows()
}
