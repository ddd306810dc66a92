// Times families on many records, which are far apart or else repeated exactly.
import lookalike { Distance, compare }
import random
import ./support/checks { check, is_one_family }
import ./support/timing { ample, indexed, timed }
import ./support/trees { Outline, node, parse, parse_all }

// Any two are 0.54 apart.
fn record(number: Int) -> Text {
  node("obj", 10, key => if key < 3 { "k{key}(same)" } else { "k{key}(v{number})" })
}

fn log_of_records(count: Size, threshold: Distance) {
  log = node("arr", count, record)
  (alone, _) = indexed([parse(log)])
  timed("a log of records, within {threshold}", 10s, () => {
    check(alone.families(threshold, 20).is_empty(), "no two records are near")
  })

  (both, _) = indexed(parse_all([log, record(0).replace("k9(v0)", "k9(x)")]))
  timed("the log and a changed record", 10s, () => {
    families = both.families(threshold, 20)
    check(is_one_family(families, [(0, 1), (1, 0)], 1.0 / 13.0), "a changed record is found")
  })
}

fn table_of_rows() {
  rows = node("table", 100_000, row => node("tr", 7, cell => "td(span(r{row}c{cell}))"))
  (index, _) = indexed([parse(rows)])
  timed("a table of rows", 10s, () => {
    check(index.families(0.3, 20).is_empty(), "no two rows are near")
  })
}

// Each record is its number's digits, and is there twice. In a small base, no fragment is rare.
fn duplicated_records(base: Int) {
  pairs = 20_000
  records = List.filled_by(2 * pairs, at => {
    var digits = List.filled(20, 0), rest = at % pairs
    for edit digit in digits {
      digit = rest % base
      rest /= base
    }

    Outline.flat.tree(digits.reversed())
  })

  (index, indexing) = indexed(records)
  timed("exact families of records in base {base}", indexing * ample, () => {
    listed = index.families(0.0, 10).sum(family => 1 + family.copies.size)
    check(listed == records.size, "every record is in a family")
  })
}

// Draws how many fields are constant and how many aren't, and the order of the trees. Records come
// in three sizes, and a tenth of them are there twice. The threshold is most of the way to the
// distance of the smallest, which are the nearest.
fn drawn(seed: Int) {
  var rng = random.new(u64(seed))
  (constant, own) = (2 + rng.below(4), 8 + rng.below(3))
  var records = List.filled_by(60_000, number => {
    node("obj", constant + own + number % 3, key => {
      if key < constant { "k{key}(same)" } else { "k{key}(v{number})" }
    })
  })

  threshold = 0.85 * compare(parse(records[0]), parse(records[3])).distance
  records.append(copy records[..6000])
  rng.shuffle(edit records)
  (index, indexing) = indexed(parse_all(records))
  timed("drawn records, within {threshold}", indexing * 4, () => {
    families = index.families(threshold, 20, across_trees: seed % 2 == 1)
    copies = families.map(family => family.copies.size)
    check(copies == List.filled(6000, 1), "just the repeats pair")
  })
}

fn main() {
  for seed in 0..3 { drawn(seed) }
  log_of_records(200_000, 0.2)
  log_of_records(100_000, 0.3)
  table_of_rows()
  for base in [2, 100_000] { duplicated_records(base) }
}
