// Times families on tables whose records have some constant parts, but are far apart.
import ./searches { check, indexed, is_one_family, node }

// Any two are 0.54 apart.
fn record(number: Int) -> Text {
  node("obj", 10, key => if key < 3 { "k{key}(same)" } else { "k{key}(v{number})" })
}

fn log_of_records(count: Size, threshold: F64) {
  log = node("arr", count, record)
  check(indexed([log]).families(threshold, 10s).is_empty(), "no two records are near")

  changed = record(0).replace("k9(v0)", "k9(x)")
  families = indexed([log, changed]).families(threshold, 10s)
  check(is_one_family(families, [(0, 1), (1, 0)], 1.0 / 13.0), "a changed record is found")
}

fn table_of_rows() {
  rows = node("table", 100_000, row => node("tr", 7, cell => "td(span(r{row}c{cell}))"))
  check(indexed([rows]).families(0.3, 10s).is_empty(), "no two rows are near")
}

fn main() {
  log_of_records(200_000, 0.2)
  log_of_records(100_000, 0.3)
  table_of_rows()
}
