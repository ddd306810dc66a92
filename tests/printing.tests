import lookalike { compare }
import ./samples { described, tree }

test "a copy isn't said to both lack and add a fragment, when a label is *" {
  comparison = compare(tree("f(* a)"), tree("f(a)"))
  extra = described(comparison.extra)
  expect described(comparison.missing).filter(line => extra.has(line)) == []
}
