import lookalike { Fragment, compare }
import ./samples { described, tree }

test "a copy isn't said to both lack and add a fragment, when a label is *" {
  comparison = compare(tree("f(* a)"), tree("f(a)"))
  extra = described(comparison.extra)
  expect described(comparison.missing).filter(line => extra.has(line)) == []
}

// These look like a blank, like nothing, like several labels or like a quoted one.
const awkward_labels: List<Text> = ["a", "*", "", " ", "a a", "a > a", "a > [a", `"*"`, `*" "*`]

test "different fragments never print alike" (drawn: Text) {
  var labels: List<Text?> = [none, some(drawn)], printed = Set<Text>()
  for label in awkward_labels { labels.push_unique(some(label)) }
  for a in labels {
    for b in labels {
      for c in labels {
        printed.add("{Fragment<Text> { ancestors: [a], siblings: [b, c] }}")
        printed.add("{Fragment<Text> { ancestors: [a, b], siblings: [c] }}")
      }
    }
  }

  expect printed.size == 2 * labels.size.pow(3)
}

test "only a label that could be misread is quoted" {
  fragment = Fragment<Text> { ancestors: [none, "*"], siblings: ["é+1", "Part 1", "", "a\nb"] }
  expect "{fragment}" == `* > "*" > [é+1 "Part 1" "" "a\nb"]`
}
