// Times families on many nested lists that share little but the links between their cells.
import ./searches { check, indexed, is_one_family, list }

fn lists_of_leaves() {
  var lists = List.filled_by(10_000, tree => list(100, at => "t{tree}v{at}"))
  var forest = indexed(lists)
  for threshold in [0.2, 0.3] {
    check(forest.families(threshold, 10s).is_empty(), "no two lists are near")
  }

  lists.push(list(100, at => if at == 0 { "x" } else { "t0v{at}" }))
  forest = indexed(lists)
  for threshold in [0.2, 0.3] {
    families = forest.families(threshold, 10s)
    check(is_one_family(families, [(0, 0), (10_000, 0)], 4.0 / 501.0), "a changed list is found")
  }
}

fn main() { lists_of_leaves() }
