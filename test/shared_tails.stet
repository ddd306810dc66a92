// Times exact families on the versions of a growing list, each of which has all the earlier ones.
import lookalike { Family }
import random
import ./support/checks { check, members }
import ./support/timing { indexed, timed }
import ./support/trees { cons_list }

// Tree k has k + 1 items, so its copy in a later tree j is j - k cells down.
fn check_versions(families: [Family<Text>], versions: Int, copies: Int) {
  check(families.size == versions - 10, "each version that's large enough, but the last, has one")
  check(families.sum(family => family.copies.size) == copies, "the copies add up")
  for at, family in families {
    tree = versions - 2 - at
    tails = List.filled_by(versions - tree, later => (tree + later, 2 * later))
    check(members(family) == tails, "a version is a tail of each later one")
    for found in family.copies {
      check(found.distance == 0.0, "a tail is an exact copy")
      check(found.missing.is_empty() and found.extra.is_empty(), "nothing is unshared")
    }
  }
}

fn lists_of_one_item() {
  (index, _) = indexed(List.filled_by(2000, tree => cons_list(tree + 1, depth: 0, _ => "item")))
  timed("lists of one item", 10s, () => check_versions(index.families(0.0, 20), 2000, 1_981_045))
}

fn lists_of_different_items() {
  versions = List.filled_by(1000, tree => cons_list(tree + 1, depth: 0, at => "v{tree - at}"))
  (index, _) = indexed(versions)
  timed("lists of many items", 10s, () => check_versions(index.families(0.0, 20), 1000, 490_545))
}

// Draws the items, how many each version adds, and the order of the trees.
fn drawn(seed: Int) {
  var rng = random.new(u64(seed))
  (step, labels) = (1 + rng.below(4), 1 + rng.below(50))
  var lengths = List.filled_by((1_000_000 / step).isqrt(), version => 10 + version * step)
  rng.shuffle(edit lengths)
  versions = lengths.map(length => cons_list(length, depth: 1, at => "v{(length - at) % labels}"))
  (index, indexing) = indexed(versions)
  expected = List.filled_by(lengths.size - 1, at => at + 1)
  for across_trees in [false, true] {
    timed("drawn versions (across trees: {across_trees})", indexing * 10, () => {
      families = index.families(0.0, 20, across_trees: across_trees)
      check(families.map(family => family.copies.size) == expected, "each longer list has a copy")
    })
  }
}

fn main() {
  for seed in 0..3 { drawn(seed) }
  lists_of_one_item()
  lists_of_different_items()
}
