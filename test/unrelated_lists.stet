// Times families on many nested lists that share little but the links between their cells.
import lookalike { Tree, compare }
import random
import ./support/checks { check, is_one_family }
import ./support/timing { indexed, timed }
import ./support/trees { cons_list }

fn lists_of_leaves() {
  var lists = List.filled_by(10_000, tree => cons_list(100, depth: 0, at => "t{tree}v{at}"))
  (unrelated, _) = indexed(lists)
  for threshold in [0.2, 0.3] {
    timed("lists of leaves, within {threshold}", 10s, () => {
      check(unrelated.families(threshold, 20).is_empty(), "no two lists are near")
    })
  }

  lists.push(cons_list(100, depth: 0, at => if at == 0 { "x" } else { "t0v{at}" }))
  (all, _) = indexed(lists)
  for threshold in [0.2, 0.3] {
    timed("those and a changed list, within {threshold}", 10s, () => {
      families = all.families(threshold, 20)
      check(is_one_family(families, [(0, 0), (10_000, 0)], 4.0 / 501.0), "a changed list is found")
    })
  }
}

// An item is a leaf under `depth` nodes that every item has, so deeper ones make lists nearer.
fn list_of(length: Size, depth: Size, number: Int) -> Tree<Text> {
  cons_list(length, depth, at => "t{number}v{at}")
}

// Draws the lists' lengths and their order. A tenth of them are there twice. The thresholds are
// parts of the distance of the shortest, which are the nearest.
fn drawn(seed: Int) {
  var rng = random.new(u64(seed))
  (depth, usual) = (seed % 3, 30 + rng.below(200))
  count = 1_200_000 / (usual * (2 + depth))
  var lists = List.filled_by(count, number => list_of(10 + rng.below(2 * usual), depth, number))
  lists.append(copy lists[..count / 10])
  rng.shuffle(edit lists)
  (index, indexing) = indexed(lists)
  shortest = 19.ceil_div(2 + depth)
  apart = compare(list_of(shortest, depth, 0), list_of(shortest, depth, 1)).distance
  for part in [0.3, 0.5, 0.85] {
    timed("drawn lists, within {part * apart}", indexing * 20, () => {
      families = index.families(part * apart, 20, across_trees: seed % 2 == 1)
      copies = families.map(family => family.copies.size)
      check(copies == List.filled(count / 10, 1), "just the repeats pair")
    })
  }
}

fn main() {
  for seed in 0..3 { drawn(seed) }
  lists_of_leaves()
}
