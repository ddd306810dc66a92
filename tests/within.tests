import lookalike { FragmentShape }
import ./answers { as_answers, described, distances, locations }
import ./model
import ./samples { World, indexed, parse, tree }

test "a copy is at distance 0 whatever is around it" {
  index = indexed(["f(a b)", "x(y f(a b) z)", "g(g(g(f(a b))))", "f(b a)"])
  matches = index.within(:tree(tree("f(a b)")), 0.0)
  expect locations(matches) == [(0, 0), (1, 2), (2, 3)]
  expect matches.all(found => found.missing.is_empty() and found.extra.is_empty())
}

test "a distance that equals the threshold is within it" {
  index = indexed(["a(a(e b) b x)"])
  query = tree("a(a(e b) b c)")
  expect locations(index.within(:tree(query), 8.0 / 26.0)) == [(0, 0)]
  expect index.within(:tree(query), 8.0 / 26.0 - 1e-15).is_empty()
}

test "6 unshared fragments of 20 are within 0.3" {
  index = indexed(["f(a a a b)"])
  query = tree("f(a a b b)")
  matches = index.within(:tree(query), 0.3)
  expect locations(matches) == [(0, 0)] and distances(matches) == [6.0 / 20.0]
  expect (matches[0].missing + matches[0].extra).sum(item => item.count) == 6
  expect index.within(:tree(query), 0.29).is_empty()
}

test "a match inside a larger match is left out, even if it's nearer" {
  index = indexed(["r(f(a b c d e g h))"])
  query = tree("f(a b c d e g h)")
  expect locations(index.within(:tree(query), 0.5)) == [(0, 1)]
  expect locations(index.within(:tree(query), 0.7)) == [(0, 0)]
}

test "fragments that the index has never seen count as missing" {
  matches = indexed(["f(a)"]).within(:tree(tree("f(a z)")), 0.7)
  expect matches.map(found => found.distance) == [0.6]
  expect described(matches[0].missing).has("1 of f > z > [* * *]")
  expect described(matches[0].extra) == ["1 of * > f > [* a *]", "1 of * > f > [a * *]"]
}

test "a threshold of 1 finds every whole tree" {
  expect locations(indexed(["a", "b(c d)"]).within(:tree(tree("z")), 1.0)) == [(1, 0), (0, 0)]
}

test "an empty index finds nothing" {
  expect indexed([]).within(:tree(tree("a")), each(0.0, 1.0)).is_empty()
}

test "a search agrees with comparing every subtree's counts" (world: World) {
  roots = world.trees(6)
  index = world.index(roots[1..])
  all = model.places(roots[1..], world.shape())
  query = model.counts(roots[0], world.shape())

  // A filter that's slightly off shows at a threshold that's exactly some subtree's distance.
  var thresholds = all.map(place => model.distance(query, place.counts)).sorted()
  thresholds.dedup()
  for threshold in thresholds.first_items(6).list() + [0.0, 0.5, 0.9, 1.0] {
    expect as_answers(index.within(:tree(roots[0].tree()), threshold))
      == model.within(all, query, threshold)
  }
}

test "a search among larger trees agrees with the model" {
  world = World { seed: each(1, 2, 3), ancestors: each(2, 3), siblings: 3, labels: 2 }
  roots = world.trees(5, max_size: 200)
  index = world.index(roots)
  all = model.places(roots, world.shape())
  for root in roots {
    query = model.counts(root, world.shape())
    for threshold in [0.1, 0.6] {
      expect as_answers(index.within(:tree(root.tree()), threshold))
        == model.within(all, query, threshold)
    }
  }
}

// The counts are on either side of what 8 and 16 bits can hold.
test "a fragment that's repeated very many times is counted in full" {
  items = each(255, 256, 257, 300, 600, 65_536, 66_000)
  list = "u({"i ".repeat(items)})"
  longer = "u({"i ".repeat(items + 1)})"
  index = indexed(["p({list})", longer])
  expect locations(index.within(:tree(tree(list)), 0.0)) == [(0, 1)]

  matches = index.within(:subtree(try index.subtree(0, [0])), 0.1)
  expect locations(matches) == [(1, 0)]
  expect matches[0].distance == 2.0 / F64(4 * items + 6)
  expect described(matches[0].extra) == ["1 of * > u > [i i i]", "1 of u > i > [* * *]"]
}

test "a search among tables agrees with the model" {
  row = "r(c c d) "
  tables = ["t({row.repeat(260)})", "t({row.repeat(130)})", "t({row.repeat(250)} r(c) h)"]
  roots = tables.map(text => parse(text))
  all = model.places(roots, FragmentShape {})
  query = each(0..3)
  for threshold in [0.0, 0.05, 0.35] {
    expect as_answers(indexed(tables).within(:tree(roots[query].tree()), threshold))
      == model.within(all, model.counts(roots[query], FragmentShape {}), threshold)
  }
}
