import ./answers { as_answers, locations }
import ./model
import ./samples { World, indexed, tree }

test "the nearest come first, and only as many as were asked for" {
  index = indexed(["f(a x y z)", "f(a b c d)", "f(a b c z)"])
  query = tree("f(a b c d)")
  expect locations(index.nearest(:tree(query), 2)) == [(1, 0), (2, 0)]
  expect locations(index.nearest(:tree(query), 9)) == [(1, 0), (2, 0), (0, 0)]
  expect index.nearest(:tree(query), 0).is_empty()
}

test "ties go to the larger subtree, and then to the earlier one" {
  index = indexed(["f(a b c)", "f(b c d)", "f(a b c d e g)"])
  query = tree("f(a b c d)")
  matches = index.within(:tree(query), 0.5)
  expect locations(matches) == [(2, 0), (0, 0), (1, 0)]
  expect matches.all(found => found.distance == 1.0 / 3.0)
  expect locations(index.nearest(:tree(query), 2)) == [(2, 0), (0, 0)]
}

test "an exact copy isn't displaced by its parent, or reported along with it" {
  index = indexed(["r(f(a b c d e g h))"])
  expect locations(index.nearest(:tree(tree("f(a b c d e g h)")), 5)) == [(0, 1)]
}

test "a subtree that shares nothing isn't near" {
  expect indexed(["a(b)", "c"]).nearest(:tree(tree("z")), 3).is_empty()
}

// The two lists have just their first fragment in common.
test "a subtree that shares one fragment of very many is near" {
  items = each(10, 100, 100_000)
  matches = indexed(["u(a {"x ".repeat(items)})"]).nearest(:tree(tree("u(a(b) y)")), 3)
  expect locations(matches) == [(0, 0)]
  expect matches[0].distance == F64(2 * items + 11) / F64(2 * items + 13)
}

test "the nearest to a tree agree with the model" (world: World) {
  roots = world.trees(6)
  index = world.index(roots[1..])
  all = model.places(roots[1..], world.shape())
  query = model.counts(roots[0], world.shape())
  for count in [1, 3, 1000] {
    expect as_answers(index.nearest(:tree(roots[0].tree()), count))
      == model.nearest(all, query, count)
  }
}

test "the nearest to a subtree agree with the model" (world: World, pick: u8) {
  roots = world.trees(5)
  index = world.index(roots)
  all = model.places(roots, world.shape())
  source = all[Int(pick) % all.size]
  subtree = try index.subtree(source.tree, source.path)
  others = model.apart_from(all, source)
  for count in [1, 3, 1000] {
    expect as_answers(index.nearest(:subtree(subtree), count))
      == model.nearest(others, source.counts, count)
  }
}
