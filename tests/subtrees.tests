import ./answers { as_answers, locations }
import ./model
import ./panics { expect_panic }
import ./samples { World, indexed }

test "a subtree doesn't match itself, its ancestors or its descendants" {
  index = indexed(["a(a(a(a(a(a)))))"])
  expect index.within(:subtree(try index.subtree(0, [0, 0])), each(0.0, 0.5, 1.0)).is_empty()
}

test "an ancestor that's near doesn't hide a match inside it" {
  index = indexed(["r(f(a) f(a))"])
  expect locations(index.within(:subtree(try index.subtree(0, [0])), 1.0)) == [(0, 3)]
}

test "a path that leads nowhere has no subtree" {
  index = indexed(["a(b(c) d)", "e"])
  expect index.subtree(each(-1, 2), []) is none
  expect index.subtree(0, [each(-1, 2)]) is none
  expect index.subtree(0, [0, 1]) is none and index.subtree(0, [1, 0]) is none
}

test "a path and a subtree lead to each other" (world: World) {
  roots = world.trees(3)
  index = world.index(roots)
  for place in model.places(roots, world.shape()) {
    subtree = try index.subtree(place.tree, place.path)
    expect subtree.tree == place.tree and subtree.position == place.position
    expect subtree.size == place.size
    expect index.path(subtree) == place.path
  }
}

test "a search for a subtree agrees with the model" (world: World, pick: u8) {
  roots = world.trees(5)
  index = world.index(roots)
  all = model.places(roots, world.shape())
  source = all[Int(pick) % all.size]
  subtree = try index.subtree(source.tree, source.path)
  others = model.apart_from(all, source)
  for threshold in [0.0, 0.2, 0.4, 0.7, 1.0] {
    expect as_answers(index.within(:subtree(subtree), threshold))
      == model.within(others, source.counts, threshold)
  }
}

type Call = within | nearest | nearest_none | path

test "a subtree that the index doesn't have is refused" {
  index = indexed(["a(b c)", "d"])
  other = indexed(["a(b(c) d)", "d", "e"])

  // One is too large, one too small, one is past its tree's end, and one's tree isn't there.
  foreign = each(
    try other.subtree(0, []),
    try indexed(["a(b)"]).subtree(0, []),
    try other.subtree(0, [1]),
    try other.subtree(2, []),
  )

  call = each(Call.all)
  expect_panic("the subtree is from another index", () => match call {
    :within => _ = index.within(:subtree(foreign), 0.5)
    :nearest => _ = index.nearest(:subtree(foreign), 1)
    :nearest_none => _ = index.nearest(:subtree(foreign), 0)
    :path => _ = index.path(foreign)
  })
}

test "an index takes another's subtree for its own, if their tree, position and size agree" {
  foreign = try indexed(["r(g(x) y)"]).subtree(0, [0])
  index = indexed(["m(f(a) f(a))"])
  expect foreign.position == 1 and foreign == index.subtree(0, [0])
  expect index.path(foreign) == [0]
  expect locations(index.within(:subtree(foreign), 0.0)) == [(0, 3)]
}
