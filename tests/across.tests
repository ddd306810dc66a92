import ./answers { as_kin, distances, members }
import ./model { Place }
import ./panics { expect_panic }
import ./samples { Judge, Node, SmallWidth, Tenths, World, functions, indexed }

test "a family within one tree is left out" {
  index = indexed(["m(g(x y) g(x y) fn(a b))", "n(fn(a b) z)"])
  threshold = each(0.0, 0.2)
  expect members(index.families(threshold, 3, across_trees: true)) == [[(0, 7), (1, 1)]]
  expect members(index.families(threshold, 3)) == [[(0, 1), (0, 4)], [(0, 7), (1, 1)]]
}

test "copies within one tree don't hide a part that another tree shares" {
  index = indexed(["m(cls(fn(a b) x) cls(fn(a b) x))", "fn(a b)"])
  threshold = each(0.0, 0.2)
  families = index.families(threshold, 3, across_trees: true)
  expect members(families) == [[(0, 2), (0, 7), (1, 0)]]
  expect distances(families[0].copies) == [0.0, 0.0]
  expect members(index.families(threshold, 3)) == [[(0, 1), (0, 6)], [(1, 0), (0, 2), (0, 7)]]
}

test "in a focus, the part that another tree shares is found only across trees" {
  index = indexed(["m(cls(fn(a b) x) cls(fn(a b) x))", "fn(a b)"])
  expect members(index.families(0.2, 3, focus: [0])) == [[(0, 1), (0, 6)]]
  expect members(index.families(0.2, 3, focus: [0], across_trees: true))
    == [[(0, 2), (0, 7), (1, 0)]]
}

test "the copy in another tree has to be near enough and large enough" {
  index = indexed(["m(fn(a b c d) fn(a b c d))", "fn(a b c)"])
  families = index.families(0.4, 3, across_trees: true)
  expect members(families) == [[(0, 1), (0, 6), (1, 0)]]
  expect distances(families[0].copies) == [0.0, 1.0 / 3.0]
  expect index.families(0.3, 3, across_trees: true).is_empty()
  expect index.families(0.4, 5, across_trees: true).is_empty()
}

test "the copy in another tree has to be eligible" {
  index = indexed(["m(fn(a b) fn(a b))", "gen(fn(a b))"])
  threshold = each(0.0, 0.2)
  expect members(index.families(threshold, 3, across_trees: true)) == [[(0, 1), (0, 4), (1, 1)]]
  expect index.families(threshold, 3, index.scope(functions), across_trees: true).is_empty()
}

const focus_trees: List<Str> = ["m(g(x y) g(x y) fn(a b))", "n(fn(a b) fn(a b))"]

test "the copy in another tree needn't be focused" {
  index = indexed(focus_trees)
  expect members(index.families(0.0, 3, focus: [0], across_trees: true))
    == [[(0, 7), (1, 1), (1, 4)]]
  expect members(index.families(0.0, 3, focus: [1], across_trees: true))
    == [[(1, 1), (0, 7), (1, 4)]]
  expect index.families(0.0, 3, focus: [], across_trees: true).is_empty()
}

test "a focus that names no tree is refused across trees too" {
  index = indexed(focus_trees)
  expect_panic("the focus names a tree that isn't in the index", () => {
    _ = index.families(0.0, 3, focus: [2], across_trees: true)
  })
}

test "fewer than two trees have no families across trees" {
  index = each(indexed(["m(fn(a b) fn(a b))"]), indexed([]))
  expect index.families(each(0.0, 0.2, 1.0), each(1, 3), across_trees: true).is_empty()
}

// 0:1 is near 0:9, but has no copy in another tree, so 0:5 inside it has become a center.
test "a copy in the center's own tree is left out if it's around an earlier center" {
  index = indexed(["m(fn(a b c g(x y z)) fn(a b c))", "fn(a b)", "g(x y z)"])
  expect members(index.families(0.52, 3, across_trees: true))
    == [[(0, 5), (2, 0)], [(0, 9), (1, 0)]]
}

test "a larger subtree that got no family is otherwise still a copy" {
  index = indexed(["m(fn(a b c g(x y z)) fn(a b c))", "fn(a b)"])
  expect members(index.families(0.52, 3, across_trees: true)) == [[(0, 9), (1, 0), (0, 1)]]
}

test "a copy that ends just before an earlier center isn't left out" {
  index = indexed(["m(fn(a b c d) g(x y z) fn(a b c))", "fn(a b)", "g(x y z)"])
  expect members(index.families(0.45, 3, across_trees: true))
    == [[(0, 6), (2, 0)], [(0, 10), (0, 1), (1, 0)]]
}

test "a copy that's left out doesn't hide the copies inside it" {
  index = indexed(["m(fn(a b c g(x y z) fn(a b)) fn(a b c))", "fn(a b)", "g(x y z)"])
  expect members(index.families(0.65, 3, across_trees: true))
    == [[(0, 5), (2, 0)], [(0, 12), (0, 9), (1, 0)]]
}

test "families across trees agree with the model" (
  world: World,
  tenths: Tenths,
  min_size: SmallWidth,
  are_tall: Bool,
) {
  roots = world.modules(are_tall)
  index = world.index(roots)
  all = model.places(roots, world.shape())
  for threshold in [0.0, F64(tenths) / 10.0] {
    expect as_kin(index.families(threshold, min_size, across_trees: true))
      == model.families(all, threshold, min_size, across_trees: true)
  }
}

test "families across trees, with a scope and a focus, agree with the model" (
  world: World,
  judge: Judge,
  picks: List<u8>,
  tenths: Tenths,
  min_size: SmallWidth,
) {
  roots = world.modules(are_tall: false)
  index = world.index(roots)
  focus = picks.first_items(4).map(pick => Int(pick) % roots.size)
  eligible = model.eligible(model.places(roots, world.shape()), judge)
  for threshold in [0.0, F64(tenths) / 10.0] {
    expect as_kin(
      index.families(threshold, min_size, judge.scope(index), focus, across_trees: true)
    ) == model.families(eligible, threshold, min_size, focus, across_trees: true)
  }
}

// Nearly every center meets many copies that are shut out, which makes the search narrow its index.
test "families agree with the model when most copies can't count" (
  world: World,
  judge: Judge,
  tenths: Tenths,
  min_size: SmallWidth,
  are_tall: Bool,
  across_trees: Bool,
) {
  roots = world.modules(are_tall)
  generated = Node { label: "gen", children: List.filled(30, roots).flat_map(all => all) }
  index = world.index(roots + [generated])
  scope = index.scope((subtree, _) => {
    if subtree.tree == roots.size {
      :shut_out
    } else {
      judge.verdict(subtree.tree, subtree.position)
    }
  })

  threshold = F64(tenths) / 20.0
  eligible = model.eligible(model.places(roots, world.shape()), judge)
  expect as_kin(index.families(threshold, min_size, scope, across_trees: across_trees))
    == model.families(eligible, threshold, min_size, across_trees: across_trees)
}

// The 5,000 larger records are all tried before the one that has a copy.
test "the one family is found among many copies that are shut out" {
  common = "rec({List.filled_by(20, at => "f{at}").join(" ")}) ".repeat(5000)
  rare = "rec({List.filled_by(19, at => "g{at}").join(" ")})"
  index = indexed([rare, "gen({common})", "m({common} {rare})"])
  scope = index.scope((_, label) => if label == "gen" { :shut_out } else { :accept })

  focused = index.families(0.2, 20, scope, focus: [2], across_trees: true)
  expect members(focused) == [[(2, 105_001), (0, 0)]] and distances(focused[0].copies) == [0.0]

  all = index.families(0.2, 20, scope, across_trees: true)
  expect members(all) == [[(0, 0), (2, 105_001)]] and distances(all[0].copies) == [0.0]
}
