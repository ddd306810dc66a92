import lookalike { Family, Index }
import ./answers { as_kin, described, distances, members }
import ./model { Kin, Place }
import ./panics { expect_panic }
import ./samples { Judge, Node, SmallWidth, Tenths, World, functions, indexed }

test "copies make one family, and their parts make no more" {
  index = indexed(["f(g(a b) g(a b))", "r(x f(g(a b) g(a b)))", "f(g(a b) g(a b))"])
  expect members(index.families(0.0, 1)) == [[(0, 0), (1, 2), (2, 0)]]
}

test "a part that also stands alone has a family" {
  index = indexed(["f(g(a b) c)", "f(g(a b) c)", "g(a b)"])
  expect members(index.families(0.0, 1)) == [[(0, 0), (1, 0)], [(2, 0), (0, 1), (1, 1)]]
}

test "two families can share a copy" {
  families = indexed(["f(x a b c)", "f(a b c y)", "f(a b c)"]).families(0.4, 3)
  expect members(families) == [[(0, 0), (2, 0)], [(1, 0), (2, 0)]]
  for family in families { expect distances(family.copies) == [1.0 / 3.0] }
}

test "a wider threshold can hide an identical pair" {
  leaves = "a b c d e f g h i j k l"
  index = indexed(["m({leaves} fn(x y))", "m({leaves})", "n({leaves} fn(x y))", "n({leaves})"])
  across_trees = each(false, true)
  expect members(index.families(0.0, 3, across_trees: across_trees)) == [[(0, 13), (2, 13)]]

  wider = index.families(0.2, 3, across_trees: across_trees)
  expect members(wider) == [[(0, 0), (1, 0)], [(2, 0), (3, 0)]]
  for family in wider { expect distances(family.copies) == [11.0 / 59.0] }
}

test "a copy says how it differs from the center" {
  families = indexed(["f(g(a b c) h(d e))", "f(g(a b c) h(d e x))"]).families(0.3, 2)
  expect members(families) == [[(1, 0), (0, 0)]]
  expect described(families[0].copies[0].missing).has("1 of h > x > [* * *]")
  expect described(families[0].copies[0].extra) == ["1 of f > h > [d e *]", "1 of f > h > [e * *]"]
}

test "a chain isn't a family with itself" {
  expect indexed(["a(a(a(a(a(a)))))"]).families(each(0.0, 0.5, 1.0), 1).is_empty()
}

test "subtrees under the least size are neither centers nor copies" {
  index = indexed(["f(a b c d e)", "f(a b c d)"])
  expect members(index.families(0.5, 5)) == [[(0, 0), (1, 0)]]
  expect index.families(0.5, 6).is_empty()
}

// The nine nodes above the larger copy are in its run, so they're all screened together with it.
test "a copy that's just large enough is found beside the foot of a long stem" {
  fork = "r(f({"a ".repeat(128)}) f({"a ".repeat(90)}))"
  index = indexed(["{"s(".repeat(8)}{fork}{")".repeat(8)}"])
  expect members(index.families(0.2, 91)) == [[(0, 9), (0, 138)]]
}

test "an empty index has no families" { expect indexed([]).families(1.0, 0).is_empty() }

fn agrees_with_model(world: World, roots: [Node], threshold: F64, min_size: Size) -> Bool {
  found = as_kin(world.index(roots).families(threshold, min_size))
  found == model.families(model.places(roots, world.shape()), threshold, min_size)
}

test "families agree with the model" (world: World, tenths: Tenths, min_size: SmallWidth) {
  expect agrees_with_model(world, world.trees(5), F64(tenths) / 10.0, min_size)
}

test "families of tall trees agree with the model" (
  world: World,
  tenths: Tenths,
  min_size: SmallWidth,
) {
  expect agrees_with_model(world, world.tall_trees(2), F64(tenths) / 20.0, min_size)
}

test "exact families agree with the model" (world: World, min_size: SmallWidth) {
  expect agrees_with_model(world, world.trees(5) + world.tall_trees(2), 0.0, min_size)
}

test "different trees with the same fragments are an exact family" {
  index = indexed(["r(a(x) a(y))", "r(a(y) a(x))"])
  expect members(index.families(each(0.0, -0.0), 1)) == [[(0, 0), (1, 0)]]
}

// Of this many fragments, a few have the same hash.
test "subtrees that only have the same fingerprint aren't a family" {
  leaves = List.filled_by(100_000, number => Node { label: "{number}" }.tree())
  expect Index.new(leaves).families(0.0, 1).is_empty()
}

// This asks what a user would, and doesn't depend on how centers are chosen.
test "no copy is overlooked, and no family repeats another" (world: World, tenths: Tenths) {
  threshold = F64(tenths) / 10.0
  for across_trees in [false, true] {
    roots = if across_trees { world.modules(are_tall: false) } else { world.trees(4) }
    all = model.places(roots, world.shape())
    found = world.index(roots).families(threshold, 1, across_trees: across_trees)
    families: List<List<Place>> = members(found)
      .map(family => family.map(((tree, position)) => model.place_at(all, tree, position)))

    for place in all {
      has_copy = all.any(other => {
        may_pair = if across_trees { other.tree != place.tree } else { not other.overlaps(place) }
        may_pair and model.distance(place.counts, other.counts) <= threshold
      })

      if has_copy {
        expect families.any(family => family.any(member => place.is_in(member)))
      }
    }

    for at, family in families {
      if across_trees { expect family.any(member => member.tree != family[0].tree) }
      for member in family { expect family.count(other => other.overlaps(member)) == 1 }
      for other_at, other in families {
        expect other_at == at or not other.any(member => family[0].is_in(member))
      }
    }
  }
}

test "ineligible copies don't split a family of eligible ones" {
  index = indexed(["one(fn(a b) x)", "one(fn(a b) x)", "two(y fn(a b))", "two(y fn(a b))"])
  scope = index.scope(functions)
  threshold = each(0.0, 0.2)
  expect members(index.families(threshold, 3)) == [[(0, 0), (1, 0)], [(2, 0), (3, 0)]]
  expect members(index.families(threshold, 3, scope)) == [[(0, 1), (1, 1), (2, 2), (3, 2)]]
  expect index.families(threshold, 4, scope).is_empty()
}

test "an ineligible copy gives nothing a family" {
  index = indexed(["fn(a b)", "gen(fn(a b))"])
  expect index.families(each(0.0, 0.2, 1.0), 1, index.scope(functions)).is_empty()
}

test "families in a scope agree with the model" (
  world: World,
  judge: Judge,
  tenths: Tenths,
  min_size: SmallWidth,
  are_tall: Bool,
) {
  roots = if are_tall { world.tall_trees(2) } else { world.trees(5) }
  index = world.index(roots)
  scope = judge.scope(index)
  eligible = model.eligible(model.places(roots, world.shape()), judge)
  for threshold in [0.0, F64(tenths) / 10.0] {
    expect as_kin(index.families(threshold, min_size, scope))
      == model.families(eligible, threshold, min_size)
  }
}

const focus_trees: List<Str> = ["fn(a b c d)", "fn(a b c)", "fn(a b c)", "g(x y)", "g(x y)"]

test "a focused center has copies from every tree, even larger ones" {
  families = indexed(focus_trees).families(0.4, 3, focus: [2])
  expect members(families) == [[(2, 0), (1, 0), (0, 0)]]
  expect distances(families[0].copies) == [0.0, 1.0 / 3.0]
}

test "a focus's order and repeats don't matter" {
  families = indexed(focus_trees).families(0.4, 3, focus: [2, 1, 2])
  expect members(families) == [[(1, 0), (2, 0), (0, 0)]]
}

test "a center has to be both focused and eligible" {
  index = indexed(focus_trees)
  expect members(index.families(0.4, 3, focus: [2, 4]))
    == [[(2, 0), (1, 0), (0, 0)], [(4, 0), (3, 0)]]
  expect members(index.families(0.4, 3, index.scope(functions), focus: [2, 4]))
    == [[(2, 0), (1, 0), (0, 0)]]
}

test "an empty focus gives no families" {
  expect indexed(focus_trees).families(each(0.0, 0.4), 3, focus: []).is_empty()
}

test "a focus with a number that names no tree is refused" {
  index = indexed(focus_trees)
  var focus = List.filled(each(0, 1), 2)
  focus.push(each(5, -1, Int.max_value(), Int.min_value()))
  min_size: Size = each(3, 1000)
  expect_panic("the focus names a tree that isn't in the index", () => {
    _ = index.families(0.4, min_size, focus: focus)
  })
}

test "families with a focus agree with the model" (
  world: World,
  judge: Judge,
  picks: List<u8>,
  tenths: Tenths,
  min_size: SmallWidth,
) {
  roots = world.trees(5)
  index = world.index(roots)
  focus = picks.first_items(4).map(pick => Int(pick) % roots.size)
  all = model.places(roots, world.shape())
  for threshold in [0.0, F64(tenths) / 10.0] {
    expect as_kin(index.families(threshold, min_size, focus: focus))
      == model.families(all, threshold, min_size, focus)
    expect as_kin(index.families(threshold, min_size, judge.scope(index), focus))
      == model.families(model.eligible(all, judge), threshold, min_size, focus)
  }
}
