import lookalike { Verdict }
import ./answers { as_answers, described, distances, locations }
import ./model
import ./panics { expect_panic }
import ./samples { Judge, World, functions, indexed, tree }

test "a scope's test is given each subtree in order, except inside one that's shut out" {
  var tested = List<Text>()
  _ = indexed(["gen(fn(a b))", "fn(a b)", "fn(a b gen(c))"]).scope((subtree, label) => {
    tested.push("{subtree.tree}:{subtree.position}")
    functions(subtree, label)
  })

  expect tested == ["0:0", "1:0", "1:1", "1:2", "2:0", "2:1", "2:2", "2:3"]
}

test "a scope's test is given the subtrees and labels that the model says" (
  world: World,
  judge: Judge,
) {
  roots = world.trees(5)
  var tested = List<(Int, Int, Int, Text)>()
  _ = world.index(roots).scope((subtree, label) => {
    tested.push((subtree.tree, subtree.position, subtree.size, label))
    judge.verdict(subtree.tree, subtree.position)
  })

  expected = model.tested(model.places(roots, world.shape()), judge)
  expect tested == expected.map(place => (place.tree, place.position, place.size, place.label))
}

data Undecided { label: Text }

test "a failure of a scope's test is passed on, and ends the testing" {
  var tested = List<Text>()
  expect indexed(["f(a b)", "g"]).scope((_, label) => {
    tested.push(label)
    if label == "a" { fail Undecided { label } }
    Verdict.accept
  }) fails Undecided { label: "a" }

  expect tested == ["f", "a"]
}

test "an ineligible match doesn't hide an eligible one" {
  index = indexed(["box(fn(do(a b c d)))"])
  query = tree("fn(do(a b c d))")
  anywhere = index.within(:tree(query), 0.4)
  expect locations(anywhere) == [(0, 0)] and distances(anywhere) == [9.0 / 29.0]

  scoped = index.within(:tree(query), 0.4, index.scope(functions))
  expect locations(scoped) == [(0, 1)] and distances(scoped) == [0.0]
}

test "an ineligible subtree isn't counted among the nearest" {
  index = indexed(["do(a b c d)", "fn(do(a b c d))", "fn(do(a b c e))", "fn(x)"])
  query = tree("do(a b c d)")
  anywhere = index.nearest(:tree(query), 2)
  expect locations(anywhere) == [(0, 0), (1, 1)] and distances(anywhere) == [0.0, 0.0]

  scoped = index.nearest(:tree(query), each(2, 9), index.scope(functions))
  expect locations(scoped) == [(1, 0), (2, 0)] and distances(scoped) == [15.0 / 23.0, 17.0 / 23.0]
}

test "a part that's shut out still counts in the subtree around it" {
  index = indexed(["gen(fn(a b))", "fn(a b)", "fn(a b gen(c))"])
  matches = index.within(:tree(tree("fn(a b)")), 0.6, index.scope(functions))
  expect locations(matches) == [(1, 0), (2, 0)] and distances(matches) == [0.0, 9.0 / 17.0]
  expect matches[1].extra.size == 7
  expect described(matches[1].extra).has("1 of gen > c > [* * *]")
}

test "a query needn't be eligible" {
  index = indexed(["fn(do(fn(a b)))", "fn(a b)"])
  matches = index.within(:subtree(try index.subtree(0, [0])), 1.0, index.scope(functions))
  expect locations(matches) == [(1, 0)] and distances(matches) == [11.0 / 15.0]
}

test "an index can have several scopes in use" {
  index = indexed(["fn(a b)", "gen(fn(a b))"])
  query = tree("fn(a b)")
  written = index.scope(functions)
  second = index.scope((subtree, _) => if subtree.tree == 1 { :accept } else { :shut_out })
  expect locations(index.within(:tree(query), 0.0, written)) == [(0, 0)]
  expect locations(index.within(:tree(query), 0.0, second)) == [(1, 1)]
  expect locations(index.nearest(:tree(query), 2, written)) == [(0, 0)]
  expect locations(index.nearest(:tree(query), 2)) == [(0, 0), (1, 1)]
}

test "searches for a tree in a scope agree with the model" (world: World, judge: Judge) {
  roots = world.trees(6)
  index = world.index(roots[1..])
  scope = judge.scope(index)
  eligible = model.eligible(model.places(roots[1..], world.shape()), judge)
  query = model.counts(roots[0], world.shape())
  for threshold in [0.0, 0.3, 0.7, 1.0] {
    expect as_answers(index.within(:tree(roots[0].tree()), threshold, scope))
      == model.within(eligible, query, threshold)
  }

  for count in [1, 3, 1000] {
    expect as_answers(index.nearest(:tree(roots[0].tree()), count, scope))
      == model.nearest(eligible, query, count)
  }
}

test "searches for a subtree in a scope agree with the model" (
  world: World,
  judge: Judge,
  pick: u8,
) {
  roots = world.trees(5)
  index = world.index(roots)
  scope = judge.scope(index)
  all = model.places(roots, world.shape())
  source = all[Int(pick) % all.size]
  subtree = try index.subtree(source.tree, source.path)
  others = model.apart_from(model.eligible(all, judge), source)
  for threshold in [0.0, 0.3, 0.7, 1.0] {
    expect as_answers(index.within(:subtree(subtree), threshold, scope))
      == model.within(others, source.counts, threshold)
  }

  for count in [1, 3, 1000] {
    expect as_answers(index.nearest(:subtree(subtree), count, scope))
      == model.nearest(others, source.counts, count)
  }
}

test "a scope of everything, or a focus on every tree, changes no answer" (world: World) {
  roots = world.trees(5)
  index = world.index(roots[1..])
  query = roots[0].tree()
  everything = index.scope((_, _) => :accept)
  expect index.nearest(:tree(query), 5, everything) == index.nearest(:tree(query), 5)
  for threshold in [0.0, 0.3, 1.0] {
    expect index.within(:tree(query), threshold, everything)
      == index.within(:tree(query), threshold)
    families = index.families(threshold, 2)
    expect index.families(threshold, 2, everything) == families
    expect index.families(threshold, 2, focus: [3, 1, 0, 2, 1]) == families
    expect index.families(threshold, 2, everything, focus: [0, 1, 2, 3]) == families
  }
}

type Call = within | nearest | nearest_none | families | families_of_none

test "a scope for trees of other sizes is refused" {
  scope = indexed(["f(a)", "g"]).scope(functions)
  index = each(
    indexed(["g", "f(a)"]),
    indexed(["f(a)", "g(b)"]),
    indexed(["f(a g)"]),
    indexed(["f(a)"]),
    indexed(["f(a)", "g", "h"]),
    indexed([]),
  )

  call = each(Call.all)
  expect_panic("the scope is from another index", () => match call {
    :within => _ = index.within(:tree(tree("g")), 0.5, scope)
    :nearest => _ = index.nearest(:tree(tree("g")), 1, scope)
    :nearest_none => _ = index.nearest(:tree(tree("g")), 0, scope)
    :families => _ = index.families(0.2, 1, scope)
    :families_of_none => _ = index.families(0.0, 1, scope, focus: [])
  })
}

test "an index with trees of the same sizes takes a scope by position" {
  scope = indexed(["f(fn fn)", "g"]).scope(functions)
  expect locations(indexed(["a(b(c))", "d"]).within(:tree(tree("z")), 1.0, scope)) == [(0, 1)]
}
