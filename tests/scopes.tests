import lookalike { Verdict }
import ./model
import ./samples { Judge, World, functions, indexed }

test "a scope's test is given each subtree in order, except inside one that's shut out" {
  var tested = List<Text>()
  _ = indexed(["gen(fn(a b))", "fn(a b)", "fn(a b gen(c))"]).scope((subtree, label) => {
    tested.push("{subtree.tree}:{subtree.position}")
    functions(subtree, label)
  })

  expect tested == ["0:0", "1:0", "1:1", "1:2", "2:0", "2:1", "2:2", "2:3"]
}

test "a scope's test is given the subtrees and labels that the model says" (
  world: World,
  judge: Judge,
) {
  roots = world.trees(5)
  var tested = List<(Int, Int, Int, Text)>()
  _ = world.index(roots).scope((subtree, label) => {
    tested.push((subtree.tree, subtree.position, subtree.size, label))
    judge.verdict(subtree.tree, subtree.position)
  })

  expected = model.tested(model.places(roots, world.shape()), judge)
  expect tested == expected.map(place => (place.tree, place.position, place.size, place.label))
}

data Undecided { label: Text }

test "a failure of a scope's test is passed on, and ends the testing" {
  var tested = List<Text>()
  expect indexed(["f(a b)", "g"]).scope((_, label) => {
    tested.push(label)
    if label == "a" { fail Undecided { label } }
    Verdict.accept
  }) fails Undecided { label: "a" }

  expect tested == ["f", "a"]
}
