import lookalike { FragmentShape, Index, TooLarge, compare }
import ./answers { as_counts, described }
import ./model
import ./samples { World, tree }

// This is the worked example of Augsten, Böhlen and Gamper (2005), who give 0.31.
test "two trees of 13 fragments that share 9" {
  comparison = compare(tree("a(a(e b) b c)"), tree("a(a(e b) b x)"))
  expect comparison.distance == 8.0 / 26.0
  expect described(comparison.missing) == [
    "1 of * > a > [a b c]",
    "1 of * > a > [b c *]",
    "1 of * > a > [c * *]",
    "1 of a > c > [* * *]",
  ]

  expect described(comparison.extra) == [
    "1 of * > a > [a b x]",
    "1 of * > a > [b x *]",
    "1 of * > a > [x * *]",
    "1 of a > x > [* * *]",
  ]
}

test "repeats of a fragment are counted" {
  comparison = compare(tree("a(b b b)"), tree("a(b b b b b)"))
  expect comparison.missing.is_empty()
  expect described(comparison.extra) == ["2 of * > a > [b b b]", "2 of a > b > [* * *]"]
}

test "fragments of one sibling don't show the order of children" {
  (first, second) = (tree("f(a b)"), tree("f(b a)"))
  comparison = compare(first, second, FragmentShape { ancestors: 1, siblings: 1 })
  expect comparison.distance == 0.0
  expect comparison.missing.is_empty() and comparison.extra.is_empty()
  expect compare(first, second).distance == 2.0 / 3.0
}

test "a fragment has as many ancestors and siblings as its shape says" {
  shape = FragmentShape { ancestors: 3, siblings: 2 }
  comparison = compare(tree("f(g(a))"), tree("f(g(b))"), shape)
  expect comparison.distance == 0.6
  expect described(comparison.missing)
    == ["1 of * > f > g > [* a]", "1 of * > f > g > [a *]", "1 of f > g > a > [* *]"]
}

test "trees with nothing in common are at distance 1" {
  expect compare(tree("a(b)"), tree("c")).distance == 1.0
}

test "identical trees are at distance 0" (world: World) {
  node = world.trees(1)[0]
  comparison = compare(node.tree(), node.tree(), world.shape())
  expect comparison.distance == 0.0
  expect comparison.missing.is_empty() and comparison.extra.is_empty()
}

test "a comparison agrees with the model" (world: World) {
  nodes = world.trees(2)
  first = model.counts(nodes[0], world.shape())
  second = model.counts(nodes[1], world.shape())
  comparison = compare(nodes[0].tree(), nodes[1].tree(), world.shape())
  expect comparison.distance == model.distance(first, second)
  expect as_counts(comparison.missing) == model.minus(first, second)
  expect as_counts(comparison.extra) == model.minus(second, first)
}

test "a shape with too many fragments to number is refused" {
  huge = Int.max_value()
  shape = each(FragmentShape { ancestors: huge }, FragmentShape { siblings: huge })
  expect compare(tree("a"), tree("a"), shape) fails TooLarge { max_nodes: 0 }
}

test "the limit is on the nodes of all the trees together" {
  shape = FragmentShape { ancestors: 32_768, siblings: 32_767 }
  leaves = List.filled_by(4, _ => tree("a"))
  expect Index.new(leaves[..3], shape).within(:tree(tree("a")), 0.0).size == 3
  expect Index.new(leaves, shape) fails TooLarge { max_nodes: 3 }
  expect compare(tree("a"), tree("a(b c)"), shape) fails TooLarge { max_nodes: 3 }
}

test "a query that's too large is refused" {
  index = Index.new([tree("a")], FragmentShape { ancestors: 32_768, siblings: 32_767 })
  expect index.within(:tree(tree("a(b c d)")), 0.5) fails TooLarge { max_nodes: 3 }
  expect index.nearest(:tree(tree("a(b c d)")), 1) fails TooLarge { max_nodes: 3 }
}
