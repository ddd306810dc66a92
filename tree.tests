data Element { tag: Text, children: List<Element> = [] }
type Sum = number(Int) | plus(Sum, Sum)
data Unreadable { node: Int }

fn operands(sum: Sum) -> List<read Sum> {
  match sum {
    :number(_) => []
    :plus(left, right) => [left, right]
  }
}

test "nested records are read in preorder" {
  list = Element { tag: "ul", children: [Element { tag: "li" }] }
  page = Element { tag: "body", children: [list, Element { tag: "p" }] }
  tree = Tree<Text>.new(page, node => node.tag, node => node.children)
  expect tree.labels == ["body", "ul", "li", "p"]
  expect tree.depths == [0, 1, 2, 1]
}

test "nodes can be numbers in an arena" {
  arena: List<List<Int>> = [[], [3, 0], [], [2]]
  tree = Tree.new(1, id => id, id => arena[id])
  expect tree.labels == [1, 3, 2, 0]
  expect tree.depths == [0, 1, 2, 1]
}

test "a variant's operands can be borrowed" {
  sum: Sum = :plus(:plus(:number(1), :number(2)), :number(3))
  root: read Sum = sum
  tree =
    Tree.unfold(root, node => if node is :number(n) { n } else { 0 }, (take node) => operands(node))
  expect tree.labels == [0, 0, 1, 2, 3]
  expect tree.depths == [0, 1, 2, 2, 1]
}

test "a very deep tree doesn't overflow the stack" {
  arena = List.filled_by(200_000, id => [id + 1].list()) + [[]]
  expect Tree.new(0, id => id, id => arena[id]).size() == 200_001
  expect Tree.unfold(0, id => id, (take id) => arena[id]).size() == 200_001
}

test "a very deep or wide tree is copied exactly" {
  size = 70_000  // This is more than 16 bits can count.
  is_deep = each(true, false)
  var arena = List.filled(size, List<Int>())
  for node in 1..size {
    arena[if is_deep { node - 1 } else { 0 }].push(node)
  }

  tree = if each(false, true) {
    Tree.new(0, id => id, id => arena[id])
  } else {
    Tree.unfold(0, id => id, (take id) => arena[id])
  }

  expect tree.labels == List.filled_by(size, node => node)
  expect tree.depths.map(depth => Int(depth))
    == List.filled_by(size, node => if is_deep { node } else { min(node, 1) })
}

// Node n + 1 is the last child so far of the node that `picks[n]` chooses.
fn arena_of(picks: [u8]) -> List<List<Int>> {
  var arena = List.filled(picks.size + 1, List<Int>())
  for node, pick in picks { arena[Int(pick) % (node + 1)].push(node + 1) }
  arena
}

fn preorder(arena: [List<Int>], node: Int, depth: Int) -> List<(Int, Int)> {
  [(node, depth)] + arena[node].flat_map(child => preorder(arena, child, depth + 1))
}

test "both readers visit each node once, in preorder, and keep its depth" (picks: List<u8>) {
  arena = arena_of(picks)
  expected = preorder(arena, 0, 0)
  var labeled = List<Int>(), opened = List<Int>()
  tree = if each(false, true) {
    Tree.new(
      0,
      id => {
        labeled.push(id)
        id
      },
      id => {
        opened.push(id)
        arena[id]
      },
    )
  } else {
    Tree.unfold(
      0,
      id => {
        labeled.push(id)
        id
      },
      (take id) => {
        opened.push(id)
        arena[id]
      },
    )
  }

  expect tree.labels == expected.map(((node, _)) => node)
  expect tree.depths.map(depth => Int(depth)) == expected.map(((_, depth)) => depth)
  expect labeled == tree.labels and opened == tree.labels
}

test "a failure to list children is passed on" {
  arena: List<List<Int>> = [[1], []]
  expect Tree.new(
    0,
    id => id,
    node => if node == 1 { fail Unreadable { node } } else { arena[node] },
  ) fails Unreadable { node: 1 }
  expect Tree.unfold(
    0,
    id => id,
    (take node) => if node == 1 { fail Unreadable { node } } else { arena[node] },
  ) fails Unreadable { node: 1 }
}

test "the caller's failure is passed on" {
  arena: List<List<Int>> = [[1], []]
  expect Tree.new(
    0,
    node => if node == 1 { fail Unreadable { node } } else { node },
    id => arena[id],
  ) fails Unreadable { node: 1 }
  expect Tree.unfold(
    0,
    node => if node == 1 { fail Unreadable { node } } else { node },
    (take id) => arena[id],
  ) fails Unreadable { node: 1 }
}
