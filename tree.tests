data Element { tag: Text, children: List<Element> = [] }
type Sum = number(Int) | plus(Sum, Sum)
data Unreadable { node: Int }

fn operands(sum: Sum) -> List<read Sum> {
  match sum {
    :number(_) => []
    :plus(left, right) => [left, right]
  }
}

test "nested records are read in preorder" {
  list = Element { tag: "ul", children: [Element { tag: "li" }] }
  page = Element { tag: "body", children: [list, Element { tag: "p" }] }
  tree = Tree<Text>.new(page, node => node.tag, node => node.children)
  expect tree.labels == ["body", "ul", "li", "p"]
  expect tree.depths == [0, 1, 2, 1]
}

test "nodes can be numbers in an arena" {
  arena: List<List<Int>> = [[], [3, 0], [], [2]]
  tree = Tree.new(1, id => id, id => arena[id])
  expect tree.labels == [1, 3, 2, 0]
  expect tree.depths == [0, 1, 2, 1]
}

test "a variant's operands can be borrowed" {
  sum: Sum = :plus(:plus(:number(1), :number(2)), :number(3))
  root: read Sum = sum
  tree =
    Tree.unfold(root, node => if node is :number(n) { n } else { 0 }, (take node) => operands(node))
  expect tree.labels == [0, 0, 1, 2, 3]
  expect tree.depths == [0, 1, 2, 2, 1]
}

test "a very deep tree doesn't overflow the stack" {
  arena = List.filled_by(200_000, id => [id + 1].list()) + [[]]
  expect Tree.new(0, id => id, id => arena[id]).size() == 200_001
  expect Tree.unfold(0, id => id, (take id) => arena[id]).size() == 200_001
}

test "the caller's failure is passed on" {
  arena: List<List<Int>> = [[1], []]
  expect Tree.new(
    0,
    node => if node == 1 { fail Unreadable { node } } else { node },
    id => arena[id],
  ) fails Unreadable { node: 1 }
}
