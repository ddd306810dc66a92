// Reads a caller's tree, through their functions, into the flat form that the package works on.

// A copy of a tree's labels and structure. Its nodes are in preorder, so the root is first.
pub type Tree<Label: Owned> { internal labels: List<Label>, internal depths: List<Size> }

// Reads a tree whose children are stored in lists, either in the nodes or in an arena. Each
// function is called once for each node, in preorder, and a failure of either is passed on.
pub fn Tree.new<Label: Owned, Node: Any, E>(
  root: Node,
  label: fn(Node) -> Label fails E,
  children: fn(Node) -> [Node] fails E,
) -> Tree<Label> fails E {
  var tree = Tree<Label> { labels: [label(root)], depths: [0] }

  // Each level has the siblings that are still to be read. Recursion would overflow on a deep tree.
  var levels: List<[Node]> = [children(root)]
  while levels.pop() is some(siblings) {
    if siblings.is_empty() { continue }
    levels.push(siblings[1..])
    tree.labels.push(label(siblings[0]))
    tree.depths.push(levels.size)
    levels.push(children(siblings[0]))
  }

  tree
}

// Like `new`, for children that have to be gathered or computed, such as the operands of a variant.
pub fn Tree.unfold<Label: Owned, Node, E>(
  take root: Node,
  label: fn(Node) -> Label fails E,
  children: fn(take Node) -> List<Node> fails E,
) -> Tree<Label> fails E {
  var tree = Tree<Label> { labels: [], depths: [] }
  var unread: List<(Node, Size)> = [(root, 0)]
  while not unread.is_empty() {
    (node, depth) = take unread.remove(unread.size - 1)
    tree.labels.push(label(node))
    tree.depths.push(depth)

    var rest = children(node)
    while rest.pop() is some(child) { unread.push((child, depth + 1)) }
  }

  tree
}

// The number of nodes.
pub fn Tree.size(self) -> Int { @labels.size }

// Returns the number of nodes in each node's subtree.
internal fn Tree.subtree_sizes(self) -> List<Int> {
  var sizes = List.filled(@size(), 1)
  for node in reverse 0..@size() {
    // Each pass takes in one child's subtree, whose size is already known.
    while node + sizes[node] < @size() and @depths[node + sizes[node]] > @depths[node] {
      sizes[node] += sizes[node + sizes[node]]
    }
  }

  sizes
}
