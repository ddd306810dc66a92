// Reads a caller's tree, through their functions, into the flat form that the package works on.
part proofs/tree

// A copy of a tree's labels and structure. Its nodes are in preorder, so the root is first.
pub type Tree<Label: Owned> {
  internal readonly labels: List<Label>,
  internal readonly depths: List<Size>,
}
  claim @labels.size == @depths.size and @depths.size >= 1 and is_preorder(@depths)

// Only the first node is a root, and each other is at most one level below the node before it.
spec fn is_preorder(depths: [Int]) -> Bool {
  every node, depth in depths {
    if node == 0 { depth == 0 } else { 1 <= depth <= depths[node - 1] + 1 }
  }
}

// Reads a tree whose children are stored in lists, either in the nodes or in an arena. Each
// function is called once for each node, in preorder, and a failure of either is passed on.
pub fn Tree.new<Label: Owned, Node: Any, E>(
  root: Node,
  label: fn(Node) -> Label fails E,
  children: fn(Node) -> [Node] fails E,
) -> Tree<Label> fails E {
  var tree = Tree<Label> { labels: [label(root)], depths: [0] }

  // Each level has the siblings that are still to be read. Recursion would overflow on a deep tree.
  var levels: List<[Node]> = [children(root)]
  while levels.pop() is some(siblings) {
    // This is why a node is never more than one level below the one before it.
    invariant levels.size <= tree.depths[tree.depths.size - 1] + 1

    if siblings.is_empty() { continue }
    levels.push(siblings[1..])
    tree.labels.push(label(siblings[0]))
    tree.depths.push(levels.size)
    levels.push(children(siblings[0]))
  }

  tree
}

// Like `new`, for children that have to be gathered or computed, such as the operands of a variant.
pub fn Tree.unfold<Label: Owned, Node, E>(
  take root: Node,
  label: fn(Node) -> Label fails E,
  children: fn(take Node) -> List<Node> fails E,
) -> Tree<Label> fails E {
  var tree = Tree<Label> { labels: [], depths: [] }
  var unread: List<(Node, Size)> = [(root, 0)]
  while not unread.is_empty() {
    invariant match tree.depths.last() {
      none => unread.size == 1 and unread[0].1 == 0
      some(last) => every waiting in unread { 1 <= waiting.1 <= last + 1 }
    }

    invariant every j in 0..unread.size {
      every i in 0..j { unread[i].1 <= unread[j].1 }
    }

    (node, depth) = take unread.remove(unread.size - 1)
    tree.labels.push(label(node))
    tree.depths.push(depth)

    var rest = children(node)
    while rest.pop() is some(child) { unread.push((child, depth + 1)) }
  }

  tree
}

// The number of nodes.
pub fn Tree.size(self) -> Int { @labels.size }

// Returns the number of nodes in each node's subtree.
internal fn Tree.subtree_sizes(self) -> List<Int> {
  claim result.size == @size() and every node, size in result { node + size == @end(node) }

  var sizes = List.filled(@size(), 1)
  for node in reverse 0..@size() {
    // Each pass takes in one child's subtree, whose size is already known.
    while node + sizes[node] < @size() and @depths[node + sizes[node]] > @depths[node] {
      invariant node < node + sizes[node] <= @end(node)
      invariant every n, size in sizes {
        n == node or if n < node { size == 1 } else { n + size == @end(n) }
      }

      sizes[node] += sizes[node + sizes[node]]
    }
  }

  sizes
}

// A node's ancestor at some depth, or the node itself at its own. It's -1 above the root.
internal spec fn Tree.ancestor(self, node: Int, depth: Int) -> Int {
  require 0 <= node < @depths.size

  last_above(@depths, depth + 1, node + 1)
}

// The last node before `end` that's less deep than `depth`.
internal spec fn last_above(depths: [Int], depth: Int, end: Int) -> Int {
  require 0 <= end <= depths.size
  claim -1 <= result < end and (result == -1 or depths[result] < depth)
  claim every node in result + 1..end { depths[node] >= depth }

  if end == 0 or depths[end - 1] < depth { end - 1 } else { last_above(depths, depth, end - 1) }
}

// Whether `top` is reached by going from `node` to its parent, any number of times.
internal spec fn Tree.is_under(self, node: Int, top: Int) -> Bool {
  decreases node + 1

  0 <= node < @depths.size and (node == top or @is_under(@ancestor(node, @depths[node] - 1), top))
}

// The first node after a subtree. `nodes_under` ties this to parents and children.
internal spec fn Tree.end(self, top: Int) -> Int {
  require 0 <= top < @depths.size

  first_not_below(@depths, @depths[top], top + 1)
}

spec fn first_not_below(depths: [Int], depth: Int, start: Int) -> Int {
  require 0 <= start <= depths.size
  decreases depths.size - start
  claim start <= result <= depths.size and (result == depths.size or depths[result] <= depth)
  claim every node in start..result { depths[node] > depth }

  if start == depths.size or depths[start] <= depth {
    start
  } else {
    first_not_below(depths, depth, start + 1)
  }
}
