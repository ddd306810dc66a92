part of tree

// A subtree's nodes are just those from its top up to its end.
internal proof fn nodes_under<Label: Owned>(tree: Tree<Label>, node: Int, top: Int) {
  require 0 <= node < tree.depths.size, 0 <= top < tree.depths.size
  decreases node
  claim tree.is_under(node, top) == (top <= node < tree.end(top))

  parent = tree.ancestor(node, tree.depths[node] - 1)
  if parent >= 0 { nodes_under(tree, parent, top) }
}
