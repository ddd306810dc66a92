// README.md's first example, which finds the near copies in two small syntax trees.
import lookalike { Index, Tree }

data Node { label: Text, children: List<Node> = [] }

fn call(arguments: [Str]) -> Node {
  Node { label: "call", children: arguments.map(label => Node { label }) }
}

fn tree_of(root: Node) -> Tree<Text> { Tree.new(root, node => node.label, node => node.children) }

fn main() {
  first = Node { label: "if", children: [call(["a", "b", "c", "d"]), call(["x"])] }
  second = Node { label: "while", children: [call(["a", "b", "c"])] }
  index = Index.new([tree_of(first), tree_of(second)])

  for family in index.families(max_distance: 0.4, min_size: 3) {
    Console.print("Copies of tree {family.center.tree} at {index.path(family.center)}:")
    for found in family.copies {
      Console.print("  tree {found.subtree.tree} at {index.path(found.subtree)}")
      for item in found.extra { Console.print("    adds {item.fragment}") }
    }
  }

  Console.print("Matches for call(a b c):")
  for found in index.within(:tree(tree_of(call(["a", "b", "c"]))), max_distance: 0.4) {
    path = index.path(found.subtree)
    Console.print("  tree {found.subtree.tree} at {path}: {found.distance.to_fixed(2)}")
  }
}
