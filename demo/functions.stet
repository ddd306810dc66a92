// Finds copies of the functions in a file that has changed, with generated code left out.
import lookalike { Index, Tree }

data Node { label: Text, children: List<Node> = [] }

fn function(statements: [Str]) -> Node {
  Node { label: "fn", children: statements.map(label => Node { label }) }
}

fn file(label: Str, take functions: List<Node>) -> Tree<Text> {
  Tree.new(Node { label, children: functions }, node => node.label, node => node.children)
}

fn main() {
  index = Index.new([
    file("module", [function(["x"]), function(["a", "b", "c", "d"])]),
    file("generated", [function(["a", "b", "c"])]),
    file("module", [function(["a", "b", "c"])]),
  ])

  functions = index.scope((_, label) => match label {
    "generated" => :shut_out
    "fn" => :accept
    else => :pass_over
  })

  for family in index.families(max_distance: 0.4, min_size: 3, scope: functions, focus: [2]) {
    Console.print("tree {family.center.tree} at {index.path(family.center)} is like")
    for found in family.copies {
      path = index.path(found.subtree)
      Console.print("  tree {found.subtree.tree} at {path}: {found.distance.to_fixed(2)}")
    }
  }
}
