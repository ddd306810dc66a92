// Says which of a forest's subtrees a search is about.
import ./forest { Forest, Node }
import ./fragment { Dictionary }
import ./subtree { Subtree }

// Only a subtree that's accepted is eligible. Those inside one that's passed over may still be, and
// those inside one that's shut out aren't.
pub type Verdict = accept | pass_over | shut_out

// Whether each node's subtree is eligible. A tree's nodes are from its root up to the next tree's.
pub type Scope { roots: List<Node>, is_eligible: List<Bool> }

internal fn Scope.of<Label: Key + Copy + Owned, E>(
  forest: Forest,
  dictionary: Dictionary<Label>,
  verdict_on: fn(Subtree, Label) -> Verdict fails E,
) -> Scope fails E {
  var is_eligible = List<Bool>()
  for tree, root in forest.roots {
    while is_eligible.size < forest.end(root) {
      node = is_eligible.size
      subtree = Subtree.at(tree, node - root, forest.node_count(node))
      match verdict_on(subtree, dictionary.known_label(forest.labels[node])) {
        :accept => is_eligible.push(true)
        :pass_over => is_eligible.push(false)
        :shut_out => is_eligible.grow_by(subtree.size, false)
      }
    }
  }

  Scope { roots: forest.roots, is_eligible }
}

// Whether this was made for as many trees as a forest has, each of the same size.
internal fn Scope.fits(self, forest: Forest) -> Bool {
  @roots == forest.roots and @is_eligible.size == forest.size()
}

// With no scope, every subtree is eligible.
internal fn is_in_scope(node: Node, scope: read Scope?) -> Bool {
  if scope is some(given) { given.is_eligible[node] } else { true }
}

// Returns whether each node is in a focused tree. With no focus, all are.
internal fn focused_nodes(forest: Forest, focus: [Int]?) -> List<Bool> {
  trees = focus else return List.filled(forest.size(), true)
  var is_focused = List.filled(forest.size(), false)
  for tree in trees {
    root = forest.roots[tree]

    // A large tree may be listed many times.
    if not is_focused[root] { is_focused[root..forest.end(root)].fill(true) }
  }

  is_focused
}
