// Says which of a forest's subtrees a search is about.
part proofs/scope

import ./forest { Forest, Node, trees_are_apart }
import ./fragment { Dictionary }
import ./subtree { Subtree }
import ./tree { Tree }

// Only a subtree that's accepted is eligible. Those inside one that's passed over may still be, and
// those inside one that's shut out aren't.
pub type Verdict = accept | pass_over | shut_out

// Whether each node's subtree is eligible. A tree's nodes are from its root up to the next tree's.
pub type Scope { roots: List<Node>, is_eligible: List<Bool> }

internal fn Scope.of<Label: Key + Copy + Owned, E>(
  forest: Forest,
  dictionary: Dictionary<Label>,
  verdict_on: fn(Subtree, Label) -> Verdict fails E,
  trees: ProofOnly<List<Tree<Label>>>,
) -> Scope fails E {
  proved require forest.holds_just(trees, dictionary)
  claim if succeeds { result.fits(forest) }
  claim if succeeds {
    every part: Subtree {
      if forest.spec_has(part) {
        result.has(part) == is_chosen(forest, trees, part, verdict_on)
      }
    }
  }

  proof trees_are_apart(forest)
  var is_eligible = List<Bool>()
  for tree, root in forest.roots {
    invariant is_eligible.size == (forest.roots.get(tree) else forest.size())

    while is_eligible.size < forest.end(root) {
      invariant root <= is_eligible.size <= forest.spec_end(root)
      invariant follows(is_eligible, forest, trees, verdict_on)

      node = is_eligible.size
      subtree = Subtree.at(tree, node - root, forest.node_count(node))
      prove forest.spec_has(subtree) and forest.spec_node(subtree) == node
      proof node_has_one_subtree(forest, subtree)
      match verdict_on(subtree, dictionary.known_label(forest.labels[node])) {
        :accept => is_eligible.push(true)
        :pass_over => is_eligible.push(false)
        :shut_out => is_eligible.grow_by(subtree.size, false)
      }
    }
  }

  Scope { roots: forest.roots, is_eligible }
}

// Whether this was made for as many trees as a forest has, each of the same size.
internal fn Scope.fits(self, forest: Forest) -> Bool {
  @roots == forest.roots and @is_eligible.size == forest.size()
}

// With no scope, every subtree is eligible.
internal fn is_in_scope(scope: read Scope?, node: Node) -> Bool {
  claim result == spec_is_in_scope(scope, node)

  if scope is some(given) { given.is_eligible[node] } else { true }
}

internal spec fn spec_is_in_scope(scope: read Scope?, node: Int) -> Bool {
  if scope is some(given) { given.has_node(node) } else { true }
}

// A subtree *qualifies* to be a family's center or copy if it's eligible and large enough.
internal fn qualifies(forest: Forest, node: Node, min_size: Size, scope: read Scope?) -> Bool {
  claim result == spec_qualifies(forest, node, min_size, scope)

  forest.node_count(node) >= min_size and is_in_scope(scope, node)
}

internal spec fn spec_qualifies(
  forest: Forest,
  node: Int,
  min_size: Int,
  scope: read Scope?,
) -> Bool {
  forest.spec_end(node) - node >= min_size and spec_is_in_scope(scope, node)
}

// Returns whether each node is in a focused tree. With no focus, all are.
internal fn focused_nodes(forest: Forest, focus: [Int]?) -> List<Bool> {
  claim result.size == forest.size()
  claim every node, is_marked in result { is_marked == is_in_focus(forest, node, focus) }

  trees = focus else return List.filled(forest.size(), true)
  var is_focused = List.filled(forest.size(), false)
  for at, tree in trees {
    invariant is_focused.size == forest.size() and every node, is_marked in is_focused {
      is_marked == any done in trees[..at] { forest.is_in_tree(node, done) }
    }

    root = forest.roots[tree]

    // A large tree may be listed many times.
    if not is_focused[root] { is_focused[root..forest.end(root)].fill(true) }
  }

  is_focused
}

// Whether a test gives this verdict on a subtree and its root's label.
internal spec fn has_verdict<Label: Owned, E>(
  trees: [Tree<Label>],
  part: Subtree,
  verdict: Verdict,
  verdict_on: fn(Subtree, Label) -> Verdict fails E,
) -> Bool {
  part.tree < trees.size
    and part.position < trees[part.tree].size()
    and verdict_on(part, trees[part.tree].labels[part.position]) returns given
    and given == verdict
}

spec fn Scope.has_node(self, node: Int) -> Bool {
  0 <= node < @is_eligible.size and @is_eligible[node]
}

// Whether the subtree at this tree and position is eligible.
internal spec fn Scope.has(self, subtree: Subtree) -> Bool {
  subtree.tree < @roots.size and @has_node(@roots[subtree.tree] + subtree.position)
}

internal spec fn Scope.tree_count(self) -> Int { @roots.size }

internal spec fn Scope.tree_size(self, tree: Int) -> Int {
  require 0 <= tree < @roots.size

  (@roots.get(tree + 1) else @is_eligible.size) - @roots[tree]
}

internal spec fn is_in_focus(forest: Forest, node: Int, focus: [Int]?) -> Bool {
  trees = focus else return true
  any tree in trees { forest.is_in_tree(node, tree) }
}
