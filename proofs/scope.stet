part of scope

// Whether the subtrees so far are marked as the test says, and none that's shut out is unfinished.
spec fn follows<Label: Owned, E>(
  is_eligible: [Bool],
  forest: Forest,
  trees: [Tree<Label>],
  verdict_on: fn(Subtree, Label) -> Verdict fails E,
) -> Bool {
  every part: Subtree {
    top = forest.spec_node(part)
    if forest.spec_has(part) and top < is_eligible.size {
      is_eligible[top] == is_chosen(forest, trees, part, verdict_on)
        and if has_verdict(trees, part, :shut_out, verdict_on) {
          top + part.size <= is_eligible.size
        }
    }
  }
}

spec fn is_chosen<Label: Owned, E>(
  forest: Forest,
  trees: [Tree<Label>],
  part: Subtree,
  verdict_on: fn(Subtree, Label) -> Verdict fails E,
) -> Bool {
  has_verdict(trees, part, :accept, verdict_on) and every outer: Subtree {
    if forest.spec_has(outer) and outer.contains(part) {
      not has_verdict(trees, outer, :shut_out, verdict_on)
    }
  }
}

proof fn node_has_one_subtree(forest: Forest, subtree: Subtree) {
  require forest.spec_has(subtree)
  claim every part: Subtree {
    if forest.spec_has(part) and forest.spec_node(part) == forest.spec_node(subtree) {
      part == subtree
    }
  }
}
