part of lookalike

proof fn subtrees_are_right<Label: Key + Copy + Owned>(index: Index<Label>) {
  claim every part: Subtree { index.has(part) == index.forest.owns(part) } by {
    if part.tree < index.trees.size {
      subtrees_are_the_trees(index.forest, index.trees[part.tree], index.dictionary, part)
    }
  }
}
