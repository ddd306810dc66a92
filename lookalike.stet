// Finds lookalike subtrees across a forest of trees.

pub module

import ./tree

pub type Tree<Label: Owned> = tree.Tree<Label>
