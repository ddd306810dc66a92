// Builds the scripts' trees.
import lookalike { Tree }
import random

// Node 0 is the root, and each other node has an earlier one for its parent.
pub fn tree_of<Label: Copy + Owned>(labels: [Label], parent_of: fn(Int) -> Int) -> Tree<Label> {
  var children = List.filled(labels.size, List<Int>())
  for at in 1..labels.size { children[parent_of(at)].push(at) }
  Tree<Label>.new(0, at => labels[at], at => children[at])
}

// The structure of a tree, whatever its size and labels.
pub type Outline = chain | nested_list | binary | tables | records | flat

pub fn Outline.tree<Label: Copy + Owned>(self, labels: [Label]) -> Tree<Label> {
  tree_of(labels, at => match self {
    :chain => at - 1
    :nested_list => parent_in_list(at)
    :binary => (at - 1) / 2
    :tables => if at <= 2 { 0 } else { 1 + at % 2 }
    :records => if at % 20 == 1 { 0 } else { (at - 1) / 20 * 20 + 1 }
    :flat => 0
  })
}

// Two trees that differ only in the label of their last node.
pub fn two_versions(outline: Outline, nodes: Size, distinct_labels: Int) -> List<Tree<Int>> {
  var rng = random.new(1)
  var labels = List.filled_by(nodes, _ => rng.below(distinct_labels))
  first = outline.tree(labels)
  labels[nodes - 1] = if labels[nodes - 1] == 0 { 1 } else { 0 }
  [first, outline.tree(labels)]
}

// Nests a list as a parser might: each cell has an item, and then the rest of the list. An item is
// a chain of `item_size` nodes.
pub fn parent_in_list(at: Int, item_size: Size = 1) -> Int {
  cell_size = 1 + item_size
  if at % cell_size == 0 { at - cell_size } else { at - 1 }
}

// The list of `a b` is `cons(a cons(b nil))`. Each leaf is under `depth` nodes labeled `item`.
pub fn cons_list(length: Size, depth: Size, leaf: fn(Int) -> Text) -> Tree<Text> {
  tree_of(cons_labels(length, depth, leaf), at => parent_in_list(at, item_size: depth + 1))
}

// That list's labels, in preorder.
pub fn cons_labels(length: Size, depth: Size, leaf: fn(Int) -> Text) -> List<Text> {
  var labels = List<Text>()
  for at in 0..length {
    labels.push("cons")
    labels.grow_by(depth, "item")
    labels.push(leaf(at))
  }

  labels.push("nil")
  labels
}

// Reads a tree such as "f(a g(b))".
pub fn parse(text: Str) -> Tree<Text> {
  spaced = text.replace("(", " ( ").replace(")", " ) ")
  var labels = List<Str>(), children = List<List<Int>>(), open = List<Int>()
  for word in spaced.words() {
    match word {
      "(" => open.push(labels.size - 1)
      ")" => _ = open.pop()
      else => {
        if open.last() is some(parent) { children[parent].push(labels.size) }
        labels.push(word)
        children.push([])
      }
    }
  }

  Tree<Text>.new(0, at => labels[at], at => children[at])
}

pub fn parse_all(texts: [Text]) -> List<Tree<Text>> { texts.map(text => parse(text)) }

// A node with `count` children.
pub fn node(label: Str, count: Size, child: fn(Int) -> Text) -> Text {
  "{label}({List.filled_by(count, child).join(" ")})"
}
