// Trees and scopes for the tests, written out or generated.
import lookalike { FragmentShape, Index, Scope, Subtree, Tree, Verdict }
import random

pub data Node { label: Text, children: List<Node> = [] }

pub fn Node.tree(self) -> Tree<Text> {
  Tree<Text>.new(self, node => node.label, node => node.children)
}

// Reads a tree such as "a(b fn(d))".
pub fn parse(text: Str) -> Node {
  var open: List<Node> = [Node { label: "" }]
  spaced = text.replace("(", " ( ").replace(")", " ) ")
  for word in spaced.words() {
    match word {
      "(" => open.push(open[open.size - 1].children.pop() else panic("no label before ("))
      ")" => {
        closed = open.remove(open.size - 1)
        open[open.size - 1].children.push(closed)
      }
      else => open[open.size - 1].children.push(Node { label: word })
    }
  }

  open[0].children[0]
}

pub fn tree(text: Str) -> Tree<Text> { parse(text).tree() }

pub fn indexed(texts: [Str]) -> Index<Text> { Index.new(texts.map(text => tree(text))) }

// The test for a scope of functions, with generated code left out.
pub fn functions(_subtree: Subtree, label: Text) -> Verdict {
  match label {
    "gen" => :shut_out
    "fn" => :accept
    else => :pass_over
  }
}

// A generated test for a scope, which accepts about so many quarters of the subtrees.
pub data Judge { seed: u32, quarters: SmallWidth }

pub fn Judge.verdict(self, tree: Int, position: Int) -> Verdict {
  var rng = random.new(u64((Int(@seed) * 1000 + tree) * 1000 + position))
  if rng.below(24) == 0 { return :shut_out }
  if rng.below(4) < @quarters { :accept } else { :pass_over }
}

pub fn Judge.scope(self, index: Index<Text>) -> Scope {
  index.scope((subtree, _) => @verdict(subtree.tree, subtree.position))
}

pub type SmallWidth = Int where 1 <= it <= 4
pub type Tenths = Int where 0 <= it <= 10

// What a generated test varies. Few labels make accidental likenesses, and many make none.
pub data World { seed: u32, ancestors: SmallWidth, siblings: SmallWidth, labels: SmallWidth }

pub fn World.shape(self) -> FragmentShape {
  FragmentShape { ancestors: @ancestors, siblings: @siblings }
}

pub fn World.index(self, roots: [Node]) -> Index<Text> {
  Index.new(roots.map(root => root.tree()), @shape())
}

// Grows trees out of new nodes and copies of earlier subtrees, some of them changed a little.
pub fn World.trees(self, count: Int, max_size: Int = 24) -> List<Node> {
  var grower = Grower { rng: random.new(@seed), labels: @labels * @labels, grown: [] }
  List.filled_by(count, _ => grower.grow(1 + grower.rng.below(max_size)))
}

// Tall, thin trees, which each hang one random spine over a part of a common one.
pub fn World.tall_trees(self, count: Int) -> List<Node> {
  var grower = Grower { rng: random.new(@seed), labels: @labels * @labels, grown: [] }
  var tails: List<Node> = [Node { label: grower.label() }]
  for _ in 0..28 { tails.push(grower.extended(tails[tails.size - 1])) }
  List.filled_by(count, _ => {
    var node = tails[grower.rng.below(tails.size)]
    for _ in 0..grower.rng.below(24) { node = grower.extended(node) }
    node
  })
}

// Each tree has several parts, so that many copies are within one tree.
pub fn World.modules(self, are_tall: Bool) -> List<Node> {
  parts = if are_tall { @tall_trees(3) } else { @trees(7, 16) }
  parts.chunks(if are_tall { 2 } else { 3 }).map(children => Node { label: "m", children })
}

type Grower { rng: random.Rng, labels: Int, grown: List<(Int, Node)> }

fn Grower.grow(edit self, size: Int) -> Node {
  var node = Node { label: @label() }
  fitting = @grown.filter(((grown_size, _)) => size / 2 < grown_size <= size)
  if not fitting.is_empty() and @rng.below(2) == 0 {
    node = fitting[@rng.below(fitting.size)].1
    for _ in 0..@rng.below(3) { @change(edit node) }
  } else {
    var left = size - 1
    while left > 0 {
      child_size = if @rng.below(4) == 0 { left } else { 1 + @rng.below(left) }
      node.children.push(@grow(child_size))
      left -= child_size
    }
  }

  @grown.push((size, node))
  node
}

fn Grower.extended(edit self, take below: Node) -> Node {
  var node = Node { label: @label(), children: [below] }
  if @rng.below(4) == 0 {
    node.children.insert(@rng.below(2), Node { label: @label() })
  }

  node
}

fn Grower.label(edit self) -> Text { "{@rng.below(@labels)}" }

fn Grower.change(edit self, edit node: Node) {
  if node.children.is_empty() {
    node.label = @label()
    return
  }

  at = @rng.below(node.children.size)
  match @rng.below(6) {
    0 => node.children.insert(at, Node { label: @label() })
    1 => node.children.remove(at)
    else => @change(edit node.children[at])
  }
}
