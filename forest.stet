// Holds the fragments of every subtree of some trees, in space that's linear in their nodes.
//
// A subtree is described as if it stood alone, with blanks above its root, so that its surroundings
// make no difference. Each fragment is stored with its topmost node. One with no blank ancestor is
// *inner*, and belongs to every subtree that has that node. Any other is *rooted*, and belongs only
// to that node's own subtree. Nodes are in preorder, so a subtree's inner fragments are one slice.
part proofs/forest

import ./cut { adds, cut, numbered }
import ./fragment { Dictionary, FragmentId, FragmentShape, LabelId, blank, spells }
import ./grams { distance_between, grams_from, inner_grams, rooted_and_inner_are_all, stored_grams }
import ./profile { Profile }
import ./subtree { Subtree }
import ./tree { Tree }

// A node's position among the nodes of all the trees. It also stands for that node's subtree.
pub type Node = Int

pub type Forest {
  pub readonly roots: List<Node> = [],
  pub readonly labels: List<LabelId> = [],
  parents: List<u32> = [],   // A root is its own parent here.
  children: List<u32> = [],  // Node n's are from child_starts[n] up to child_starts[n + 1].
  child_starts: List<u32> = [0],
  node_counts: List<u32> = [],
  inner: FragmentsByNode = FragmentsByNode {},
  rooted: FragmentsByNode = FragmentsByNode {},
}
  claim @inner.is_valid() and @inner.starts.size == @node_counts.size + 1
  claim @rooted.is_valid() and @rooted.starts.size == @node_counts.size + 1
  claim @node_counts.size <= 0xffff_ffff
    and sizes_nest(@node_counts)
    and are_roots(@roots, @node_counts)
  claim have_fragments(@rooted, @inner, @node_counts)
  claim @labels.size == @node_counts.size

// The fragments of node n are those from starts[n] up to starts[n + 1].
type FragmentsByNode { ids: List<FragmentId> = [], starts: List<u32> = [0] }

fn FragmentsByNode.between(self, start: Node, end: Node) -> [FragmentId] {
  claim if @is_valid() { result == @span(start, end) }

  @ids[@starts[start]..@starts[end]]
}

fn FragmentsByNode.end_node(edit self) { @starts.push(u32(@ids.size)) }

// Fragments are numbered in 32 bits, which allows 536 million nodes with the default shape.
pub data TooLarge { max_nodes: Int }

TooLarge is Shown {
  fn text(self) -> Text { "fragments of this shape allow at most {@max_nodes} nodes" }
}

// A node is the parent in at most `siblings + 1` fragments on average, each of which is stored for
// at most `ancestors` topmost nodes.
pub fn max_nodes(shape: FragmentShape) -> Int {
  spec per_node = shape.ancestors * (shape.siblings + 1)

  claim 0 <= result <= 0xffff_ffff
  claim result * per_node <= 0xffff_ffff < (result + 1) * per_node

  Int(i128(0xffff_ffff / shape.ancestors) / (i128(shape.siblings) + 1))
}

pub fn Forest.new() -> Forest {
  claim result.size() == 0 and result.tree_count() == 0

  Forest {}
}

// Adds a tree, and returns its root. Every call has to be given the same dictionary.
pub fn Forest.add<Label: Key + Copy + Owned>(
  edit self,
  tree: Tree<Label>,
  edit dictionary: Dictionary<Label>,
) -> Node fails TooLarge {
  claim fails == ((old self).size() + tree.size() > max_nodes(old dictionary.shape))
  claim if succeeds {
    dictionary.extends(old dictionary)
      and @extends(old self)
      and @size() == result + tree.size()
      and @tree_count() == (old self).tree_count() + 1
      and @root((old self).tree_count()) == result
      and result == (old self).size()
      and @holds((old self).tree_count(), tree, dictionary)
  }

  root = @size()
  limit = max_nodes(dictionary.shape)
  if root + tree.size() > limit { fail TooLarge { max_nodes: limit } }

  store_nodes(tree, edit dictionary, edit @rooted, edit @inner, edit @node_counts, edit @labels)
  @roots.push(root)
  proof {
    earlier_nodes_are_kept(old self, @rooted, @inner, @node_counts)
    tree_is_stored(@rooted, @inner, @node_counts, root, tree, dictionary)
    all_have_fragments(old self, @rooted, @inner, @node_counts, tree, dictionary)
  }

  @link_nodes(root)
  root
}

fn store_nodes<Label: Key + Copy + Owned>(
  tree: Tree<Label>,
  edit dictionary: Dictionary<Label>,
  edit rooted: FragmentsByNode,
  edit inner: FragmentsByNode,
  edit node_counts: List<u32>,
  edit labels: List<LabelId>,
) {
  proved require rooted.is_valid() and inner.is_valid()
  claim dictionary.extends(old dictionary)
  claim rooted.adds(old rooted, :rooted, tree, tree.size(), dictionary)
  claim inner.adds(old inner, :inner, tree, tree.size(), dictionary)
  claim adds_sizes(old node_counts, node_counts, tree, tree.size())
  claim (old labels).is_prefix_of(labels) and labels.size == old labels.size + tree.size()
  claim has_labels(labels, old labels.size, tree, dictionary)

  nodes = numbered(tree, edit dictionary)
  labels.extend(nodes.labels)
  width = dictionary.shape.ancestors + dictionary.shape.siblings
  var row = List.filled(width, blank), path = List<LabelId>()
  for top in 0..tree.size() {
    spec (earlier, rooted_before, inner_before) = (dictionary, rooted, inner)
    cut(nodes, top, edit dictionary, edit rooted.ids, edit inner.ids, edit row, edit path)
    inner.end_node()
    rooted.end_node()
    node_counts.push(u32(nodes.sizes[top]))
    proof node_is_added(old rooted, rooted_before, rooted, :rooted, tree, top, earlier, dictionary)
    proof node_is_added(old inner, inner_before, inner, :inner, tree, top, earlier, dictionary)
  }
}

fn Forest.link_nodes(edit self, root: Node) {
  claim identical(self, Forest {
    ..old self,
    parents: @parents,
    children: @children,
    child_starts: @child_starts,
  })

  @parents.grow_to(@size(), u32(root))
  for parent in root..@size() {
    var child = parent + 1
    while child < @end(parent) {
      @parents[child] = u32(parent)
      @children.push(u32(child))
      child = @end(child)
    }

    @child_starts.push(u32(@children.size))
  }
}

// The number of nodes.
pub fn Forest.size(self) -> Int { @node_counts.size }

pub fn Forest.parent(self, node: Node) -> Node? {
  if @parents[node] == node { none } else { Int(@parents[node]) }
}

fn Forest.children_of(self, node: Node) -> [u32] {
  @children[@child_starts[node]..@child_starts[node + 1]]
}

pub fn Forest.tree_of(self, node: Node) -> Int {
  claim if 0 <= node < @size() { @is_in_tree(node, result) }

  @roots.partition_point(root => root <= node) - 1
}

pub fn Forest.subtree(self, node: Node) -> Subtree {
  claim @spec_has(result) and @spec_node(result) == node and result.size == @node_counts[node]

  tree = @tree_of(node)
  Subtree.at(tree, node - @roots[tree], @node_counts[node])
}

pub fn Forest.node(self, subtree: Subtree) -> Node {
  claim result == @spec_node(subtree)

  @roots[subtree.tree] + subtree.position
}

pub fn Forest.has(self, subtree: Subtree) -> Bool {
  claim result == @spec_has(subtree)

  root = @roots.get(subtree.tree) else return false
  subtree.position < @node_counts[root] and subtree.size == @node_counts[root + subtree.position]
}

// Which child to take at each step, to get from a tree's root to a node.
pub fn Forest.path(self, node: Node) -> List<Int> {
  var path = List<Int>(), at = node
  while @parent(at) is some(parent) {
    path.push(@children_of(parent).partition_point(child => child < at))
    at = parent
  }

  path.reverse()
  path
}

pub fn Forest.follow(self, tree: Int, path: [Int]) -> Node? {
  var node = try @roots.get(tree)
  for rank in path { node = try @children_of(node).get(rank) }
  node
}

pub fn Forest.node_count(self, node: Node) -> Int { @node_counts[node] }

// The first node after a subtree.
pub fn Forest.end(self, node: Node) -> Node {
  claim 0 <= node < @node_counts.size and result == @spec_end(node)

  node + @node_counts[node]
}

pub spec fn Forest.spec_end(self, node: Int) -> Int {
  node + if 0 <= node < @node_counts.size { @node_counts[node] } else { 1 }
}

pub fn Forest.inner_fragments(self, start: Node, end: Node) -> [FragmentId] {
  claim result == @inner_ids(start, end)

  @inner.between(start, end)
}

pub fn Forest.rooted_fragments(self, node: Node) -> [FragmentId] {
  claim result == @rooted_ids(node)

  @rooted.between(node, node + 1)
}

// How many fragments a subtree has, counting repeats.
pub fn Forest.fragment_count(self, node: Node) -> Int {
  claim result == @ids(node).size

  @rooted_fragments(node).size + @inner_fragments(node, @end(node)).size
}

// Takes subtrees that each contain the next. The result has every fragment as many times as any
// one of them does. Adding up their rooted ones would make a list seem to share far more.
internal fn Forest.joint_profile(self, nested: [u32]) -> Profile {
  proved require @are_nested(nested)
  claim every node in nested { result.has_all(@ids(node)) }

  var profile = Profile.new()
  for at, node in nested {
    invariant every done in nested[..at] { profile.has_all(@rooted_ids(done)) }

    profile.include(@rooted_fragments(node))
  }

  profile.add(@inner_fragments(nested[0], @end(nested[0])))
  prove every at, node in nested { profile.has_all(@ids(node)) } by {
    first_has_all_inner_ids(self, nested, at)
  }

  profile
}

pub fn Forest.profile(self, node: Node) -> Profile {
  claim result.counts_all(@ids(node))

  var profile = Profile.new()
  profile.add(@rooted_fragments(node))
  profile.add(@inner_fragments(node, @end(node)))
  profile
}

// The ids of a subtree's fragments.
pub spec fn Forest.ids(self, node: Node) -> List<FragmentId> {
  claim result.size <= 1 << 33

  ids_at(@rooted, @inner, @node_counts, node)
}

pub spec fn Forest.rooted_ids(self, node: Node) -> List<FragmentId> { @rooted.span(node, node + 1) }

pub spec fn Forest.inner_ids(self, start: Node, end: Node) -> List<FragmentId> {
  @inner.span(start, end)
}

// The fragments of some nested subtrees, with the inner ones that they share listed just once.
pub spec fn Forest.all_ids(self, nested: [u32]) -> List<FragmentId> {
  if nested.size == 0 or nested[0] >= @size() { return [] }
  @all_rooted_ids(nested) + @inner_ids(nested[0], nested[0] + @node_counts[nested[0]])
}

pub spec fn Forest.all_rooted_ids(self, nodes: [u32]) -> List<FragmentId> {
  if nodes.size == 0 { return [] }
  @all_rooted_ids(nodes[..nodes.size - 1]) + @rooted_ids(nodes[nodes.size - 1])
}

pub spec fn Forest.tree_count(self) -> Int { @roots.size }

pub spec fn Forest.root(self, number: Int) -> Int {
  if 0 <= number < @roots.size { @roots[number] } else { -1 }
}

pub spec fn Forest.is_in_tree(self, node: Node, tree: Int) -> Bool {
  0 <= tree < @roots.size and @roots[tree] <= node < @spec_end(@roots[tree])
}

// The number of the tree that a node is in.
pub spec fn Forest.home(self, node: Node) -> Int {
  opaque

  if @roots.is_empty() { -1 } else { last_root(@roots, @roots.size, node) }
}

// Whether a subtree is one of this forest's.
pub spec fn Forest.spec_has(self, subtree: Subtree) -> Bool {
  top = @spec_node(subtree)
  subtree.tree < @roots.size
    and 0 <= @roots[subtree.tree]
    and top < @size()
    and subtree.position < @node_counts[@roots[subtree.tree]]
    and subtree.size == @node_counts[top]
}

// A subtree's node.
pub spec fn Forest.spec_node(self, subtree: Subtree) -> Int {
  if subtree.tree < @roots.size { @roots[subtree.tree] + subtree.position } else { -1 }
}

// Whether there are some subtrees, and each contains the next.
pub spec fn Forest.are_nested(self, nodes: [u32]) -> Bool {
  nodes.size >= 1 and (every node in nodes { node < @size() }) and every j in 0..nodes.size {
    every i in 0..j {
      nodes[i] < nodes[j] and @spec_end(nodes[j]) <= @spec_end(nodes[i])
    }
  }
}

// Whether two subtrees have no node in common, and are within some distance of each other.
pub spec fn Forest.are_copies(self, a: Node, b: Node, max_distance: F64) -> Bool {
  opaque

  0 <= a < @size()
    and 0 <= b < @size()
    and (@spec_end(a) <= b or @spec_end(b) <= a)
    and distance_between(@ids(a), @ids(b)) <= max_distance
}

// Whether one of the trees is this one: each of its subtrees has the right size and fragments.
pub spec fn Forest.holds<Label: Key + Copy + Owned>(
  self,
  number: Int,
  tree: Tree<Label>,
  dictionary: Dictionary<Label>,
) -> Bool {
  0 <= number < @roots.size
    and is_stored(@rooted, @inner, @node_counts, @roots[number], tree, dictionary)
    and has_labels(@labels, @roots[number], tree, dictionary)
}

pub spec fn Forest.holds_just<Label: Key + Copy + Owned>(
  self,
  trees: [Tree<Label>],
  dictionary: Dictionary<Label>,
) -> Bool {
  trees.size == @roots.size and every number, tree in trees { @holds(number, tree, dictionary) }
}

// Whether this has all of an earlier forest's trees, unchanged.
pub spec fn Forest.extends(self, earlier: Forest) -> Bool {
  earlier.roots.is_prefix_of(@roots)
    and earlier.labels.is_prefix_of(@labels)
    and keeps_nodes(earlier, @rooted, @inner, @node_counts)
}
