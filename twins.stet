// Tells which subtrees are identical, so that only one of them has to be measured.
//
// Two subtrees are *twins* if their roots have the same fragments and their children are twins. So
// each node is read once, however many of the subtrees around it are asked about.
import ./fingerprints { mixed }
import ./forest { Forest, Node, inner_ids_join, subtree_is_inside }

// For each node that has been read, `firsts` has the first of its twins to be read.
pub type Twins { pub readonly forest: read Forest, firsts: List<u32?>, by_hash: Map<u64, u32> }
  claim every node, first in @firsts {
    if first is some(twin) { have_the_same_ids(@forest, node, twin) }
  }

spec fn have_the_same_ids(forest: Forest, a: Node, b: Node) -> Bool {
  0 <= a < forest.size()
    and 0 <= b < forest.size()
    and forest.rooted_ids(a) == forest.rooted_ids(b)
    and forest.inner_ids(a, forest.spec_end(a)) == forest.inner_ids(b, forest.spec_end(b))
}

pub fn Twins.new(forest: Forest) -> Twins {
  claim identical(result.forest, forest)

  Twins { forest, firsts: [], by_hash: Map() }
}

// Returns the subtree that stands for this one and all of its twins.
pub fn Twins.first(edit self, top: Node) -> Node {
  claim identical(@forest, old @forest) and @forest.ids(result) == @forest.ids(top)

  end = @forest.end(top)
  @firsts.grow_to(end, none)
  if @firsts[top] is some(known) { return known }
  for node in reverse top + 1..end {
    if @firsts[node] is none { _ = @add(node) }
  }

  @add(top)
}

// Reads a node whose children have been read, and returns its first twin. The hash only proposes
// one, so a collision can cost time, but can't make an answer wrong.
fn Twins.add(edit self, node: Node) -> Node {
  proved require 0 <= node < @forest.size()
  claim identical(@forest, old @forest) and have_the_same_ids(@forest, node, result)

  hash = @hash(node)
  proposed = Int(@by_hash.get_or_insert(hash, u32(node)))
  first = if @are_twins(node, proposed) { proposed } else { node }
  @firsts[node] = u32(first)
  first
}

fn Twins.hash(self, node: Node) -> u64 {
  var hash = mixed(u64(@forest.labels[node])), child = node + 1
  while child < @forest.end(node) {
    hash = mixed(hash ^ u64(@first_of_child(child)))
    child = @forest.end(child)
  }

  hash
}

fn Twins.are_twins(self, a: Node, b: Node) -> Bool {
  claim if result { have_the_same_ids(@forest, a, b) }

  if @forest.rooted_fragments(a) != @forest.rooted_fragments(b) { return false }
  if @forest.inner_fragments(a, a + 1) != @forest.inner_fragments(b, b + 1) { return false }

  (a_end, b_end) = (@forest.end(a), @forest.end(b))
  var a_child = a + 1, b_child = b + 1
  while a_child < a_end and b_child < b_end {
    invariant @forest.inner_ids(a, a_child) == @forest.inner_ids(b, b_child)

    if @first_of_child(a_child) != @first_of_child(b_child) { return false }
    proof {
      inner_ids_join(@forest, a, a_child, @forest.spec_end(a_child))
      inner_ids_join(@forest, b, b_child, @forest.spec_end(b_child))
    }

    (a_child, b_child) = (@forest.end(a_child), @forest.end(b_child))
  }

  a_child == a_end and b_child == b_end
}

fn Twins.first_of_child(self, child: Node) -> u32 {
  @firsts[child] else panic("children are read before their parent")
}
