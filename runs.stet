// Groups a forest's subtrees into runs, which are what a search looks at.
//
// Subtrees are of one *scale* if their fragment counts are between the same two powers of two. A
// parent has more fragments than its children have together, so at most one child is of its scale.
// A *run* is a path down a tree that stays at one scale. A node lies inside at most one run of each
// scale, so all the runs can be read in n log n steps, however deep the trees are.
part proofs/runs

import ./forest { Forest, Node, subtree_is_inside }
import ./scope { Scope, qualifies, spec_qualifies }
import ./sieve { FragmentCount }

pub type RunId = Int

// A run's subtrees are the `nodes` from `start` up to `end`. The last has `smallest` fragments.
data Span { start: u32, end: u32, smallest: FragmentCount }

// The runs are in order of their smallest subtrees' fragment counts, and then of their trees.
pub type Runs { nodes: List<u32>, spans: List<Span> }

// Leaves out the subtrees that are ineligible or have fewer than `min_size` nodes.
pub fn Runs.new(forest: Forest, min_size: Size = 0, scope: read Scope? = none) -> Runs {
  claim result.are_in(forest) and result.cover(forest, min_size, scope)

  tops = tops_of(forest)
  var nodes = List<u32>(), spans = List<Span>(), members = List<u32>()
  for at, top in tops {
    invariant every done in tops[..at] { have_run(spans, nodes, forest, done, min_size, scope) }

    members.clear()
    push_rest_of_run(forest, top, edit members)
    proof run_from_is_a_run(forest, top)
    keep_qualifying(forest, edit members, min_size, scope)
    last = members.last() else continue
    (start, end) = (u32(nodes.size), u32(nodes.size + members.size))
    span = Span { start, end, smallest: forest.fragment_count(last) }
    proof span_is_added(spans, nodes, span, members, forest)
    spans.push(span)
    nodes.extend(members)
  }

  spec unsorted = spans
  spans.sort_by_int(span => span.smallest)
  runs = Runs { nodes, spans }
  proof tops_give_a_cover(runs, unsorted, forest, tops, min_size, scope)
  runs
}

fn keep_qualifying(forest: Forest, edit members: List<u32>, min_size: Size, scope: read Scope?) {
  proved require is_stretch(forest, members)
    and is_run(forest, members, last_count(forest, members))
  claim members.is_empty() or is_run(forest, members, last_count(forest, members))
  claim every node in old members {
    not spec_qualifies(forest, node, min_size, scope) or members.has(node)
  }

  members.retain(node => qualifies(forest, node, min_size, scope))
  proof if not members.is_empty() {
    subtree_is_inside(forest, members[members.size - 1])
    scales_are_in_order(last_count(forest, old members), last_count(forest, members))
  }
}

// Returns the nodes that aren't the next in any run.
fn tops_of(forest: Forest) -> List<Node> {
  claim are_tops(forest, result)

  var is_top = List.filled(forest.size(), true), tops = List<Node>()
  for node in 0..forest.size() {
    invariant every other in 0..forest.size() { is_top[other] or has_node_above(forest, other) }
    invariant every other in 0..node { tops.has(other) or has_node_above(forest, other) }

    if is_top[node] { tops.push(node) }
    if next_in_run(forest, node) is some(next) { is_top[next] = false }
  }

  tops
}

// The least fragment count that's of the same scale as this one.
pub fn scale_floor(fragment_count: Int) -> Int {
  claim if 1 <= fragment_count <= 1 << 48 { result == spec_scale_floor(fragment_count) }

  1 << (63 - Int(u64(fragment_count).leading_zeros()))
}

// A child never has more fragments than its parent. Testing that here means that a run's bounds
// don't depend on how fragments are cut.
fn is_same_scale(forest: Forest, parent: Node, child: Node) -> Bool {
  proved require 0 <= parent < forest.size()
  claim result == spec_is_same_scale(forest, parent, child)

  count = forest.fragment_count(parent)
  scale_floor(count) <= forest.fragment_count(child) <= count
}

// Adds a node to `nodes`, and then those that are below it in its run.
internal fn push_rest_of_run(forest: Forest, first: Node, edit nodes: List<u32>) {
  proved require 0 <= first < forest.size()
  claim nodes == old nodes + run_from(forest, first)

  var next: Node? = first
  while next is some(node) {
    invariant match next {
      some(top) => 0 <= top < forest.size()
        and nodes + run_from(forest, top) == old nodes + run_from(forest, first)
      none => nodes == old nodes + run_from(forest, first)
    }

    nodes.push(u32(node))
    next = next_in_run(forest, node)
  }
}

fn next_in_run(forest: Forest, parent: Node) -> Node? {
  proved require 0 <= parent < forest.size()
  claim result == next_from(forest, parent, parent + 1)

  var child = parent + 1
  while child < forest.end(parent) {
    invariant child > parent
      and next_from(forest, parent, child) == next_from(forest, parent, parent + 1)

    if is_same_scale(forest, parent, child) { return child }
    child = forest.end(child)
  }

  none
}

pub fn Runs.size(self) -> Int { @spans.size }

// A run's subtrees, from the largest down.
pub fn Runs.members(self, run: RunId) -> [u32] {
  claim 0 <= run < @size() and result == @spec_members(run)

  @nodes[@spans[run].start..@spans[run].end]
}

// Orders runs by their trees, and then in preorder.
pub fn Runs.place(self, run: RunId) -> Int { @spans[run].start }

// The fragment count of a run's smallest subtree.
pub fn Runs.smallest(self, run: RunId) -> Int {
  claim 0 <= run < @size() and result == @spec_smallest(run)

  @spans[run].smallest
}

pub spec fn Runs.spec_smallest(self, run: RunId) -> Int {
  if 0 <= run < @spans.size { @spans[run].smallest } else { 0 }
}

// Counts the runs whose smallest fragment count passes a test, which has to pass all lower counts.
pub fn Runs.count_while(self, passes: fn(Int) -> Bool) -> Int {
  @spans.partition_point(span => passes(span.smallest))
}

pub spec fn Runs.spec_members(self, run: RunId) -> List<u32> {
  opaque

  if 0 <= run < @spans.size { @spans[run].of(@nodes) } else { [] }
}

// Whether the runs are as this module describes them.
pub spec fn Runs.are_in(self, forest: Forest) -> Bool {
  (every run in 0..@size() { is_run(forest, @spec_members(run), @spec_smallest(run)) })
    and every b in 0..@size() {
      every a in 0..b { @spec_smallest(a) <= @spec_smallest(b) }
    }
}

// Whether every subtree that's eligible and large enough is in a run.
pub spec fn Runs.cover(self, forest: Forest, min_size: Int, scope: read Scope?) -> Bool {
  every node in 0..forest.size() {
    not spec_qualifies(forest, node, min_size, scope) or @has(node)
  }
}

pub spec fn Runs.has(self, node: Node) -> Bool {
  opaque

  any run in 0..@size() {
    any member in @spec_members(run) { member == node }
  }
}

pub spec fn is_run(forest: Forest, members: [u32], smallest: Int) -> Bool {
  1 <= smallest <= 1 << 33 and forest.are_nested(members) and every node in members {
    smallest
      <= forest.ids(node).size
      <= forest.ids(members[0]).size
      < 2 * spec_scale_floor(smallest)
  }
}

// Whether each subtree contains the next, and has at least as many fragments.
pub spec fn is_stretch(forest: Forest, nodes: [u32]) -> Bool {
  forest.are_nested(nodes) and every j in 0..nodes.size {
    every i in 0..j { forest.ids(nodes[j]).size <= forest.ids(nodes[i]).size }
  }
}
