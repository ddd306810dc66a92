part of runs

// The power of two at or below a count.
pub spec fn spec_scale_floor(count: Int) -> Int {
  if 1 <= count <= 1 << 48 { 1 << (63 - Int(u64(count).leading_zeros())) } else { max(count, 1) }
}

spec fn spec_is_same_scale(forest: Forest, parent: Int, child: Int) -> Bool {
  spec_scale_floor(forest.ids(parent).size) <= forest.ids(child).size <= forest.ids(parent).size
}

// The first of a node's children, from `child` on, that's of its scale.
spec fn next_from(forest: Forest, parent: Int, child: Int) -> Int? {
  require 0 <= parent < forest.size(), parent < child
  decreases forest.size() - child
  claim if result is some(next) {
    child <= next < min(forest.spec_end(parent), forest.size())
      and spec_is_same_scale(forest, parent, next)
  }

  if child >= min(forest.spec_end(parent), forest.size()) { return none }
  if spec_is_same_scale(forest, parent, child) { return child }
  next_from(forest, parent, max(forest.spec_end(child), child + 1))
}

pub spec fn run_from(forest: Forest, top: Int) -> List<u32> {
  require 0 <= top < forest.size()
  decreases forest.size() - top
  claim result.size >= 1 and result[0] == top

  next = next_from(forest, top, top + 1) else return [u32(top)]
  [u32(top)] + run_from(forest, next)
}

spec fn last_count(forest: Forest, members: [u32]) -> Int {
  if members.size == 0 { 0 } else { forest.ids(members[members.size - 1]).size }
}

pub proof fn run_from_is_a_run(forest: Forest, top: Int) {
  require 0 <= top < forest.size()

  spec run = run_from(forest, top)

  decreases forest.size() - top

  claim is_run(forest, run, last_count(forest, run))
  claim is_stretch(forest, run)

  if next_from(forest, top, top + 1) is some(next) { run_from_is_a_run(forest, next) }
}

pub proof fn scales_are_in_order(a: Int, b: Int) {
  require 1 <= a <= 1 << 33, 1 <= b <= 1 << 33
  claim spec_scale_floor(a) <= a < 2 * spec_scale_floor(a)
  claim spec_scale_floor(a) <= spec_scale_floor(b)
    or (2 * spec_scale_floor(b) <= spec_scale_floor(a) and b < a)
}

spec fn has_node_above(forest: Forest, node: Int) -> Bool {
  any above in 0..min(node, forest.size()) { next_from(forest, above, above + 1) == node }
}

spec fn are_tops(forest: Forest, tops: [Int]) -> Bool {
  (every top in tops { 0 <= top < forest.size() })
    and every node in 0..forest.size() { tops.has(node) or has_node_above(forest, node) }
}

spec fn Span.of(self, nodes: [u32]) -> List<u32> {
  if @start <= @end <= nodes.size { nodes[@start..@end] } else { [] }
}

spec fn are_spans(spans: [Span], nodes: [u32], forest: Forest) -> Bool {
  every span in spans { is_run(forest, span.of(nodes), span.smallest) }
}

spec fn have_node(spans: [Span], nodes: [u32], node: Int) -> Bool {
  opaque

  any span in spans {
    any member in span.of(nodes) { member == node }
  }
}

// Whether some spans have each subtree that qualifies, of the run that starts at `top`.
spec fn have_run(
  spans: [Span],
  nodes: [u32],
  forest: Forest,
  top: Int,
  min_size: Int,
  scope: read Scope?,
) -> Bool {
  0 <= top < forest.size() and every node in run_from(forest, top) {
    not spec_qualifies(forest, node, min_size, scope) or have_node(spans, nodes, node)
  }
}

proof fn span_is_added(spans: [Span], nodes: [u32], span: Span, members: [u32], forest: Forest) {
  require are_spans(spans, nodes, forest), is_run(forest, members, span.smallest)
  require span.start == nodes.size, span.end == nodes.size + members.size
  claim are_spans(spans + [span], nodes + members, forest)
  claim every node: u32 {
    if members.has(node) or have_node(spans, nodes, node) {
      have_node(spans + [span], nodes + members, node)
    }
  }
}

proof fn tops_give_a_cover(
  runs: Runs,
  unsorted: [Span],
  forest: Forest,
  tops: [Int],
  min_size: Int,
  scope: read Scope?,
) {
  require are_spans(unsorted, runs.nodes, forest), are_tops(forest, tops)
  require every top in tops { have_run(unsorted, runs.nodes, forest, top, min_size, scope) }
  require is_permutation(runs.spans, unsorted)
  claim every run in 0..runs.size() {
    is_run(forest, runs.spec_members(run), runs.spec_smallest(run))
  }

  claim runs.cover(forest, min_size, scope)

  prove every span in unsorted {
    any run in 0..runs.size() { runs.spec_members(run) == span.of(runs.nodes) }
  }

  prove every node in 0..forest.size() {
    if spec_qualifies(forest, node, min_size, scope) { runs.has(node) }
  } by {
    node_is_in_a_run(forest, tops, node)
  }
}

spec fn is_below(forest: Forest, top: Int, node: Int) -> Bool {
  0 <= top < forest.size() and any member in run_from(forest, top) { member == node }
}

proof fn node_is_in_a_run(forest: Forest, tops: [Int], node: Int) {
  require are_tops(forest, tops), 0 <= node < forest.size()
  decreases node
  claim any top in tops { is_below(forest, top, node) }

  prove every above in 0..node {
    if next_from(forest, above, above + 1) == node {
      any top in tops { is_below(forest, top, node) }
    }
  } by {
    node_is_in_a_run(forest, tops, above)
    prove every top in tops {
      if is_below(forest, top, above) { is_below(forest, top, node) }
    } by {
      next_is_in_the_run(forest, top, above, node)
    }
  }
}

proof fn next_is_in_the_run(forest: Forest, top: Int, above: Int, node: Int) {
  require 0 <= top < forest.size(),
    0 <= above < forest.size(),
    next_from(forest, above, above + 1) == node
  require any member in run_from(forest, top) { member == above }
  decreases forest.size() - top
  claim any member in run_from(forest, top) { member == node }

  if next_from(forest, top, top + 1) is some(next) {
    if top != above { next_is_in_the_run(forest, next, above, node) }
  }
}
