part of runs

// The power of two at or below a count.
pub spec fn scale_of(count: Int) -> Int {
  if 1 <= count <= 1 << 48 { 1 << (63 - Int(u64(count).leading_zeros())) } else { max(count, 1) }
}

spec fn shares_scale(forest: Forest, parent: Int, child: Int) -> Bool {
  scale_of(forest.ids(parent).size) <= forest.ids(child).size <= forest.ids(parent).size
}

// The first of a node's children, from `child` on, that's of its scale.
spec fn next_from(forest: Forest, parent: Int, child: Int) -> Int? {
  require 0 <= parent < forest.size(), parent < child
  decreases forest.size() - child
  claim if result is some(next) {
    child <= next < min(forest.past(parent), forest.size()) and shares_scale(forest, parent, next)
  }

  if child >= min(forest.past(parent), forest.size()) { return none }
  if shares_scale(forest, parent, child) { return child }
  next_from(forest, parent, max(forest.past(child), child + 1))
}

pub spec fn run_from(forest: Forest, top: Int) -> List<u32> {
  require 0 <= top < forest.size()
  decreases forest.size() - top
  claim result.size >= 1 and result[0] == top

  next = next_from(forest, top, top + 1) else return [u32(top)]
  [u32(top)] + run_from(forest, next)
}

spec fn last_count(forest: Forest, members: [u32]) -> Int {
  if members.size == 0 { 0 } else { forest.ids(members[members.size - 1]).size }
}

pub proof fn run_from_is_a_run(forest: Forest, top: Int) {
  require 0 <= top < forest.size()

  spec run = run_from(forest, top)

  decreases forest.size() - top

  claim is_run(forest, run, forest.ids(top).size, last_count(forest, run))
  claim is_stretch(forest, run)

  if next_from(forest, top, top + 1) is some(next) { run_from_is_a_run(forest, next) }
}

spec fn has_node_above(forest: Forest, node: Int) -> Bool {
  any above in 0..min(node, forest.size()) { next_from(forest, above, above + 1) == node }
}

spec fn are_tops(forest: Forest, tops: [Int]) -> Bool {
  (every top in tops { 0 <= top < forest.size() })
    and (every node in 0..forest.size() { tops.has(node) or has_node_above(forest, node) })
    and every j in 0..tops.size {
      every i in 0..j { forest.ids(tops[i]).size <= forest.ids(tops[j]).size }
    }
}

spec fn Runs.start_at(self, forest: Forest, tops: [Int]) -> Bool {
  @starts.size == tops.size + 1
    and @largest.size == tops.size
    and @smallest.size == tops.size
    and @starts[tops.size] == @nodes.size
    and every run, top in tops {
      0 <= top < forest.size()
        and @run(run) == run_from(forest, top)
        and @largest[run] == forest.ids(top).size
        and @smallest[run] == last_count(forest, run_from(forest, top))
    }
}

proof fn run_is_added(before: Runs, after: Runs, forest: Forest, tops: [Int], top: Int) {
  require before.start_at(forest, tops), 0 <= top < forest.size()
  require after.nodes == before.nodes + run_from(forest, top)
  require after.starts.size == tops.size + 2, before.starts.is_prefix_of(after.starts)
  require after.starts[tops.size + 1] == after.nodes.size
  require after.largest == before.largest + [forest.ids(top).size]
  require after.smallest == before.smallest + [last_count(forest, after.nodes)]
  claim after.start_at(forest, tops + [top])
}

proof fn tops_give_a_cover(runs: Runs, forest: Forest, tops: [Int]) {
  require runs.start_at(forest, tops), are_tops(forest, tops)
  claim runs.cover(forest)

  prove every run in 0..tops.size {
    is_run(forest, runs.run(run), runs.largest[run], runs.smallest[run])
  } by {
    run_from_is_a_run(forest, tops[run])
  }

  prove every node in 0..forest.size() { runs.has(node) } by {
    node_is_in_a_run(runs, forest, tops, node)
  }
}

proof fn node_is_in_a_run(runs: Runs, forest: Forest, tops: [Int], node: Int) {
  require runs.start_at(forest, tops), are_tops(forest, tops), 0 <= node < forest.size()
  decreases node
  claim runs.has(node)

  if tops.find(node) is some(run) {} else {
    prove every above in 0..node {
      if next_from(forest, above, above + 1) == node { runs.has(node) }
    } by {
      node_is_in_a_run(runs, forest, tops, above)
      prove every run in 0..tops.size {
        if any member in runs.run(run) { member == above } {
          any member in runs.run(run) { member == node }
        }
      } by {
        next_is_in_the_run(forest, tops[run], above, node)
      }
    }
  }
}

proof fn next_is_in_the_run(forest: Forest, top: Int, above: Int, node: Int) {
  require 0 <= top < forest.size(),
    0 <= above < forest.size(),
    next_from(forest, above, above + 1) == node
  require any member in run_from(forest, top) { member == above }
  decreases forest.size() - top
  claim any member in run_from(forest, top) { member == node }

  if next_from(forest, top, top + 1) is some(next) {
    if top != above { next_is_in_the_run(forest, next, above, node) }
  }
}
