// Groups a forest's subtrees into runs, which are what a search looks at.
//
// Subtrees are of one *scale* if their fragment counts are between the same two powers of two. A
// parent has more fragments than its children have together, so at most one child is of its scale.
// A *run* is a path down a tree that stays at one scale. A node lies inside at most one run of each
// scale, so all the runs can be read in n log n steps, however deep the trees are.
import ./forest { Forest, Node }

pub type RunId = Int

// The runs are in order of their largest subtrees' fragment counts.
pub type Runs {
  nodes: List<u32> = [],
  starts: List<u32> = [0],
  largest: List<Int> = [],
  smallest: List<Int> = [],
}

pub fn Runs.new(forest: Forest) -> Runs {
  var tops = List<Node>()
  for node in 0..forest.size() {
    if forest.parent(node) is some(parent) and is_same_scale(forest, parent, node) { continue }
    tops.push(node)
  }

  tops.sort_by_int(top => forest.fragment_count(top))

  var runs = Runs {}
  for top in tops {
    push_rest_of_run(forest, top, edit runs.nodes)
    runs.starts.push(u32(runs.nodes.size))
    runs.largest.push(forest.fragment_count(top))
    runs.smallest.push(forest.fragment_count(runs.nodes[runs.nodes.size - 1]))
  }

  runs
}

// The least fragment count that's of the same scale as this one.
pub fn scale_floor(fragment_count: Int) -> Int {
  1 << (63 - Int(u64(fragment_count).leading_zeros()))
}

fn is_same_scale(forest: Forest, parent: Node, child: Node) -> Bool {
  forest.fragment_count(child) >= scale_floor(forest.fragment_count(parent))
}

// Adds a node to `nodes`, and then those that are below it in its run.
pub fn push_rest_of_run(forest: Forest, first: Node, edit nodes: List<u32>) {
  var next: Node? = first
  while next is some(node) {
    nodes.push(u32(node))
    next = next_in_run(forest, node)
  }
}

fn next_in_run(forest: Forest, parent: Node) -> Node? {
  var child = parent + 1
  while child < forest.end(parent) {
    if is_same_scale(forest, parent, child) { return child }
    child = forest.end(child)
  }

  none
}

pub fn Runs.size(self) -> Int { @starts.size - 1 }

// A run's subtrees, from the largest down.
pub fn Runs.members(self, run: RunId) -> [u32] { @nodes[@starts[run]..@starts[run + 1]] }

// The fragment count of a run's smallest subtree.
pub fn Runs.smallest(self, run: RunId) -> Int { @smallest[run] }

// Counts the runs whose largest fragment count passes a test, which has to pass all lower counts.
pub fn Runs.count_while(self, passes: fn(Int) -> Bool) -> Int { @largest.partition_point(passes) }
