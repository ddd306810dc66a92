// Narrows down which subtrees can be at distance 0 from each other, without comparing them.
//
// A subtree's fingerprint is the sum of its fragments' hashes, so two that have the same fragments
// have the same fingerprint. Others rarely do, but may, so a match still has to be measured.
part proofs/fingerprints

import ./forest { Forest, Node }
import ./fragment { FragmentId }
import ./grams { only_the_same_grams_are_at_zero }

pub type Fingerprints { pub readonly forest: read Forest, by_node: List<Int>, in_order: List<Node> }
  claim are_fingerprints(@by_node, @forest) and are_in_order(@in_order, @by_node)

pub fn Fingerprints.new(forest: Forest) -> Fingerprints {
  claim identical(result.forest, forest)

  by_node = fingerprints_of(forest)
  var in_order = List.filled_by(forest.size(), node => node)
  in_order.sort_by_int(node => by_node[node])
  Fingerprints { forest, by_node, in_order }
}

// Returns the subtrees that have a subtree's fingerprint, including itself.
pub fn Fingerprints.like(self, node: Node) -> [Node] {
  claim result.has(node) and every other in result { 0 <= other < @forest.size() }
  claim every member in result {
    every other in 0..@forest.size() {
      if @forest.are_copies(member, other, 0.0) { result.has(other) }
    }
  } by {
    copies_have_one_fingerprint(@forest, member)
  }

  wanted = @by_node[node]
  rest = @in_order[@in_order.partition_point(other => @by_node[other] < wanted)..]
  rest[..rest.partition_point(other => @by_node[other] <= wanted)]
}

fn fingerprints_of(forest: Forest) -> List<Int> {
  claim are_fingerprints(result, forest)

  before = inner_sums(forest)
  var all = List<Int>()
  for node in 0..forest.size() {
    invariant all.size == node and every done, sum in all { sum == fingerprint(forest.ids(done)) }

    proof fingerprint_has_two_parts(forest, node)
    all.push(sum_of_hashes(forest.rooted_fragments(node)) + before[forest.end(node)] - before[node])
  }

  all
}

// For each node, and for the forest's end, adds up the hashes of all the inner fragments before it.
fn inner_sums(forest: Forest) -> List<Int> {
  claim result.size == forest.size() + 1 and are_inner_sums(result, forest)

  var sums: List<Int> = [0]
  for node in 0..forest.size() {
    proof inner_sums_join(forest, node, node + 1)
    sums.push(sums[node] + sum_of_hashes(forest.inner_fragments(node, node + 1)))
  }

  sums
}

fn sum_of_hashes(fragments: [FragmentId]) -> Int {
  claim result == fingerprint(fragments)

  fragments.sum(id => hash(id))
}

// It keeps 30 bits, so the sum of a subtree's 2^33 fits in an Int.
fn hash(id: FragmentId) -> Int { Int(mixed(u64(id)) >> 34) }

// The steps are SplitMix64's.
pub fn mixed(number: u64) -> u64 {
  var bits = (number +% 1) *% 0x9e37_79b9_7f4a_7c15
  bits = (bits ^ (bits >> 30)) *% 0xbf58_476d_1ce4_e5b9
  (bits ^ (bits >> 27)) *% 0x94d0_49bb_1331_11eb
}
