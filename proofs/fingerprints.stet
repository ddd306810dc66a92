part of fingerprints

spec fn fingerprint(fragments: [FragmentId]) -> Int { fragments.sum(id => hash(id)) }

spec fn are_fingerprints(by_node: [Int], forest: Forest) -> Bool {
  by_node.size == forest.size()
    and every node, sum in by_node { sum == fingerprint(forest.ids(node)) }
}

spec fn are_inner_sums(sums: [Int], forest: Forest) -> Bool {
  every end, sum in sums { sum == fingerprint(forest.inner_ids(0, end)) }
}

// Whether these are all of the nodes, in order of their fingerprints.
spec fn are_in_order(nodes: [Int], by_node: [Int]) -> Bool {
  (every node in nodes { 0 <= node < by_node.size })
    and (every node in 0..by_node.size { nodes.has(node) })
    and every j in 0..nodes.size {
      every i in 0..j { by_node[nodes[i]] <= by_node[nodes[j]] }
    }
}

proof fn inner_sums_join(forest: Forest, start: Int, end: Int) {
  require 0 <= start <= end <= forest.size()
  claim fingerprint(forest.inner_ids(0, end))
    == fingerprint(forest.inner_ids(0, start)) + fingerprint(forest.inner_ids(start, end))
}

proof fn fingerprint_has_two_parts(forest: Forest, node: Int) {
  require 0 <= node < forest.size()
  claim fingerprint(forest.ids(node))
    == fingerprint(forest.rooted_ids(node))
      + fingerprint(forest.inner_ids(0, forest.spec_end(node)))
      - fingerprint(forest.inner_ids(0, node))
}

proof fn copies_have_one_fingerprint(forest: Forest, node: Int) {
  claim every other in 0..forest.size() {
    if forest.are_copies(node, other, 0.0) {
      fingerprint(forest.ids(node)) == fingerprint(forest.ids(other))
    }
  } by {
    // They have the same fragments in some order, and order doesn't change a sum.
    only_the_same_grams_are_at_zero(forest.ids(node), forest.ids(other))
    permutation_sum(forest.ids(node), forest.ids(other), id => hash(id))
  }
}
