// Says what a search looks for, and judges whether a subtree matches it.
part proofs/probe

import ./forest { Forest, subtree_is_inside }
import ./grams { distance_between, unshared_part }
import ./profile { Distance, Profile, distance, shared_is_bounded, shared_is_common_of_ids }
import ./sieve { FragmentCount }
import ./subtree { Hit, Subtree, is_apart }
import ./twins { Twins }

// What a search looks for. The fragment count includes those that the forest doesn't have, which
// the profile leaves out. If the query is in the forest, nothing that overlaps its `source`
// matches.
pub data Probe { profile: Profile, fragment_count: FragmentCount, source: Subtree? = none }

pub fn Probe.of(forest: Forest, source: Subtree) -> Probe {
  claim result.is_of(forest, source)

  node = forest.node(source)
  Probe { profile: forest.profile(node), fragment_count: forest.fragment_count(node), source }
}

// A match. Unlike a Hit's, its distance can be negative, since screen.stet understates a probe's
// fragment count.
pub data Near { subtree: Subtree, distance: F64 }

// Returns a subtree and its distance, if it's a match.
internal inline fn Probe.judge(
  self,
  forest: Forest,
  node: Int,
  shared: Int,
  max_distance: Distance,
) -> Near? {
  proved require 0 <= node < forest.size() and shared == @profile.shared(forest.ids(node))
  claim match result {
    some(near) => forest.spec_node(near.subtree) == node
      and @has_match(forest, near.subtree, near.distance, max_distance)
    none => not @matches_at(forest, node, max_distance)
  }

  proof far_nodes_dont_match(self, forest, node, max_distance)
  proof subtree_is_inside(forest, node)
  proof shared_is_bounded(@profile, forest.ids(node))
  apart = distance(shared, @fragment_count + forest.fragment_count(node))
  if apart > max_distance { return none }
  subtree = forest.subtree(node)
  proof match_is_the_nodes(self, forest, subtree, max_distance)
  if @source is some(source) and subtree.overlaps(source) { return none }
  Near { subtree, distance: apart }
}

// Returns those of some subtrees that are near enough. It needs no postings, and measures just one
// of any that are identical.
internal fn Probe.hits_among(
  self,
  forest: Forest,
  edit twins: Twins,
  nodes: [Int],
  max_distance: Distance,
) -> List<Hit> {
  proved require every node in nodes { 0 <= node < forest.size() }
  proved require identical(twins.forest, forest)
  claim identical(twins.forest, forest)
  claim every hit in result { @has_match(forest, hit.subtree, hit.distance, max_distance) }
  claim every hit in result { nodes.has(forest.spec_node(hit.subtree)) }
  claim every subtree: Subtree {
    if @matches(forest, subtree, max_distance) and nodes.has(forest.spec_node(subtree)) {
      any hit in result { hit.subtree == subtree }
    }
  }

  var found = List<Near>(), shared_by_twin = Map<Int, Int>()
  for at, node in nodes {
    invariant every twin, shared in shared_by_twin { shared == @profile.shared(forest.ids(twin)) }
    invariant every done in nodes[..at] { @is_found(found, forest, done, max_distance) }
    invariant are_matches(found, self, forest, max_distance)
    invariant every near in found { nodes.has(forest.spec_node(near.subtree)) }

    twin = twins.first(node)
    shared = shared_by_twin.get_or_insert_by(twin, () => @shared_with(forest, twin))
    if @judge(forest, node, shared, max_distance) is some(near) { found.push(near) }
  }

  found.map(near => Hit { subtree: near.subtree, distance: near.distance })
}

fn Probe.shared_with(self, forest: Forest, node: Int) -> Int {
  claim result == @profile.shared(forest.ids(node))

  @profile.shared_with(forest.profile(node))
}

pub spec fn Probe.is_of(self, forest: Forest, source: Subtree) -> Bool {
  ids = forest.ids(forest.spec_node(source))
  @profile.counts_all(ids) and @fragment_count == ids.size and @source == source
}

pub spec fn Probe.distance_to(self, forest: Forest, node: Int) -> F64 {
  ids = forest.ids(node)
  unshared_part(@profile.shared(ids), @fragment_count + ids.size)
}

// Whether a search should find a subtree.
pub spec fn Probe.matches(self, forest: Forest, subtree: Subtree, max_distance: F64) -> Bool {
  forest.spec_has(subtree)
    and @distance_to(forest, forest.spec_node(subtree)) <= max_distance
    and if @source is some(source) { is_apart(subtree, source) }
}

// Whether a subtree should be found, and this is its distance.
pub spec fn Probe.has_match(
  self,
  forest: Forest,
  subtree: Subtree,
  apart: F64,
  max_distance: F64,
) -> Bool {
  @matches(forest, subtree, max_distance)
    and identical(apart, @distance_to(forest, forest.spec_node(subtree)))
}

pub spec fn are_matches(found: [Near], probe: Probe, forest: Forest, max_distance: F64) -> Bool {
  every near in found {
    probe.has_match(forest, near.subtree, near.distance, max_distance)
  }
}
