// Saves a family search from searching for each subtree of a deep tree, in quadratic time.
//
// A *stretch* is a part of a run, so each of its subtrees contains the next. To *screen* a stretch
// is to make one search that would find a copy of any of them. If it finds nothing, they're all
// ruled out as centers. If it finds something, they may still have no copy.
part proofs/screen

import ./catalog { Catalog, Term, suitable_runs, terms_of }
import ./forest { Forest, Node, descendants_share_a_home, homes_are_the_trees, node_has_a_subtree }
import ./fragment { FragmentId }
import ./grams { common }
import ./group { Asked }
import ./postings { Postings }
import ./probe { Probe }
import ./profile { Distance, Profile, shared_is_bounded, shared_is_common_of_ids }
import ./runs { RunId, Runs, is_stretch, push_rest_of_run, run_from_is_a_run }
import ./scope { Scope, spec_is_in_scope }
import ./search { Searcher, skips_node }
import ./sieve { Sieve, closer_is_within_loosened, loosened }
import ./strips { Skip, Strips }
import ./subtree { Subtree }

pub type Screen {
  pub readonly asked: Asked,
  pub readonly runs: ProofOnly<Runs>,
  strips: Strips?,  // Across trees, these let a search jump over its own tree.
}
  claim if @strips is some(known) {
    @asked.across_trees and known.are_for(@asked.forest, @runs, @asked.min_size, @asked.scope)
  }

internal fn Screen.new(asked: Asked, runs: Runs) -> Screen {
  proved require runs.are_in(asked.forest)
  claim identical(result.asked, asked) and identical(result.runs, runs)

  strips = if asked.across_trees {
    some(Strips.new(asked.forest, runs, asked.min_size, asked.scope))
  } else {
    none
  }

  Screen { asked, runs: proof_only(runs), strips }
}

pub spec fn Screen.can_use(self, catalog: Catalog) -> Bool {
  @asked.is_served_by(catalog) and identical(catalog.runs, @runs)
}

// A shorter stretch is cheaper to search one subtree at a time.
const shortest_stretch = 8

// Returns a stretch, from `top` down, whose subtrees have no copies. It may be empty.
internal fn Screen.without_copies(self, edit searcher: Searcher, top: Node) -> List<u32> {
  proved require 0 <= top < @asked.forest.size() and @can_use(searcher.catalog)
  claim identical(searcher.catalog, old searcher.catalog)
  claim every node in result { not @asked.has_copy(node) }

  var stretch = List<u32>()
  push_rest_of_run(@asked.forest, top, edit stretch)
  proof run_from_is_a_run(@asked.forest, top)
  if stretch.size >= shortest_stretch {
    stretch.truncate(@count_to_screen(searcher.catalog, stretch))
    loop {
      if not @may_have_copy(edit searcher, stretch) { return stretch }
      if stretch.size / 2 < shortest_stretch { break }
      stretch.truncate(stretch.size / 2)
    }
  }

  // A full search would also find all of the subtree's copies in its own tree, for nothing.
  if @asked.across_trees {
    stretch.truncate(1)
    if not @may_have_copy(edit searcher, stretch) { return stretch }
  }

  []
}

// Screens a stretch. The probe is at least as near to everything as any of its subtrees is: it has
// all of their fragments, but the count and the place of the smallest. Across trees, its place is
// their whole tree, so that nothing there matches.
fn Screen.may_have_copy(self, edit searcher: Searcher, stretch: [u32]) -> Bool {
  proved require is_stretch(@asked.forest, stretch) and @can_use(searcher.catalog)
  claim identical(searcher.catalog, old searcher.catalog)
  claim result or every node in stretch { not @asked.has_copy(node) }

  forest = @asked.forest
  smallest = stretch[stretch.size - 1]
  tree = forest.tree_of(smallest)
  skip = @skip(tree)
  probe = Probe {
    profile: forest.joint_profile(stretch),
    fragment_count: forest.fragment_count(smallest),
    source: forest.subtree(if @asked.across_trees { forest.roots[tree] } else { Int(smallest) }),
  }

  proof {
    homes_are_the_trees(forest)
    joint_probe_finds_copies(probe, @asked, stretch)
    if skip is some(own) {
      other_trees_arent_skipped(own, forest, @runs, @asked.min_size, @asked.scope)
    }
  }

  found = searcher.near(probe, loosened(@asked.max_distance), @asked.scope, skip)
  found.any(near => near.subtree.size >= @asked.min_size)
}

fn Screen.skip(self, tree: Int) -> Skip? { Skip { strips: try @strips, tree } }

// A search that turns up nothing costs about as much as measuring this many runs.
const runs_per_search = 16

// Chooses how many of a stretch's subtrees to screen at once. The more there are, the smaller the
// last one is, and the commoner the fragments that can turn up a run. With too many cells of a
// list, the links between them turn up every other list. So this picks the number that turns up
// the fewest runs for each subtree.
fn Screen.count_to_screen(self, catalog: Catalog, stretch: [u32]) -> Int {
  proved require is_stretch(@asked.forest, stretch)
  claim 1 <= result <= stretch.size

  forest = @asked.forest
  max_distance = loosened(@asked.max_distance)
  last = Sieve.new(forest.fragment_count(stretch[stretch.size - 1]), max_distance)
  (start, end) = suitable_runs(catalog.runs, last, forest.fragment_count(stretch[0]))
  if end - start <= runs_per_search { return stretch.size }

  sketch = sketch_of(forest.joint_profile(stretch), catalog.postings)
  terms = terms_of(sketch, catalog.postings)
  skip = @skip(forest.tree_of(stretch[0]))
  var count = stretch.size, best = count, least_cost = F64.infinity()
  while count >= 1 and F64(runs_per_search) / F64(count) < least_cost {
    sieve = Sieve.new(forest.fragment_count(stretch[count - 1]), max_distance)
    turned_up = estimate_turned_up(catalog, terms, start, end, sieve, skip)
    cost = F64(runs_per_search + turned_up) / F64(count)
    if cost < least_cost { (best, least_cost) = (count, cost) }

    // An estimate for every count would cost about as much as the searches that it saves. Dropping
    // a quarter each time takes few, and still tries a count that's within a quarter of the best.
    count = count * 3 / 4
  }

  best
}

// Fragments that are equally common tend to be in the same runs, so in an estimate, one can stand
// for them all.
fn sketch_of(profile: Profile, postings: Postings) -> Profile {
  var sketch = Profile.new(), by_commonness = Map<Int, FragmentId>()
  for id, count in profile.counts {
    first = by_commonness.get_or_insert(postings.all(id).size, id)
    sketch.set(first, sketch.count(first) + count)
  }

  sketch
}

// The most runs that any one term would turn up, or 0 if that's just a few.
fn estimate_turned_up(
  catalog: Catalog,
  terms: [Term],
  start: RunId,
  end: RunId,
  sieve: Sieve,
  skip: Skip?,
) -> Int {
  var remaining = 0, most = 0
  for term in reverse terms {
    if term.commonness <= max(most, runs_per_search) { break }
    remaining += term.count
    suitable = catalog.postings.between(term.id, start, end)
    cutoff = catalog.count_to_turn_up(term.id, suitable, remaining, sieve)
    if skip is some(own) and own.leaves_at_most(runs_per_search, suitable[..cutoff]) { continue }

    most = max(most, cutoff)
  }

  most
}
