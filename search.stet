// Finds every subtree that's within some distance of a probe, by measuring the candidate runs that
// the catalog chooses.
part proofs/search

import ./catalog { Catalog, Term, reaches, suitable_runs, terms_of }
import ./forest { Forest, descendants_share_a_home, homes_are_the_trees, node_has_a_subtree }
import ./fragment { FragmentId }
import ./grams { common }
import ./postings { Postings }
import ./probe { Near, Probe, are_matches }
import ./profile { Distance, Profile, shared_is_bounded, shared_is_common_of_ids }
import ./runs { RunId, Runs, is_stretch }
import ./scope { Scope, has_copy, is_in_scope, spec_is_in_scope }
import ./shortlist { Shortlist }
import ./sieve { Sieve, closer_is_within_loosened, loosened }
import ./strips { Skip, Strips, skip_of, skips }
import ./subtree { Hit, Subtree }
import ./tally { Tally }

// Holds the scratch space for a series of searches. It's empty between them.
pub type Searcher {
  pub readonly catalog: Catalog,
  shortlist: Shortlist,
  tally: Tally,
  measured: Int = 0,
}
  claim @shortlist.is_empty() and @tally.is_empty()

pub fn Searcher.new(take catalog: Catalog) -> Searcher {
  claim identical(result.catalog, old catalog)

  shortlist = Shortlist.new(catalog.runs)
  tally = Tally.new(catalog.postings.distinct_fragments())
  Searcher { catalog, shortlist, tally }
}

// Counts the postings that the searches have had to read, and roughly the fragments that they've
// measured.
pub fn Searcher.work(self) -> Int { @shortlist.work + @measured }

pub fn Searcher.strips(self, min_size: Size, scope: read Scope?) -> Strips {
  claim result.are_for(@catalog.forest, @catalog.runs, min_size, scope)

  Strips.new(@catalog.forest, @catalog.runs, min_size, scope)
}

// Returns the runs' eligible subtrees that are near enough, including any that are inside others.
pub fn Searcher.hits(
  edit self,
  probe: Probe,
  max_distance: Distance,
  scope: read Scope?,
) -> List<Hit> {
  spec forest = old @catalog.forest
  spec runs = old @catalog.runs

  claim identical(@catalog, old @catalog)
  claim every hit in result {
    probe.has_match(forest, hit.subtree, hit.distance, max_distance)
      and spec_is_in_scope(scope, forest.spec_node(hit.subtree))
  }

  claim every subtree: Subtree {
    if probe.matches(forest, subtree, max_distance)
        and spec_is_in_scope(scope, forest.spec_node(subtree)) {
      not runs.has(forest.spec_node(subtree)) or any hit in result { hit.subtree == subtree }
    }
  }

  @near(probe, max_distance, scope, skip: none)
    .map(near => Hit { subtree: near.subtree, distance: near.distance })
}

// Takes subtrees that each contain the next. If this is false, none of them has an eligible near
// copy with at least `min_size` nodes. It costs one search, for a probe that's at least as near to
// everything as any of them is: it has all of their fragments, but the count and the place of the
// smallest. With strips to search `across`, only a copy in another tree counts.
internal fn Searcher.may_have_copy(
  edit self,
  nested: [u32],
  max_distance: Distance,
  min_size: Size,
  scope: read Scope?,
  across: read Strips?,
) -> Bool {
  proved require is_stretch(@catalog.forest, nested)
    and @catalog.runs.cover(@catalog.forest, min_size, scope)
  proved require if across is some(strips) {
    strips.are_for(@catalog.forest, @catalog.runs, min_size, scope)
  }

  claim identical(@catalog, old @catalog)
  claim result or every node in nested {
    not has_copy(@catalog.forest, node, max_distance, min_size, scope, across is not none)
  }

  smallest = nested[nested.size - 1]
  tree = @catalog.forest.tree_of(smallest)
  skip = skip_of(across, tree)
  source = if across is none { Int(smallest) } else { @catalog.forest.roots[tree] }
  probe = Probe {
    profile: @catalog.forest.joint_profile(nested),
    fragment_count: @catalog.forest.fragment_count(smallest),
    source: @catalog.forest.subtree(source),
  }

  proof {
    homes_are_the_trees(@catalog.forest)
    joint_probe_finds_copies(
      probe,
      @catalog.forest,
      nested,
      max_distance,
      min_size,
      scope,
      across is not none,
    )
    if skip is some(own) {
      other_trees_arent_skipped(own, @catalog.forest, @catalog.runs, min_size, scope)
    }
  }

  @near(probe, loosened(max_distance), scope, skip).any(near => near.subtree.size >= min_size)
}

// Chooses how many of some nested subtrees to give `may_have_copy`. The more there are, the smaller
// the last one is, and the commoner the fragments that can turn up a run. With too many cells of a
// list, the links between them turn up every other list. So this picks the number that turns up
// the fewest runs for each subtree.
internal fn Searcher.count_to_screen(
  self,
  nested: [u32],
  max_distance: Distance,
  across: read Strips?,
) -> Int {
  proved require is_stretch(@catalog.forest, nested)
  claim 1 <= result <= nested.size

  last = Sieve.new(@catalog.forest.fragment_count(nested[nested.size - 1]), loosened(max_distance))
  (start, end) = suitable_runs(@catalog.runs, last, @catalog.forest.fragment_count(nested[0]))
  if end - start <= runs_per_search { return nested.size }

  sketch = sketch_of(@catalog.forest.joint_profile(nested), @catalog.postings)
  terms = terms_of(sketch, @catalog.postings)
  skip = skip_of(across, @catalog.forest.tree_of(nested[0]))
  var count = nested.size, best = count, least_cost = F64.infinity()
  while count >= 1 and F64(runs_per_search) / F64(count) < least_cost {
    sieve = Sieve.new(@catalog.forest.fragment_count(nested[count - 1]), loosened(max_distance))
    cost = F64(runs_per_search + @estimate_turned_up(terms, start, end, sieve, skip)) / F64(count)
    if cost < least_cost { (best, least_cost) = (count, cost) }
    count = count * 3 / 4
  }

  best
}

// Fragments that are equally common tend to be in the same runs, so in an estimate, one can stand
// for them all.
fn sketch_of(profile: Profile, postings: Postings) -> Profile {
  var sketch = Profile.new(), by_commonness = Map<Int, FragmentId>()
  for id, count in profile.counts {
    first = by_commonness.get_or_insert(postings.all(id).size, id)
    sketch.set(first, sketch.count(first) + count)
  }

  sketch
}

// The most runs that any one term would turn up, or 0 if that's just a few.
fn Searcher.estimate_turned_up(
  self,
  terms: [Term],
  start: RunId,
  end: RunId,
  sieve: Sieve,
  skip: Skip?,
) -> Int {
  var remaining = 0, most = 0
  for term in reverse terms {
    if term.commonness <= max(most, runs_per_search) { break }
    remaining += term.count
    suitable = @catalog.postings.between(term.id, start, end)
    cutoff = @catalog.count_to_turn_up(term.id, suitable, remaining, sieve)
    if skip is some(own) and own.leaves_at_most(runs_per_search, suitable[..cutoff]) { continue }

    most = max(most, cutoff)
  }

  most
}

// A search that turns up nothing costs about as much as measuring this many runs.
const runs_per_search = 16

fn Searcher.near(
  edit self,
  probe: Probe,
  max_distance: Distance,
  scope: read Scope?,
  skip: Skip?,
) -> List<Near> {
  spec forest = old @catalog.forest
  spec runs = old @catalog.runs

  claim identical(@catalog, old @catalog)
  claim are_matches(result, probe, forest, max_distance) and are_allowed(result, forest, scope)
  claim every subtree: Subtree {
    if probe.matches(forest, subtree, max_distance)
        and spec_is_in_scope(scope, forest.spec_node(subtree)) {
      not runs.has(forest.spec_node(subtree))
        or skips_node(skip, runs, forest.spec_node(subtree))
        or any near in result { near.subtree == subtree }
    }
  }

  candidates = @catalog.candidates(probe, max_distance, skip, edit @shortlist)
  var found = List<Near>(), shared = List<Int>()
  @tally.load(probe.profile)
  for done, run in candidates {
    invariant every other in candidates[..done] {
      are_found(probe, found, forest, runs.spec_members(other), max_distance, scope)
    }

    invariant @tally.is_loaded_with(probe.profile)
      and are_matches(found, probe, forest, max_distance)
      and are_allowed(found, forest, scope)

    @measured += @catalog.runs.smallest(run)
    members = @catalog.runs.members(run)
    if not members.any(node => is_in_scope(scope, node)) { continue }
    @tally.measure(@catalog.forest, members, edit shared)
    spec before = found
    for at, node in members {
      invariant before.is_prefix_of(found)
        and are_found(probe, found, forest, members[..at], max_distance, scope)
      invariant are_matches(found, probe, forest, max_distance)
      invariant are_allowed(found, forest, scope)

      if not is_in_scope(scope, node) { continue }
      if probe.judge(@catalog.forest, node, shared[at], max_distance) is some(near) {
        found.push(near)
      }
    }
  }

  @tally.unload(probe.profile)
  proof all_are_found(probe, forest, runs, candidates, found, max_distance, scope, skip)
  found
}

spec fn are_allowed(found: [Near], forest: Forest, scope: read Scope?) -> Bool {
  every near in found { spec_is_in_scope(scope, forest.spec_node(near.subtree)) }
}
