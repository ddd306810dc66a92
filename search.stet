// Finds every subtree that's within some distance of a query.
//
// The postings rule out most runs, and the rest are measured exactly. A run is ruled out only if
// the sieve refuses the most that it could share, with the fewest fragments that it could have.
part proofs/search

import ./cores { Cores, is_outside_core, leaves_little, spec_count_common }
import ./forest {
  Forest, all_ids_have_each, descendants_share_a_home, homes_are_the_trees, node_has_a_subtree,
}
import ./fragment { FragmentId }
import ./grams { common }
import ./postings { Posting, Postings, cover_runs, in_order }
import ./probe { Near, Probe, are_matches }
import ./profile { Distance, Profile, shared_by_steps, shared_is_bounded, shared_is_common_of_ids }
import ./runs { RunId, Runs, is_stretch, scale_floor, spec_scale_floor }
import ./scope { Scope, has_copy, is_in_scope, spec_is_in_scope }
import ./shortlist { Shortlist }
import ./sieve {
  Sieve, bounds_pass_too, closer_is_within_loosened, loosened, match_makes_up_the_rest,
  matches_pass,
}
import ./strips { Skip, Strips, skip_of, skips }
import ./subtree { Hit, Subtree }
import ./tally { Tally }

// Holds the scratch space for a series of searches. It's empty between them.
pub type Searcher {
  pub readonly forest: read Forest,
  pub readonly runs: read Runs,
  pub readonly postings: read Postings,
  cores: Cores? = none,
  tally: Tally,
  shortlist: Shortlist,
  measured: Int = 0,
}
  claim @runs.are_in(@forest) and @postings.cover(@forest, @runs)
  claim if @cores is some(known) { known.are_for(@forest, @runs, @postings) }
  claim @tally.is_empty() and @shortlist.is_empty()

pub spec fn Searcher.searches_as(self, other: Searcher) -> Bool {
  identical(@forest, other.forest) and identical(@runs, other.runs)
}

internal fn Searcher.new(forest: Forest, runs: Runs, postings: Postings) -> Searcher {
  proved require runs.are_in(forest) and postings.cover(forest, runs)
  claim identical(result.forest, forest) and identical(result.runs, runs)

  tally = Tally.new(postings.distinct_fragments())
  Searcher { forest, runs, postings, tally, shortlist: Shortlist.new(runs) }
}

// Counts the postings that the searches have had to read, and roughly the fragments that they've
// measured.
pub fn Searcher.work(self) -> Int { @shortlist.work + @measured }

// Reads every run several times, to speed up later searches at this threshold.
pub fn Searcher.find_cores(edit self, max_distance: Distance) {
  claim @searches_as(old self)

  @cores = Cores.new(@forest, @runs, @postings, loosened(max_distance))
}

pub fn Searcher.strips(self, min_size: Size, scope: read Scope?) -> Strips {
  claim result.are_for(@forest, @runs, min_size, scope)

  Strips.new(@forest, @runs, min_size, scope)
}

// Returns the runs' eligible subtrees that are near enough, including any that are inside others.
pub fn Searcher.hits(
  edit self,
  probe: Probe,
  max_distance: Distance,
  scope: read Scope?,
) -> List<Hit> {
  claim @searches_as(old self)
  claim every hit in result {
    probe.has_match(@forest, hit.subtree, hit.distance, max_distance)
      and spec_is_in_scope(scope, @forest.spec_node(hit.subtree))
  }

  claim every subtree: Subtree {
    if probe.matches(@forest, subtree, max_distance)
        and spec_is_in_scope(scope, @forest.spec_node(subtree)) {
      not @runs.has(@forest.spec_node(subtree)) or any hit in result { hit.subtree == subtree }
    }
  }

  @near(probe, max_distance, scope, skip: none)
    .map(near => Hit { subtree: near.subtree, distance: near.distance })
}

// Takes subtrees that each contain the next. If this is false, none of them has an eligible near
// copy with at least `min_size` nodes. It costs one search, for a probe that's at least as near to
// everything as any of them is: it has all of their fragments, but the count and the place of the
// smallest. With strips to search `across`, only a copy in another tree counts.
internal fn Searcher.may_have_copy(
  edit self,
  nested: [u32],
  max_distance: Distance,
  min_size: Size,
  scope: read Scope?,
  across: read Strips?,
) -> Bool {
  proved require is_stretch(@forest, nested) and @runs.cover(@forest, min_size, scope)
  proved require if across is some(strips) { strips.are_for(@forest, @runs, min_size, scope) }
  claim @searches_as(old self)
  claim result or every node in nested {
    not has_copy(@forest, node, max_distance, min_size, scope, across is not none)
  }

  smallest = nested[nested.size - 1]
  tree = @forest.tree_of(smallest)
  skip = skip_of(across, tree)
  source = if across is none { Int(smallest) } else { @forest.roots[tree] }
  probe = Probe {
    profile: @forest.joint_profile(nested),
    fragment_count: @forest.fragment_count(smallest),
    source: @forest.subtree(source),
  }

  proof {
    homes_are_the_trees(@forest)
    joint_probe_finds_copies(
      probe,
      @forest,
      nested,
      max_distance,
      min_size,
      scope,
      across is not none,
    )
    if skip is some(own) {
      other_trees_arent_skipped(own, @forest, @runs, min_size, scope)
    }
  }

  @near(probe, loosened(max_distance), scope, skip).any(near => near.subtree.size >= min_size)
}

// Chooses how many of some nested subtrees to give `may_have_copy`. The more there are, the smaller
// the last one is, and the commoner the fragments that can turn up a run. With too many cells of a
// list, the links between them turn up every other list. So this picks the number that turns up
// the fewest runs for each subtree.
internal fn Searcher.count_to_screen(
  self,
  nested: [u32],
  max_distance: Distance,
  across: read Strips?,
) -> Int {
  proved require is_stretch(@forest, nested)
  claim 1 <= result <= nested.size

  last = Sieve.new(@forest.fragment_count(nested[nested.size - 1]), loosened(max_distance))
  (start, end) = suitable_runs(@runs, last, @forest.fragment_count(nested[0]))
  if end - start <= runs_per_search { return nested.size }

  sketch = sketch_of(@forest.joint_profile(nested), @postings)
  terms = terms_of(sketch, @postings)
  skip = skip_of(across, @forest.tree_of(nested[0]))
  var count = nested.size, best = count, least_cost = F64.infinity()
  while count >= 1 and F64(runs_per_search) / F64(count) < least_cost {
    sieve = Sieve.new(@forest.fragment_count(nested[count - 1]), loosened(max_distance))
    cost = F64(runs_per_search + @estimate_turned_up(terms, start, end, sieve, skip)) / F64(count)
    if cost < least_cost { (best, least_cost) = (count, cost) }
    count = count * 3 / 4
  }

  best
}

// Fragments that are equally common tend to be in the same runs, so in an estimate, one can stand
// for them all.
fn sketch_of(profile: Profile, postings: Postings) -> Profile {
  var sketch = Profile.new(), by_commonness = Map<Int, FragmentId>()
  for id, count in profile.counts {
    first = by_commonness.get_or_insert(postings.all(id).size, id)
    sketch.set(first, sketch.count(first) + count)
  }

  sketch
}

// The most runs that any one term would turn up, or 0 if that's just a few.
fn Searcher.estimate_turned_up(
  self,
  terms: [Term],
  start: RunId,
  end: RunId,
  sieve: Sieve,
  skip: Skip?,
) -> Int {
  var remaining = 0, most = 0
  for term in reverse terms {
    if term.commonness <= max(most, runs_per_search) { break }
    remaining += term.count
    suitable = @postings.between(term.id, start, end)
    cutoff = count_to_turn_up(term.id, suitable, remaining, sieve, @runs, @cores)
    if skip is some(own) and own.leaves_at_most(runs_per_search, suitable[..cutoff]) { continue }

    most = max(most, cutoff)
  }

  most
}

// A search that turns up nothing costs about as much as measuring this many runs.
const runs_per_search = 16

fn Searcher.near(
  edit self,
  probe: Probe,
  max_distance: Distance,
  scope: read Scope?,
  skip: Skip?,
) -> List<Near> {
  claim @searches_as(old self)
  claim are_matches(result, probe, @forest, max_distance) and are_allowed(result, @forest, scope)
  claim every subtree: Subtree {
    if probe.matches(@forest, subtree, max_distance)
        and spec_is_in_scope(scope, @forest.spec_node(subtree)) {
      not @runs.has(@forest.spec_node(subtree))
        or skips_node(skip, @runs, @forest.spec_node(subtree))
        or any near in result { near.subtree == subtree }
    }
  }

  candidates = @candidates(probe, max_distance, skip)
  var found = List<Near>(), shared = List<Int>()
  @tally.load(probe.profile)
  for done, run in candidates {
    invariant every other in candidates[..done] {
      are_found(probe, found, @forest, @runs.spec_members(other), max_distance, scope)
    }

    invariant @tally.is_loaded_with(probe.profile)
      and are_matches(found, probe, @forest, max_distance)
      and are_allowed(found, @forest, scope)

    @measured += @runs.smallest(run)
    members = @runs.members(run)
    if not members.any(node => is_in_scope(scope, node)) { continue }
    @tally.measure(@forest, members, edit shared)
    spec before = found
    for at, node in members {
      invariant before.is_prefix_of(found)
        and are_found(probe, found, @forest, members[..at], max_distance, scope)
      invariant are_matches(found, probe, @forest, max_distance)
      invariant are_allowed(found, @forest, scope)

      if not is_in_scope(scope, node) { continue }
      if probe.judge(@forest, node, shared[at], max_distance) is some(near) { found.push(near) }
    }
  }

  @tally.unload(probe.profile)
  proof all_are_found(probe, @forest, @runs, candidates, found, max_distance, scope, skip)
  found
}

spec fn are_allowed(found: [Near], forest: Forest, scope: read Scope?) -> Bool {
  every near in found { spec_is_in_scope(scope, forest.spec_node(near.subtree)) }
}

// One of the probe's fragments: how many it has, and how many runs have some.
data Term { id: FragmentId, count: Int, commonness: Int } where count >= 1

// Returns the runs that may have a match. It needn't return those to `skip`.
fn Searcher.candidates(
  edit self,
  probe: Probe,
  max_distance: Distance,
  skip: Skip?,
) -> List<RunId> {
  claim identical(self, Searcher { ..old self, shortlist: @shortlist })
  claim every run in 0..@runs.size() {
    if reaches(probe, @forest, @runs, run, max_distance) { skips(skip, run) or result.has(run) }
  }

  if skip is some(own) and own.is_everything() { return [] }
  sieve = Sieve.new(probe.fragment_count, max_distance)
  if sieve.least == 0 { return List.filled_by(@runs.size(), run => run) }

  (start, end) = suitable_runs(@runs, sieve, probe.profile.total())
  proof reached_runs_are_in_range(probe, @forest, @runs, sieve, start, end, max_distance)

  terms = terms_of(probe.profile, @postings)
  proof terms_bound_the_runs(probe, terms, @forest, @runs)

  // This counts the fragments of the term in hand, and of all the commoner ones.
  var remaining = terms.sum(term => term.count)
  for at, term in terms {
    invariant remaining == terms[at..].sum(later => later.count)
    invariant every run in start..end {
      if reaches(probe, @forest, @runs, run, max_distance) and not skips(skip, run) {
        most_shared(terms[..at], run_ids(@forest, @runs, run)) <= @shortlist.most(run)
      }
    }

    suitable = @postings.between(term.id, start, end)
    cutoff = count_to_turn_up(term.id, suitable, remaining, sieve, @runs, @cores)
    proof matches_turn_up(
      probe, terms, at, suitable, cutoff, @forest, @runs, @postings, @cores, start, end, sieve,
      max_distance,
    )

    match skip {
      some(own) => @shortlist.turn_up(own.others(suitable[..cutoff]), term.count)
      none => @shortlist.turn_up(suitable[..cutoff], term.count)
    }

    rest = suitable[cutoff..]
    if is_worth_reading(rest.size, @shortlist.size(), remaining, sieve) {
      @shortlist.top_up(rest, term.count)
    } else if remaining - term.count >= sieve.least {
      @shortlist.assume(term.count)
    } else {
      // The later terms can turn up nothing, and are even less worth reading.
      prove every run in start..end {
        ids = run_ids(@forest, @runs, run)
        most_shared(terms, ids) <= most_shared(terms[..at + 1], ids) + remaining - term.count
      } by {
        later_terms_add_their_counts(terms, at + 1, run_ids(@forest, @runs, run))
      }

      @shortlist.assume(remaining)
      break
    }

    remaining -= term.count
  }

  // `start` is where a scale begins, so some of the runs after it are still too small.
  @shortlist.take_passing(sieve, @runs)
    .into_filtered(run => @forest.fragment_count(@runs.members(run)[0]) >= sieve.least)
}

// Counts the postings whose runs could match by sharing just the `remaining` fragments, of which
// `id` is the rarest. They come first.
fn count_to_turn_up(
  id: FragmentId,
  postings: [Posting],
  remaining: Int,
  sieve: Sieve,
  runs: Runs,
  cores: Cores?,
) -> Int {
  claim is_cutoff(id, postings, result, remaining, sieve, runs, cores)

  if remaining < sieve.least { return 0 }
  cutoff = postings.partition_point(posting => sieve.passes(remaining, runs.smallest(posting.run)))
  if cores is some(known) and sieve.asks_more_of_match(remaining, known.likeness) {
    end = known.end(id)
    return min(cutoff, postings.partition_point(posting => posting.run < end))
  }

  cutoff
}

// Postings that turn up no run can only rule out the `candidates` that others have. It may be
// cheaper to assume that those have the fragment, and measure them. Either way gives the same
// matches, and the numbers were tuned on syntax trees.
fn is_worth_reading(postings: Int, candidates: Int, remaining: Int, sieve: Sieve) -> Bool {
  postings <= 16 * candidates and remaining > sieve.least * 3 / 4
}

// A run can be too small to share enough, or too large even if it has `all` of the probe.
fn suitable_runs(runs: Runs, sieve: Sieve, all: Int) -> (RunId, RunId) {
  require 0 <= all <= 1 << 33  // A forest stores no more fragments than this.
  claim are_suitable(runs, sieve, all, result.0, result.1)

  start = runs.count_while(smallest => 2 * scale_floor(smallest) <= sieve.least)
  end = runs.count_while(smallest => sieve.passes(all, smallest))
  (start, end)
}

// Returns a term for each of a profile's fragments, rarest first.
fn terms_of(profile: Profile, postings: Postings) -> List<Term> {
  claim are_rarest_first(result, profile, postings) and share_as(result, profile)

  var terms = List<Term>()
  for at in 0..profile.counts.size {
    id = profile.counts.key_at(at)
    terms.push(Term { id, count: profile.counts.value_at(at), commonness: postings.all(id).size })
  }

  spec unsorted = terms
  terms.sort_by_int(term => term.commonness)
  prove every other: Fragments { most_shared(terms, other.ids) == profile.shared(other.ids) } by {
    terms_are_the_profile(unsorted, profile, other.ids)
  }

  terms
}
