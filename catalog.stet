// Chooses a search's *candidates*, which are the runs that it has to measure.
//
// It goes through the probe's fragments, rarest first, and turns up runs on a shortlist as it reads
// their postings. A run needs turning up only under the rarest fragment that it shares, and can
// then share at most those that remain. So the commoner a fragment is, the fewer of its postings
// matter. A run is ruled out only if the sieve refuses the most that it could share, with the
// fewest fragments that it could have.
part proofs/catalog

import ./cores { Cores, is_outside_core, leaves_little, spec_count_common }
import ./forest { Forest, all_ids_have_each }
import ./fragment { FragmentId }
import ./postings { Posting, Postings, cover_runs, in_order }
import ./probe { Probe }
import ./profile { Distance, Profile, shared_by_steps, shared_is_bounded }
import ./runs { RunId, Runs, scale_floor, spec_scale_floor }
import ./shortlist { Shortlist }
import ./sieve { Sieve, bounds_pass_too, match_makes_up_the_rest, matches_pass }
import ./strips { Skip, skips }

// Where a search looks fragments up. Cores only make it faster.
pub type Catalog {
  pub readonly forest: read Forest,
  pub readonly runs: read Runs,
  pub readonly postings: read Postings,
  cores: Cores?,
}
  claim @runs.are_in(@forest) and @postings.cover(@forest, @runs)
  claim if @cores is some(known) { known.are_for(@forest, @runs, @postings) }

internal fn Catalog.new(
  forest: Forest,
  runs: Runs,
  postings: Postings,
  take cores: Cores? = none,
) -> Catalog {
  proved require runs.are_in(forest) and postings.cover(forest, runs)
  proved require if cores is some(known) { known.are_for(forest, runs, postings) }
  claim identical(result.forest, forest) and identical(result.runs, runs)

  Catalog { forest, runs, postings, cores }
}

// One of the probe's fragments: how many it has, and how many runs have some.
pub data Term { id: FragmentId, count: Int, commonness: Int } where count >= 1

// Returns the runs that may have a match. It needn't return those to `skip`.
internal fn Catalog.candidates(
  self,
  probe: Probe,
  max_distance: Distance,
  skip: Skip?,
  edit shortlist: Shortlist,
) -> List<RunId> {
  proved require shortlist.is_empty()
  claim shortlist.is_empty()
  claim every run in 0..@runs.size() {
    if reaches(probe, @forest, @runs, run, max_distance) { skips(skip, run) or result.has(run) }
  }

  if skip is some(own) and own.is_everything() { return [] }
  sieve = Sieve.new(probe.fragment_count, max_distance)
  if sieve.least == 0 { return List.filled_by(@runs.size(), run => run) }

  (start, end) = suitable_runs(@runs, sieve, probe.profile.total())
  proof reached_runs_are_in_range(probe, @forest, @runs, sieve, start, end, max_distance)

  terms = terms_of(probe.profile, @postings)
  proof terms_bound_the_runs(probe, terms, @forest, @runs)

  // This counts the fragments of the term in hand, and of all the commoner ones.
  var remaining = terms.sum(term => term.count)
  for at, term in terms {
    invariant remaining == terms[at..].sum(later => later.count)
    invariant every run in start..end {
      if reaches(probe, @forest, @runs, run, max_distance) and not skips(skip, run) {
        most_shared(terms[..at], run_ids(@forest, @runs, run)) <= shortlist.most(run)
      }
    }

    suitable = @postings.between(term.id, start, end)
    cutoff = @count_to_turn_up(term.id, suitable, remaining, sieve)
    proof matches_turn_up(
      probe, terms, at, suitable, cutoff, @forest, @runs, @postings, @cores, start, end, sieve,
      max_distance,
    )

    match skip {
      some(own) => shortlist.turn_up(own.others(suitable[..cutoff]), term.count)
      none => shortlist.turn_up(suitable[..cutoff], term.count)
    }

    rest = suitable[cutoff..]
    if is_worth_reading(rest.size, shortlist.size(), remaining, sieve) {
      shortlist.top_up(rest, term.count)
    } else if remaining - term.count >= sieve.least {
      shortlist.assume(term.count)
    } else {
      // The later terms can turn up nothing, and are even less worth reading.
      prove every run in start..end {
        ids = run_ids(@forest, @runs, run)
        most_shared(terms, ids) <= most_shared(terms[..at + 1], ids) + remaining - term.count
      } by {
        later_terms_add_their_counts(terms, at + 1, run_ids(@forest, @runs, run))
      }

      shortlist.assume(remaining)
      break
    }

    remaining -= term.count
  }

  prove every run in start..end {
    if reaches(probe, @forest, @runs, run, max_distance) and not skips(skip, run) {
      shortlist.could_match(run, sieve, @runs)
    }
  } by {
    (shared, smallest) = (most_in_run(probe, @forest, @runs, run), @runs.spec_smallest(run))
    bounds_pass_too(sieve, shared, smallest, shortlist.most(run), smallest)
  }

  // `start` is where a scale begins, so some of the runs after it are still too small.
  shortlist.take_passing(sieve, @runs)
    .into_filtered(run => @forest.fragment_count(@runs.members(run)[0]) >= sieve.least)
}

// Counts the postings whose runs could match by sharing just the `remaining` fragments, of which
// `id` is the rarest. They come first.
pub fn Catalog.count_to_turn_up(
  self,
  id: FragmentId,
  postings: [Posting],
  remaining: Int,
  sieve: Sieve,
) -> Int {
  claim is_cutoff(id, postings, result, remaining, sieve, @runs, @cores)

  if remaining < sieve.least { return 0 }
  by_size =
    postings.partition_point(posting => sieve.passes(remaining, @runs.smallest(posting.run)))
  if @cores is some(known) and sieve.asks_more_of_match(remaining, known.likeness) {
    end = known.end(id)
    return min(by_size, postings.partition_point(posting => posting.run < end))
  }

  by_size
}

// Postings that turn up no run can only rule out the `candidates` that others have. It may be
// cheaper to assume that those have the fragment, and measure them. Either way gives the same
// matches, and the numbers were tuned on syntax trees.
fn is_worth_reading(postings: Int, candidates: Int, remaining: Int, sieve: Sieve) -> Bool {
  postings <= 16 * candidates and remaining > sieve.least * 3 / 4
}

// Returns the range of runs whose sizes allow a match. A run can be too small to share enough, or
// too large even if it has `all` of the probe.
pub fn suitable_runs(runs: Runs, sieve: Sieve, all: Int) -> (RunId, RunId) {
  require 0 <= all <= 1 << 33  // A forest stores no more fragments than this.
  claim are_suitable(runs, sieve, all, result.0, result.1)

  start = runs.count_while(smallest => 2 * scale_floor(smallest) <= sieve.least)
  end = runs.count_while(smallest => sieve.passes(all, smallest))
  (start, end)
}

// Returns a term for each of a profile's fragments, rarest first.
pub fn terms_of(profile: Profile, postings: Postings) -> List<Term> {
  claim are_rarest_first(result, profile, postings) and share_as(result, profile)

  var terms = List<Term>()
  for at in 0..profile.counts.size {
    id = profile.counts.key_at(at)
    terms.push(Term { id, count: profile.counts.value_at(at), commonness: postings.all(id).size })
  }

  spec unsorted = terms
  terms.sort_by_int(term => term.commonness)
  prove every other: Fragments { most_shared(terms, other.ids) == profile.shared(other.ids) } by {
    terms_are_the_profile(unsorted, profile, other.ids)
  }

  terms
}
