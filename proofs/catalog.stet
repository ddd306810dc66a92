part of catalog

spec fn Term.most(self, fragments: [FragmentId]) -> Int { min(@count, fragments.count_of(@id)) }

spec fn most_shared(terms: [Term], fragments: [FragmentId]) -> Int {
  terms.sum(term => term.most(fragments))
}

spec fn run_ids(forest: Forest, runs: Runs, run: Int) -> List<FragmentId> {
  forest.all_ids(runs.spec_members(run))
}

// The most that any subtree of a run shares with a probe.
spec fn most_in_run(probe: Probe, forest: Forest, runs: Runs, run: Int) -> Int {
  probe.profile.shared(run_ids(forest, runs, run))
}

pub spec fn reaches(probe: Probe, forest: Forest, runs: Runs, run: Int, max_distance: F64) -> Bool {
  any node in runs.spec_members(run) { probe.distance_to(forest, node) <= max_distance }
}

proof fn terms_are_the_profile(terms: [Term], profile: Profile, fragments: [FragmentId]) {
  spec entries = profile.counts.entry_list()

  require terms.size == entries.size,
    every at, term in terms {
      term.id == entries[at].key and term.count == entries[at].value
    }

  claim most_shared(terms, fragments) == profile.shared(fragments)
}

// Unlike a plain List, this lets an `every` cover fragments of any number.
spec data Fragments { ids: List<FragmentId> }

// Whether some terms share as much with any fragments as a profile does.
spec fn share_as(terms: [Term], profile: Profile) -> Bool {
  every other: Fragments { most_shared(terms, other.ids) == profile.shared(other.ids) }
}

proof fn terms_bound_the_runs(probe: Probe, terms: [Term], forest: Forest, runs: Runs) {
  require share_as(terms, probe.profile)
  claim every run in 0..runs.size() {
    most_shared(terms, run_ids(forest, runs, run)) == most_in_run(probe, forest, runs, run)
  }
}

// Whether the posting at `cutoff`, if there is one, is for a run that needs to share more.
spec fn is_cutoff(
  id: FragmentId,
  postings: [Posting],
  cutoff: Int,
  remaining: Int,
  sieve: Sieve,
  runs: Runs,
  cores: Cores?,
) -> Bool {
  0 <= cutoff <= postings.size
    and (cutoff == postings.size
      or remaining < sieve.least
      or not sieve.spec_passes(remaining, runs.spec_smallest(postings[cutoff].run))
      or (cores is some(known)
        and is_past_cores(known, id, postings[cutoff].run, remaining, sieve)))
}

spec fn is_past_cores(
  cores: Cores,
  id: FragmentId,
  run: Int,
  remaining: Int,
  sieve: Sieve,
) -> Bool {
  sieve.spec_asks_more_of_match(remaining, cores.likeness) and run >= cores.spec_end(id)
}

// Whether there's a term for each of a profile's fragments, in order of how many runs have it.
spec fn are_rarest_first(terms: [Term], profile: Profile, postings: Postings) -> Bool {
  (every id: FragmentId {
    profile.count(id) == 0 or any term in terms { term.id == id }
  })
    and (every term in terms { term.commonness == postings.spec_all(term.id).size })
    and every j in 0..terms.size {
      every i in 0..j { terms[i].commonness <= terms[j].commonness }
    }
}

// Whether a term is the first that some fragments have.
spec fn is_first_shared(terms: [Term], at: Int, ids: [FragmentId]) -> Bool {
  0 <= at < terms.size and most_shared(terms[..at], ids) == 0 and terms[at].most(ids) > 0
}

proof fn rarest_shared_is_in_core(
  probe: Probe,
  terms: [Term],
  at: Int,
  forest: Forest,
  runs: Runs,
  postings: Postings,
  cores: Cores,
  run: Int,
  sieve: Sieve,
  max_distance: Distance,
) {
  require 0 <= at < terms.size, runs.are_in(forest), 0 <= run < runs.size()

  spec (ids, remaining) = (run_ids(forest, runs, run), terms[at..].sum(later => later.count))

  require cores.are_for(forest, runs, postings), are_rarest_first(terms, probe.profile, postings)
  require sieve.is_for(probe.fragment_count, max_distance),
    reaches(probe, forest, runs, run, max_distance)
  require most_shared(terms, ids) == probe.profile.shared(ids)

  claim not (is_first_shared(terms, at, ids)
    and is_past_cores(cores, terms[at].id, run, remaining, sieve))

  members = runs.spec_members(run)
  if is_first_shared(terms, at, ids)
      and is_past_cores(cores, terms[at].id, run, remaining, sieve)
      and members.find_where(node => probe.distance_to(forest, node) <= max_distance)
        is some(near) {
    own = forest.ids(members[near])
    shared = probe.profile.shared(own)
    shared_is_bounded(probe.profile, own)
    all_ids_have_each(forest, members, near)
    matches_pass(sieve, probe.fragment_count, max_distance, shared, own.size)
    later_terms_add_their_counts(terms, at, ids)
    prove shared <= probe.profile.shared(ids)
    rarer_terms_are_unshared(terms, at, probe.profile, postings, ids)
    prove every id in own {
      probe.profile.count(id) == 0 or postings.spec_all(id).size >= terms[at].commonness
    } by {
      prove own.count_of(id) > 0
    }

    prove is_outside_core(terms[at].id, run, cores.likeness, forest, runs, postings)
    prove every limit: Int {
      if limit <= terms[at].commonness {
        not leaves_little(members, limit, cores.likeness, forest, postings)
      }
    } by {
      only_common_ones_are_shared(probe.profile, own, limit, postings)
      match_makes_up_the_rest(
        sieve,
        shared,
        own.size,
        remaining,
        spec_count_common(own, limit, postings),
        cores.likeness,
      )
    }
  }
}

proof fn rarer_terms_are_unshared(
  terms: [Term],
  at: Int,
  profile: Profile,
  postings: Postings,
  ids: [FragmentId],
) {
  require are_rarest_first(terms, profile, postings), is_first_shared(terms, at, ids)
  claim every id: FragmentId {
    profile.count(id) == 0
      or ids.count_of(id) == 0
      or postings.spec_all(id).size >= terms[at].commonness
  }
}

proof fn only_common_ones_are_shared(
  profile: Profile,
  ids: [FragmentId],
  limit: Int,
  postings: Postings,
) {
  require every id in ids {
    profile.count(id) == 0 or postings.spec_all(id).size >= limit
  }

  decreases ids.size
  claim profile.shared(ids) <= spec_count_common(ids, limit, postings)

  shared_by_steps(profile, ids)
  if ids.size > 0 {
    only_common_ones_are_shared(profile, ids[..ids.size - 1], limit, postings)
  }
}

// Whether a run has a posting for what it shares of a term, which is before the `cutoff` if it
// shares no earlier term.
spec fn is_next_term(
  terms: [Term],
  at: Int,
  postings: [Posting],
  cutoff: Int,
  run: Int,
  ids: [FragmentId],
) -> Bool {
  require 0 <= at < terms.size

  (before, after) = (most_shared(terms[..at], ids), most_shared(terms[..at + 1], ids))
  0 <= before
    and after <= before + terms[at].count
    and (after == before or any slot, posting in postings {
      posting.run == run
        and after == before + min(terms[at].count, Int(posting.count))
        and (before > 0 or slot < cutoff)
    })
}

proof fn matches_turn_up(
  probe: Probe,
  terms: [Term],
  at: Int,
  suitable: [Posting],
  cutoff: Int,
  forest: Forest,
  runs: Runs,
  postings: Postings,
  cores: Cores?,
  start: Int,
  end: Int,
  sieve: Sieve,
  max_distance: Distance,
) {
  require 0 <= at < terms.size, runs.are_in(forest), 0 <= start, end <= runs.size()

  spec (id, remaining) = (terms[at].id, terms[at..].sum(later => later.count))

  require if cores is some(known) { known.are_for(forest, runs, postings) }
  require are_rarest_first(terms, probe.profile, postings)
  require every run in 0..runs.size() {
    most_shared(terms, run_ids(forest, runs, run)) == most_in_run(probe, forest, runs, run)
  }

  require sieve.is_for(probe.fragment_count, max_distance)
  require in_order(suitable), cover_runs(suitable, forest, runs, id, start, end)
  require is_cutoff(id, suitable, cutoff, remaining, sieve, runs, cores)

  claim every run in start..end {
    if reaches(probe, forest, runs, run, max_distance) {
      is_next_term(terms, at, suitable, cutoff, run, run_ids(forest, runs, run))
    }
  } by {
    reached_runs_pass(probe, forest, runs, run, sieve, max_distance)
    if cores is some(known) {
      rarest_shared_is_in_core(
        probe, terms, at, forest, runs, postings, known, run, sieve, max_distance,
      )
    }

    one_more_term(terms, at, suitable, cutoff, forest, runs, cores, run, sieve)
  }
}

proof fn one_more_term(
  terms: [Term],
  at: Int,
  postings: [Posting],
  cutoff: Int,
  forest: Forest,
  runs: Runs,
  cores: Cores?,
  run: Int,
  sieve: Sieve,
) {
  require 0 <= at < terms.size, runs.are_in(forest), 0 <= run < runs.size()

  spec (term, ids) = (terms[at], run_ids(forest, runs, run))
  spec (all, remaining) = (most_shared(terms, ids), terms[at..].sum(later => later.count))

  require all >= sieve.least, sieve.spec_passes(all, runs.spec_smallest(run))
  require in_order(postings), cover_runs(postings, forest, runs, term.id, run, run + 1)
  require is_cutoff(term.id, postings, cutoff, remaining, sieve, runs, cores)
  require if cores is some(known) and is_first_shared(terms, at, ids) {
    not is_past_cores(known, term.id, run, remaining, sieve)
  }

  claim is_next_term(terms, at, postings, cutoff, run, ids)

  if all <= remaining and cutoff < postings.size and postings[cutoff].run <= run {
    bounds_pass_too(
      sieve,
      all,
      runs.spec_smallest(run),
      remaining,
      runs.spec_smallest(postings[cutoff].run),
    )
  }
}

proof fn later_terms_add_their_counts(terms: [Term], at: Int, ids: [FragmentId]) {
  require 0 <= at <= terms.size
  claim most_shared(terms, ids)
    <= most_shared(terms[..at], ids) + terms[at..].sum(later => later.count)
}

// What a run with a match has to be like, which is all that the postings are asked.
proof fn reached_runs_pass(
  probe: Probe,
  forest: Forest,
  runs: Runs,
  run: Int,
  sieve: Sieve,
  max_distance: Distance,
) {
  require runs.are_in(forest),
    0 <= run < runs.size(),
    sieve.is_for(probe.fragment_count, max_distance)
  require reaches(probe, forest, runs, run, max_distance)

  spec bound = most_in_run(probe, forest, runs, run)
  claim bound >= sieve.least and sieve.spec_passes(bound, runs.spec_smallest(run))
  claim sieve.least
    <= forest.ids(runs.spec_members(run)[0]).size
    < 2 * spec_scale_floor(runs.spec_smallest(run))
  claim sieve.spec_passes(probe.profile.counts.values().sum(), runs.spec_smallest(run))

  members = runs.spec_members(run)
  if members.find_where(node => probe.distance_to(forest, node) <= max_distance) is some(at) {
    ids = forest.ids(members[at])
    shared = probe.profile.shared(ids)
    shared_is_bounded(probe.profile, ids)
    all_ids_have_each(forest, members, at)
    matches_pass(sieve, probe.fragment_count, max_distance, shared, ids.size)
    bounds_pass_too(sieve, shared, ids.size, bound, runs.spec_smallest(run))
  }
}

spec fn is_in_range(
  probe: Probe,
  forest: Forest,
  runs: Runs,
  sieve: Sieve,
  start: Int,
  end: Int,
  max_distance: F64,
) -> Bool {
  every run in 0..runs.size() {
    if reaches(probe, forest, runs, run, max_distance) {
      bound = most_in_run(probe, forest, runs, run)
      start <= run < end
        and runs.spec_members(run).size > 0
        and forest.ids(runs.spec_members(run)[0]).size >= sieve.least
        and bound >= sieve.least
        and sieve.spec_passes(bound, runs.spec_smallest(run))
    }
  }
}

spec fn are_suitable(runs: Runs, sieve: Sieve, all: Int, start: Int, end: Int) -> Bool {
  0 <= start <= runs.size()
    and 0 <= end <= runs.size()
    and (start == 0 or 2 * spec_scale_floor(runs.spec_smallest(start - 1)) <= sieve.least)
    and (end == runs.size() or not sieve.spec_passes(all, runs.spec_smallest(end)))
}

proof fn reached_runs_are_in_range(
  probe: Probe,
  forest: Forest,
  runs: Runs,
  sieve: Sieve,
  start: Int,
  end: Int,
  max_distance: Distance,
) {
  spec all = probe.profile.counts.values().sum()

  require runs.are_in(forest), sieve.is_for(probe.fragment_count, max_distance)
  require are_suitable(runs, sieve, all, start, end)

  claim is_in_range(probe, forest, runs, sieve, start, end, max_distance)

  prove every run in 0..runs.size() {
    if reaches(probe, forest, runs, run, max_distance) {
      bound = most_in_run(probe, forest, runs, run)
      start <= run < end
        and runs.spec_members(run).size > 0
        and forest.ids(runs.spec_members(run)[0]).size >= sieve.least
        and bound >= sieve.least
        and sieve.spec_passes(bound, runs.spec_smallest(run))
    }
  } by {
    reached_runs_pass(probe, forest, runs, run, sieve, max_distance)
  }
}
