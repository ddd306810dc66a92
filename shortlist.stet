// Keeps the runs that a search has turned up, and the most that each could share with its probe.
//
// To *turn up* a run is to put it on this list, on reading its posting for one of the probe's
// fragments. A run that's never turned up costs the search nothing.
import ./postings { Posting }
import ./runs { RunId, Runs }
import ./sieve { Sieve }

// One shortlist serves a series of searches, and is empty between them.
pub type Shortlist {
  listed: List<RunId> = [],
  shared_by_run: List<u32>,    // What the postings show, which is 0 unless the run is listed.
  assumed: Int = 0,            // How many more fragments each listed run is assumed to share.
  pub readonly work: Int = 0,  // How many postings have been read to turn up runs, in all searches.
}
  claim @assumed >= 0
  claim every run, shared in @shared_by_run { shared == 0 or @listed.has(run) }

pub fn Shortlist.new(runs: Runs) -> Shortlist {
  claim result.is_empty()

  Shortlist { shared_by_run: List.filled(runs.size(), u32(0)) }
}

pub fn Shortlist.size(self) -> Int { @listed.size }

// Lists the runs of some postings, and credits each with up to `count` of their fragment.
pub fn Shortlist.turn_up(edit self, postings: [Posting], count: Int) {
  claim every run: Int { @most(run) >= (old self).most(run) }
  claim every posting in postings {
    @most(posting.run) >= (old self).most(posting.run) + min(count, Int(posting.count))
  }

  @work += postings.size
  for posting in postings {
    edit shared = @shared_by_run[posting.run]
    if shared == 0 { @listed.push(posting.run) }
    shared += u32(min(count, Int(posting.count)))
  }
}

// Credits just the runs that are already listed.
pub fn Shortlist.top_up(edit self, postings: [Posting], count: Int) {
  claim every run: Int { @most(run) >= (old self).most(run) }
  claim every posting in postings {
    before = (old self).most(posting.run)
    before == 0 or @most(posting.run) >= before + min(count, Int(posting.count))
  }

  for posting in postings {
    edit shared = @shared_by_run[posting.run]
    shared += u32(min(count, Int(posting.count)) * Int(shared > 0))
  }
}

// Credits every listed run with `count` fragments, in place of reading their postings.
pub fn Shortlist.assume(edit self, count: Size) {
  claim every run: Int {
    (old self).most(run) == 0 or @most(run) == (old self).most(run) + count
  }

  @assumed += count
}

// Returns the runs that could share enough, and empties the list.
pub fn Shortlist.take_passing(edit self, sieve: Sieve, runs: Runs) -> List<RunId> {
  claim @is_empty()
  claim every run: Int {
    if (old self).could_match(run, sieve, runs) { result.has(run) }
  }

  var kept = List<RunId>()
  for run in @listed {
    invariant every other, shared in old @shared_by_run {
      @shared_by_run[other] == shared
        or kept.has(other)
        or not (old self).could_match(other, sieve, runs)
    }

    most = @assumed + replace(edit @shared_by_run[run], 0)
    if most >= sieve.least and sieve.passes(most, runs.smallest(run)) { kept.push(run) }
  }

  @listed.clear()
  @assumed = 0

  // Measuring them in the forest's order reads its fragments from one end to the other.
  kept.sort_by_int(run => runs.place(run))
  kept
}

pub spec fn Shortlist.is_empty(self) -> Bool { @listed.is_empty() and @assumed == 0 }

// All that a run has been credited with.
pub spec fn Shortlist.most(self, run: Int) -> Int {
  shared = if 0 <= run < @shared_by_run.size { Int(@shared_by_run[run]) } else { 0 }
  if shared == 0 { 0 } else { shared + @assumed }
}

pub spec fn Shortlist.could_match(self, run: Int, sieve: Sieve, runs: Runs) -> Bool {
  most = @most(run)
  most > 0 and most >= sieve.least and sieve.spec_passes(most, runs.spec_smallest(run))
}
