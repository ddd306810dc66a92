// Says which runs have each fragment, and how many times.
part proofs/postings

import ./forest { Forest }
import ./fragment { FragmentId }
import ./runs { RunId, Runs }

// No subtree in the run has more than `count` of the fragment.
pub data Posting { run: u32, count: u32 }

// Fragment f's postings are those from starts[f] up to starts[f + 1], in order of their runs.
pub type Postings { postings: List<Posting>, starts: List<Int> }

internal fn Postings.new(forest: Forest, runs: Runs, distinct_fragments: Size) -> Postings {
  proved require runs.are_in(forest)
  claim result.cover(forest, runs)

  var counter = Counter.new(distinct_fragments)
  starts = starts_of(forest, runs, edit counter)
  var postings = List.filled(starts[distinct_fragments], Posting { run: 0, count: 0 })
  var next = copy starts
  for run in 0..runs.size() {
    invariant counter.counts.size == distinct_fragments and next.size == starts.size
    invariant every id in 0..distinct_fragments {
      is_listed(postings, starts[id], next[id], forest, runs, id, run)
    }

    counter.recount(forest, runs.members(run))
    for at, id in counter.seen {
      invariant next.size == starts.size and every other in 0..distinct_fragments {
        end = run + Int(is_among(counter.seen[..at], other))
        is_listed(postings, starts[other], next[other], forest, runs, other, end)
      }

      spec (before, next_before) = (postings, next)
      postings[next[id]] = Posting { run: u32(run), count: counter.counts[id] }
      next[id] += 1
      proof one_is_listed(
        before, postings, starts, next_before, forest, runs, run, counter.seen, at,
      )
    }

    proof run_is_listed(postings, starts, next, forest, runs, run, counter.seen)
  }

  all = Postings { postings, starts }
  proof all_are_listed(all, next, forest, runs)
  all
}

// Works out where each fragment's postings will start, from how many runs have it.
fn starts_of(forest: Forest, runs: Runs, edit counter: Counter) -> List<Int> {
  proved require runs.are_in(forest)
  claim counter.counts.size == old counter.counts.size and result.size == counter.counts.size + 1
  claim are_starts(result, forest, runs)

  distinct_fragments = counter.counts.size
  var starts = List.filled(distinct_fragments + 1, 0)
  for run in 0..runs.size() {
    invariant every id in 0..distinct_fragments {
      starts[id + 1] == runs_with(forest, runs, id, run).size
    }

    invariant are_below(forest, runs, run, distinct_fragments)

    counter.recount(forest, runs.members(run))
    for at, id in counter.seen {
      invariant every other in 0..distinct_fragments {
        starts[other + 1]
          == runs_with(forest, runs, other, run).size + Int(is_among(counter.seen[..at], other))
      }

      starts[Int(id) + 1] += 1
    }
  }

  spec sizes = starts
  for id in 0..distinct_fragments {
    invariant starts.size == sizes.size and starts[0] == 0
    invariant every at in 1..starts.size {
      starts[at] == sizes[at] + if at <= id { starts[at - 1] } else { 0 }
    }

    starts[id + 1] += starts[id]
  }

  starts
}

// Counts one run's fragments at a time. `seen` lists those whose count isn't 0, once each.
type Counter { counts: List<u32>, seen: List<FragmentId> }
  claim are_seen(@seen, @counts)

fn Counter.new(distinct_fragments: Size) -> Counter {
  claim result.counts.size == distinct_fragments

  Counter { counts: List.filled(distinct_fragments, u32(0)), seen: [] }
}

spec fn Counter.count(self, id: Int) -> Int {
  if 0 <= id < @counts.size { @counts[id] } else { 0 }
}

fn Counter.recount(edit self, forest: Forest, members: [u32]) {
  proved require forest.are_nested(members)
  claim @counts.size == old @counts.size
  claim every id: FragmentId { @count(id) == forest.all_ids(members).count_of(id) }

  @clear()
  for at, node in members {
    invariant @counts.size == old @counts.size
    invariant every id: FragmentId {
      @count(id) == forest.all_rooted_ids(members[..at]).count_of(id)
    }

    @add(forest.rooted_fragments(node))
  }

  @add(forest.inner_fragments(members[0], forest.end(members[0])))
}

fn Counter.clear(edit self) {
  claim @counts.size == old @counts.size and every count in @counts { count == 0 }

  for id in @seen { @counts[id] = 0 }

  @seen.clear()
}

fn Counter.add(edit self, fragments: [FragmentId]) {
  claim @counts.size == old @counts.size
  claim every id: FragmentId { @count(id) == (old self).count(id) + fragments.count_of(id) }

  for id in fragments {
    if @counts[id] == 0 { @seen.push(id) }
    @counts[id] += 1
  }
}

pub fn Postings.distinct_fragments(self) -> Int { @starts.size - 1 }

pub fn Postings.all(self, id: FragmentId) -> [Posting] {
  claim result == @spec_all(id)

  @postings[@starts[id]..@starts[Int(id) + 1]]
}

// A fragment's postings for the runs from `start` up to `end`.
pub fn Postings.between(self, id: FragmentId, start: RunId, end: RunId) -> [Posting] {
  claim if in_order(@spec_all(id)) {
    in_order(result) and every posting in @spec_all(id) {
      if start <= posting.run < end { result.has(posting) }
    }
  }

  all = @all(id)
  rest = all[all.partition_point(posting => posting.run < start)..]
  rest[..rest.partition_point(posting => posting.run < end)]
}

pub spec fn Postings.spec_all(self, id: Int) -> List<Posting> {
  opaque

  is_inside = 0 <= id < @starts.size - 1 and 0 <= @starts[id] <= @starts[id + 1] <= @postings.size
  if is_inside { @postings[@starts[id]..@starts[id + 1]] } else { [] }
}

// Whether each fragment has a posting for each run that has it, with its full count.
pub spec fn Postings.cover(self, forest: Forest, runs: Runs) -> Bool {
  every id: FragmentId {
    in_order(@spec_all(id)) and cover_runs(@spec_all(id), forest, runs, id, 0, runs.size())
  }
}

pub spec fn in_order(postings: [Posting]) -> Bool {
  every j in 0..postings.size {
    every i in 0..j { postings[i].run < postings[j].run }
  }
}

pub spec fn cover_runs(
  postings: [Posting],
  forest: Forest,
  runs: Runs,
  id: Int,
  start: Int,
  end: Int,
) -> Bool {
  every run in start..end {
    count = count_in_run(forest, runs, run, id)
    count == 0 or any posting in postings { posting.run == run and posting.count == count }
  }
}

pub spec fn count_in_run(forest: Forest, runs: Runs, run: Int, id: Int) -> Int {
  claim result >= 0

  if 0 <= id <= 0xffff_ffff { forest.all_ids(runs.spec_members(run)).count_of(u32(id)) } else { 0 }
}
