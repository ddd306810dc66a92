part of postings

spec fn is_among(ids: [FragmentId], id: Int) -> Bool {
  any other in ids { other == id }
}

spec fn are_seen(seen: [FragmentId], counts: [u32]) -> Bool {
  (every id in seen { id < counts.size and counts[id] > 0 })
    and (every id, count in counts { count == 0 or is_among(seen, id) })
    and every j in 0..seen.size {
      every i in 0..j { seen[i] != seen[j] }
    }
}

// The runs before `end` that have a fragment.
spec fn runs_with(forest: Forest, runs: Runs, id: Int, end: Int) -> List<Int> {
  if end <= 0 { return [] }
  runs_with(forest, runs, id, end - 1)
    + if count_in_run(forest, runs, end - 1, id) > 0 { [end - 1] } else { [] }
}

proof fn runs_with_are_all(forest: Forest, runs: Runs, id: Int, end: Int) {
  spec found = runs_with(forest, runs, id, end)

  decreases end

  claim every run in found { run < end }
  claim every j in 0..found.size {
    every i in 0..j { found[i] < found[j] }
  }

  claim every run in 0..end { count_in_run(forest, runs, run, id) == 0 or found.has(run) }

  if end > 0 { runs_with_are_all(forest, runs, id, end - 1) }
}

proof fn runs_with_only_grow(forest: Forest, runs: Runs, id: Int, a: Int, b: Int) {
  require 0 <= a <= b
  decreases b
  claim runs_with(forest, runs, id, a).size <= runs_with(forest, runs, id, b).size

  if b > a { runs_with_only_grow(forest, runs, id, a, b - 1) }
}

// Whether the runs before `end` have only ids that are below a limit.
spec fn are_below(forest: Forest, runs: Runs, end: Int, limit: Int) -> Bool {
  every run in 0..end {
    every id: FragmentId { id < limit or count_in_run(forest, runs, run, id) == 0 }
  }
}

spec fn are_starts(starts: [Int], forest: Forest, runs: Runs) -> Bool {
  starts.size >= 1
    and starts[0] == 0
    and are_below(forest, runs, runs.size(), starts.size - 1)
    and (every id in 0..starts.size - 1 {
      starts[id + 1] == starts[id] + runs_with(forest, runs, id, runs.size()).size
    })
    and every j in 0..starts.size {
      every i in 0..j { starts[i] <= starts[j] }
    }
}

// Whether the postings from `start` up to `next` are a fragment's, for the runs before `end`.
spec fn is_listed(
  postings: [Posting],
  start: Int,
  next: Int,
  forest: Forest,
  runs: Runs,
  id: Int,
  end: Int,
) -> Bool {
  found = runs_with(forest, runs, id, end)
  0 <= start and next == start + found.size and next <= postings.size and every at, run in found {
    postings[start + at].run == run
      and postings[start + at].count == count_in_run(forest, runs, run, id)
  }
}

proof fn one_is_listed(
  before: [Posting],
  after: [Posting],
  starts: [Int],
  next: [Int],
  forest: Forest,
  runs: Runs,
  run: Int,
  seen: [FragmentId],
  at: Int,
) {
  require are_starts(starts, forest, runs),
    next.size == starts.size,
    0 <= run < runs.size(),
    0 <= at < seen.size

  spec id = seen[at]

  require id < starts.size - 1,
    not is_among(seen[..at], id),
    count_in_run(forest, runs, run, id) > 0
  require every other in 0..starts.size - 1 {
    is_listed(
      before,
      starts[other],
      next[other],
      forest,
      runs,
      other,
      run + Int(is_among(seen[..at], other)),
    )
  }

  require 0 <= next[id] < before.size, after.size == before.size
  require every slot in 0..after.size { slot == next[id] or after[slot] == before[slot] }
  require after[next[id]].run == run, after[next[id]].count == count_in_run(forest, runs, run, id)

  claim every other in 0..starts.size - 1 {
    end = run + Int(is_among(seen[..at + 1], other))
    is_listed(after, starts[other], next[other] + Int(other == id), forest, runs, other, end)
  } by {
    end = run + Int(is_among(seen[..at], other))
    runs_with_only_grow(forest, runs, id, run + 1, runs.size())
    runs_with_only_grow(forest, runs, other, end, runs.size())
  }
}

proof fn run_is_listed(
  postings: [Posting],
  starts: [Int],
  next: [Int],
  forest: Forest,
  runs: Runs,
  run: Int,
  seen: [FragmentId],
) {
  require next.size == starts.size, run >= 0
  require every id in 0..starts.size - 1 {
    is_listed(postings, starts[id], next[id], forest, runs, id, run + Int(is_among(seen, id)))
      and (is_among(seen, id) or count_in_run(forest, runs, run, id) == 0)
  }

  claim every id in 0..starts.size - 1 {
    is_listed(postings, starts[id], next[id], forest, runs, id, run + 1)
  }
}

proof fn all_are_listed(all: Postings, next: [Int], forest: Forest, runs: Runs) {
  require are_starts(all.starts, forest, runs), next.size == all.starts.size
  require every id in 0..next.size - 1 {
    is_listed(all.postings, all.starts[id], next[id], forest, runs, id, runs.size())
  }

  claim all.cover(forest, runs)

  prove every id: FragmentId {
    in_order(all.spec_all(id)) and cover_runs(all.spec_all(id), forest, runs, id, 0, runs.size())
  } by {
    if id < next.size - 1 { runs_with_are_all(forest, runs, id, runs.size()) }
  }
}
