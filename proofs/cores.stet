part of cores

// How many of some fragments have at least `limit` postings.
pub spec fn spec_count_common(fragments: [FragmentId], limit: Int, postings: Postings) -> Int {
  fragments.count(id => postings.spec_all(id).size >= limit)
}

// Whether too little of each of some subtrees is in fragments with at least `limit` postings.
pub spec fn leaves_little(
  members: [u32],
  limit: Int,
  likeness: Int,
  forest: Forest,
  postings: Postings,
) -> Bool {
  every node in members {
    not spec_is_enough(
      spec_count_common(forest.ids(node), limit, postings),
      forest.ids(node).size,
      likeness,
    )
  }
}

spec fn are_limits(
  limits: [Int],
  likeness: Int,
  forest: Forest,
  runs: Runs,
  postings: Postings,
) -> Bool {
  every run, limit in limits {
    limit == no_limit or leaves_little(runs.spec_members(run), limit, likeness, forest, postings)
  }
}

// Whether a run that has a fragment has a core of rarer ones.
pub spec fn is_outside_core(
  id: Int,
  run: Int,
  likeness: Int,
  forest: Forest,
  runs: Runs,
  postings: Postings,
) -> Bool {
  count_in_run(forest, runs, run, id) == 0 or any limit: Int {
    limit <= postings.spec_all(id).size
      and leaves_little(runs.spec_members(run), limit, likeness, forest, postings)
  }
}

spec fn are_ends(
  ends: [u32],
  likeness: Int,
  forest: Forest,
  runs: Runs,
  postings: Postings,
) -> Bool {
  every id, end in ends {
    every run in end..runs.size() { is_outside_core(id, run, likeness, forest, runs, postings) }
  }
}

pub spec fn Cores.are_for(self, forest: Forest, runs: Runs, postings: Postings) -> Bool {
  are_ends(@ends, @likeness, forest, runs, postings)
}

pub spec fn Cores.spec_end(self, id: FragmentId) -> Int {
  if id < @ends.size { @ends[id] } else { no_limit }
}
