// Says which runs have each fragment, and how many times.
import ./forest { Forest }
import ./fragment { FragmentId }
import ./runs { RunId, Runs }

// No subtree in the run has more than `count` of the fragment.
pub data Posting { run: u32, count: u32 }

// Fragment f's postings are those from starts[f] up to starts[f + 1], in order of their runs.
pub type Postings { postings: List<Posting>, starts: List<Int> }

pub fn Postings.new(forest: Forest, runs: Runs, distinct_fragments: Size) -> Postings {
  var starts = List.filled(distinct_fragments + 1, 0)
  each_posting(forest, runs, distinct_fragments, (id, _) => starts[Int(id) + 1] += 1)
  for id in 0..distinct_fragments { starts[id + 1] += starts[id] }

  var postings = List.filled(starts[distinct_fragments], Posting { run: 0, count: 0 })
  var next = copy starts
  each_posting(forest, runs, distinct_fragments, (id, posting) => {
    postings[next[id]] = posting
    next[id] += 1
  })

  Postings { postings, starts }
}

fn each_posting(
  forest: Forest,
  runs: Runs,
  distinct_fragments: Size,
  visit: fn(FragmentId, Posting),
) {
  var counts = List.filled(distinct_fragments, u32(0)), seen = List<FragmentId>()
  for run in 0..runs.size() {
    forest.each_slice(runs.members(run), fragments => {
      for id in fragments {
        if counts[id] == 0 { seen.push(id) }
        counts[id] += 1
      }
    })

    for id in seen {
      visit(id, Posting { run: u32(run), count: replace(edit counts[id], 0) })
    }

    seen.clear()
  }
}

pub fn Postings.distinct_fragments(self) -> Int { @starts.size - 1 }

// A fragment's postings for the runs from `start` up to `end`.
pub fn Postings.between(self, id: FragmentId, start: RunId, end: RunId) -> [Posting] {
  all = @postings[@starts[id]..@starts[Int(id) + 1]]
  rest = all[all.partition_point(posting => posting.run < start)..]
  rest[..rest.partition_point(posting => posting.run < end)]
}
