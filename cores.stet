// Lets a search pass over the runs that could only share common fragments with it.
//
// A run's *core* is its rarest fragments. It has so many that what's left of each of the run's
// subtrees is too little to match anything of its size or larger. Sizes alone can't show that. A
// long list has enough links to match a short one if the short one were all links, but it isn't.
part proofs/cores

import ./forest { Forest }
import ./fragment { FragmentId }
import ./postings { Postings, count_in_run }
import ./profile { Distance }
import ./runs { RunId, Runs }
import ./sieve { Portion, is_enough, least_likeness, spec_is_enough }
import ./tally { grows_outward }

// No run from ends[f] on has fragment f in its core.
pub type Cores { pub readonly likeness: Portion, ends: List<u32> }

internal fn Cores.new(
  forest: Forest,
  runs: Runs,
  postings: Postings,
  max_distance: Distance,
) -> Cores {
  proved require runs.are_in(forest) and postings.cover(forest, runs)
  claim result.are_for(forest, runs, postings)

  likeness = least_likeness(max_distance)
  limits = core_limits(forest, runs, postings, likeness)
  var ends = List<u32>()
  for id in 0..postings.distinct_fragments() {
    all = postings.all(u32(id))
    last = all.find_last_where(posting => all.size < limits[posting.run])
    ends.push(if last is some(at) { all[at].run + 1 } else { 0 })
  }

  Cores { likeness, ends }
}

// The first run after all those that have a fragment in their cores.
pub fn Cores.end(self, id: FragmentId) -> RunId {
  claim result == @spec_end(id)

  @ends[id]
}

// Returns a limit for each run. Its core has the fragments with fewer postings than that.
fn core_limits(forest: Forest, runs: Runs, postings: Postings, likeness: Portion) -> List<Int> {
  proved require runs.are_in(forest)
  claim result.size == runs.size() and are_limits(result, likeness, forest, runs, postings)

  var sizes = Set<Int>()
  for id in 0..postings.distinct_fragments() { sizes.add(postings.all(u32(id)).size) }
  choices = sizes.keys().sorted()

  var limits = List<Int>()
  for run in 0..runs.size() {
    invariant limits.size == run and are_limits(limits, likeness, forest, runs, postings)

    var low = 0, high = choices.size, limit = no_limit
    while low < high {
      invariant limit == no_limit
        or leaves_little(runs.spec_members(run), limit, likeness, forest, postings)

      middle = (low + high) / 2
      if is_high_enough(choices[middle], runs.members(run), likeness, forest, postings) {
        (high, limit) = (middle, choices[middle])
      } else {
        low = middle + 1
      }
    }

    limits.push(limit)
  }

  limits
}

const no_limit = Int.max_value()

// It works upward, so that each subtree adds only the inner fragments that the one below it lacks.
fn is_high_enough(
  limit: Int,
  members: [u32],
  likeness: Portion,
  forest: Forest,
  postings: Postings,
) -> Bool {
  proved require forest.are_nested(members)
  claim if result { leaves_little(members, limit, likeness, forest, postings) }

  var start = Int(members[members.size - 1]), end = start, inner = 0
  for at, node in reverse members {
    invariant leaves_little(members[at..], limit, likeness, forest, postings)
    invariant inner == spec_count_common(forest.inner_ids(start, end), limit, postings)
    invariant if at == members.size {
      start == members[at - 1] and end == start
    } else {
      start == members[at] and end == forest.spec_end(start)
    }

    proof grows_outward(forest, members, at, start, end)
    inner += count_common(forest.inner_fragments(node, start), limit, postings)
    inner += count_common(forest.inner_fragments(end, forest.end(node)), limit, postings)
    (start, end) = (node, forest.end(node))
    left = inner + count_common(forest.rooted_fragments(node), limit, postings)
    if is_enough(left, forest.fragment_count(node), likeness) { return false }
  }

  true
}

fn count_common(fragments: [FragmentId], limit: Int, postings: Postings) -> Int {
  claim result == spec_count_common(fragments, limit, postings)

  fragments.count(id => postings.all(id).size >= limit)
}
