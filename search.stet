// Finds every subtree that's within some distance of a query.
import ./forest { Forest }
import ./fragment { FragmentId }
import ./profile { Distance, Profile, distance }
import ./runs { Runs }
import ./subtree { Hit }

// What a search looks for. The fragment count includes those that the forest doesn't have, which
// the profile leaves out.
pub data Probe { profile: Profile, fragment_count: Int }

// Keeps count of how many fragments a subtree shares with a probe, as its fragments come and go.
// `wanted` has how many more of each fragment the probe has than the subtree.
type Tally { wanted: List<Int>, shared: Int = 0 }

fn Tally.add(edit self, fragments: [FragmentId]) {
  for id in fragments {
    @shared += Int(@wanted[id] > 0)
    @wanted[id] -= 1
  }
}

fn Tally.remove(edit self, fragments: [FragmentId]) {
  for id in fragments {
    @wanted[id] += 1
    @shared -= Int(@wanted[id] > 0)
  }
}

// Holds the scratch space for a series of searches. It's all zeros between them.
pub type Searcher { forest: read Forest, runs: read Runs, tally: Tally }

pub fn Searcher.new(forest: Forest, runs: Runs, distinct_fragments: Size) -> Searcher {
  Searcher { forest, runs, tally: Tally { wanted: List.filled(distinct_fragments, 0) } }
}

// Returns the subtrees that are near enough, including any that are inside others.
pub fn Searcher.hits(edit self, probe: Probe, max_distance: Distance) -> List<Hit> {
  var hits = List<Hit>()
  for id, count in probe.profile.counts { @tally.wanted[id] = count }
  for run in 0..@runs.size() {
    measure(@forest, @runs.members(run), edit @tally, (node, shared) => {
      apart = distance(shared, probe.fragment_count + @forest.fragment_count(node))
      if apart <= max_distance {
        hits.push(Hit { subtree: @forest.subtree(node), distance: apart })
      }
    })
  }

  for id, _ in probe.profile.counts { @tally.wanted[id] = 0 }
  hits
}

// Reports how many fragments each member of a run shares with the probe. It works upward, so that
// each member adds only the inner fragments that the one below it lacks.
fn measure(forest: Forest, members: [u32], edit tally: Tally, report: fn(Int, Int)) {
  var start = Int(members[members.size - 1]), end = start
  for node in reverse members {
    tally.add(forest.inner_fragments(node, start))
    tally.add(forest.inner_fragments(end, forest.end(node)))
    (start, end) = (node, forest.end(node))

    tally.add(forest.rooted_fragments(node))
    report(node, tally.shared)
    tally.remove(forest.rooted_fragments(node))
  }

  tally.remove(forest.inner_fragments(start, end))
}
