// Finds every subtree that's within some distance of a query.
//
// The postings rule out most runs, and the rest are measured exactly. A run is ruled out only if
// `is_near` is false for the most that it could share and the fewest fragments that it could have.
import ./forest { Forest }
import ./fragment { FragmentId }
import ./postings { Posting, Postings }
import ./profile { Distance, Profile, distance }
import ./runs { RunId, Runs, scale_floor }
import ./subtree { Hit, Subtree, is_apart }

// What a search looks for. The fragment count includes those that the forest doesn't have, which
// the profile leaves out. If the query is in the forest, nothing that overlaps its `source`
// matches.
pub data Probe { profile: Profile, fragment_count: Int, source: Subtree? = none }

pub fn Probe.of(forest: Forest, source: Subtree) -> Probe {
  node = forest.node(source)
  Probe { profile: forest.profile(node), fragment_count: forest.fragment_count(node), source }
}

fn Probe.is_near(self, shared: Int, other_count: Int, max_distance: Distance) -> Bool {
  distance(shared, @fragment_count + other_count) <= max_distance
}

// The fewest fragments that a match can share. That's when it has no others.
fn Probe.least_shared(self, max_distance: Distance) -> Int {
  var low = 0, high = @fragment_count
  while low < high {
    middle = low + (high - low) / 2
    if @is_near(middle, middle, max_distance) { high = middle } else { low = middle + 1 }
  }

  low
}

// Keeps count of how many fragments a subtree shares with a probe, as its fragments come and go.
// `wanted` has how many more of each fragment the probe has than the subtree.
type Tally { wanted: List<Int>, shared: Int = 0 }

fn Tally.add(edit self, fragments: [FragmentId]) {
  for id in fragments {
    @shared += Int(@wanted[id] > 0)
    @wanted[id] -= 1
  }
}

fn Tally.remove(edit self, fragments: [FragmentId]) {
  for id in fragments {
    @wanted[id] += 1
    @shared -= Int(@wanted[id] > 0)
  }
}

// Holds the scratch space for a series of searches. It's all zeros between them.
pub type Searcher {
  forest: read Forest,
  runs: read Runs,
  postings: read Postings,
  tally: Tally,
  shared_by_run: List<u32>,
}

pub fn Searcher.new(forest: Forest, runs: Runs, postings: Postings) -> Searcher {
  tally = Tally { wanted: List.filled(postings.distinct_fragments(), 0) }
  Searcher { forest, runs, postings, tally, shared_by_run: List.filled(runs.size(), u32(0)) }
}

// Returns the subtrees that are near enough, including any that are inside others.
pub fn Searcher.hits(edit self, probe: Probe, max_distance: Distance) -> List<Hit> {
  claim every hit in result { hit.distance <= max_distance }
  claim if probe.source is some(source) {
    every hit in result { is_apart(hit.subtree, source) }
  }

  var hits = List<Hit>()
  @each_near(probe, max_distance, (subtree, apart) => hits.push(Hit { subtree, distance: apart }))
  hits
}

// Takes subtrees that each contain the next. If this is false, none of them has a near copy with
// at least `min_size` nodes. It costs one search, for a probe that's at least as near to everything
// as any of them is: it has all of their fragments, but the count and the place of the smallest.
pub fn Searcher.may_have_copy(
  edit self,
  nested: [u32],
  max_distance: Distance,
  min_size: Size,
) -> Bool {
  var profile = Profile.new(), has_copy = false
  @forest.each_slice(nested, fragments => profile.add(fragments))
  smallest = nested[nested.size - 1]
  probe = Probe {
    profile,
    fragment_count: @forest.fragment_count(smallest),
    source: @forest.subtree(smallest),
  }

  @each_near(probe, max_distance, (subtree, _) => if subtree.size >= min_size { has_copy = true })
  has_copy
}

fn Searcher.each_near(edit self, probe: Probe, max_distance: Distance, visit: fn(Subtree, F64)) {
  for id, count in probe.profile.counts { @tally.wanted[id] = count }
  for run in @candidates(probe, max_distance) {
    measure(@forest, @runs.members(run), edit @tally, (node, shared) => {
      apart = distance(shared, probe.fragment_count + @forest.fragment_count(node))
      if apart > max_distance { return }
      subtree = @forest.subtree(node)
      if probe.source is some(source) and subtree.overlaps(source) { return }
      visit(subtree, apart)
    })
  }

  for id, _ in probe.profile.counts { @tally.wanted[id] = 0 }
}

// One of the probe's fragments: how many it has, and which runs of a suitable size have some.
data Term { count: Int, postings: [Posting] }

// Returns the runs that may have a match.
fn Searcher.candidates(edit self, probe: Probe, max_distance: Distance) -> List<RunId> {
  least = probe.least_shared(max_distance)
  if least == 0 { return List.filled_by(@runs.size(), run => run) }

  // A run can be too small to share enough, or too large even if it has all of the probe.
  all = probe.profile.total()
  start = @runs.count_while(largest => largest < least)
  end = @runs.count_while(largest => probe.is_near(all, scale_floor(largest), max_distance))

  var terms = List<Term>()
  for id, count in probe.profile.counts {
    terms.push(Term { count, postings: @postings.between(id, start, end) })
  }

  // The commonest fragments have the most postings and say the least, so every run is assumed to
  // have them. They're too few to make a match, so a match still turns up under another fragment.
  terms.sort_by_int(term => -term.postings.size / term.count)
  var assumed = 0, touched = List<RunId>()
  for term in terms {
    if assumed + term.count <= least * 2 / 3 {
      assumed += term.count
      continue
    }

    for posting in term.postings {
      edit shared = @shared_by_run[posting.run]
      if shared == 0 { touched.push(posting.run) }
      shared += u32(min(term.count, Int(posting.count)))
    }
  }

  touched.retain(run => {
    most = assumed + replace(edit @shared_by_run[run], 0)
    most >= least and probe.is_near(most, @runs.smallest(run), max_distance)
  })

  touched
}

// Reports how many fragments each member of a run shares with the probe. It works upward, so that
// each member adds only the inner fragments that the one below it lacks.
fn measure(forest: Forest, members: [u32], edit tally: Tally, report: fn(Int, Int)) {
  var start = Int(members[members.size - 1]), end = start
  for node in reverse members {
    tally.add(forest.inner_fragments(node, start))
    tally.add(forest.inner_fragments(end, forest.end(node)))
    (start, end) = (node, forest.end(node))

    tally.add(forest.rooted_fragments(node))
    report(node, tally.shared)
    tally.remove(forest.rooted_fragments(node))
  }

  tally.remove(forest.inner_fragments(start, end))
}
