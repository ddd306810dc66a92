// Finds every subtree that's within some distance of a query.
//
// The postings rule out most runs, and the rest are measured exactly. A run is ruled out only if
// `is_near` is false for the most that it could share and the fewest fragments that it could have.
import ./forest { Forest, subtree_is_inside, tops_tell_apart }
import ./grams { unshared_part }
import ./fragment { FragmentId }
import ./postings { Posting, Postings }
import ./profile { Distance, Profile, distance, shared_is_bounded }
import ./runs { RunId, Runs, scale_floor }
import ./subtree { Hit, Subtree, is_apart }
import ./tally { Tally }

// What a search looks for. The fragment count includes those that the forest doesn't have, which
// the profile leaves out. If the query is in the forest, nothing that overlaps its `source`
// matches.
pub data Probe { profile: Profile, fragment_count: FragmentCount, source: Subtree? = none }

type FragmentCount = Int where 1 <= it <= 1 << 33

pub spec fn Probe.distance_to(self, forest: Forest, node: Int) -> F64 {
  ids = forest.ids(node)
  unshared_part(@profile.shared(ids), @fragment_count + ids.size)
}

// Whether a search should find a subtree.
pub spec fn Probe.matches(self, forest: Forest, subtree: Subtree, max_distance: F64) -> Bool {
  forest.owns(subtree)
    and @distance_to(forest, forest.top(subtree)) <= max_distance
    and if @source is some(source) { is_apart(subtree, source) }
}

// Whether a subtree should be found, and this is its distance.
pub spec fn Probe.has_match(
  self,
  forest: Forest,
  subtree: Subtree,
  apart: F64,
  max_distance: F64,
) -> Bool {
  @matches(forest, subtree, max_distance)
    and identical(apart, @distance_to(forest, forest.top(subtree)))
}

pub spec fn Probe.is_of(self, forest: Forest, source: Subtree) -> Bool {
  ids = forest.ids(forest.top(source))
  @profile.counts_all(ids) and @fragment_count == ids.size and @source == source
}

pub fn Probe.of(forest: Forest, source: Subtree) -> Probe {
  claim result.is_of(forest, source)

  node = forest.node(source)
  Probe { profile: forest.profile(node), fragment_count: forest.fragment_count(node), source }
}

fn Probe.is_near(self, shared: Int, other_count: Int, max_distance: Distance) -> Bool {
  distance(shared, @fragment_count + other_count) <= max_distance
}

// The fewest fragments that a match can share. That's when it has no others.
fn Probe.least_shared(self, max_distance: Distance) -> Int {
  var low = 0, high = @fragment_count
  while low < high {
    middle = low + (high - low) / 2
    if @is_near(middle, middle, max_distance) { high = middle } else { low = middle + 1 }
  }

  low
}

// Holds the scratch space for a series of searches. It's all zeros between them.
pub type Searcher {
  pub readonly forest: read Forest,
  runs: read Runs,
  postings: read Postings,
  tally: Tally,
  shared_by_run: List<u32>,
}
  claim @runs.cover(@forest) and @tally.is_empty()

pub fn Searcher.new(forest: Forest, runs: Runs, postings: Postings) -> Searcher {
  proved require runs.cover(forest)
  claim identical(result.forest, forest)

  tally = Tally.new(postings.distinct_fragments())
  Searcher { forest, runs, postings, tally, shared_by_run: List.filled(runs.size(), u32(0)) }
}

// Returns the subtrees that are near enough, including any that are inside others.
pub fn Searcher.hits(edit self, probe: Probe, max_distance: Distance) -> List<Hit> {
  claim every hit in result { hit.distance <= max_distance }
  claim if probe.source is some(source) {
    every hit in result { is_apart(hit.subtree, source) }
  }

  claim identical(@forest, old @forest)
  claim every hit in result {
    probe.has_match(@forest, hit.subtree, hit.distance, max_distance)
  }

  @near(probe, max_distance).map(near => Hit { subtree: near.subtree, distance: near.distance })
}

// Takes subtrees that each contain the next. If this is false, none of them has a near copy with
// at least `min_size` nodes. It costs one search, for a probe that's at least as near to everything
// as any of them is: it has all of their fragments, but the count and the place of the smallest.
pub fn Searcher.may_have_copy(
  edit self,
  nested: [u32],
  max_distance: Distance,
  min_size: Size,
) -> Bool {
  proved require @forest.are_nested(nested)
  claim identical(@forest, old @forest)

  smallest = nested[nested.size - 1]
  probe = Probe {
    profile: @forest.joint_profile(nested),
    fragment_count: @forest.fragment_count(smallest),
    source: @forest.subtree(smallest),
  }

  @near(probe, max_distance).any(near => near.subtree.size >= min_size)
}

// Unlike a Hit's, this distance can be negative, since `may_have_copy` understates a probe's count.
data Near { subtree: Subtree, distance: F64 }

fn Searcher.near(edit self, probe: Probe, max_distance: Distance) -> List<Near> {
  claim identical(@forest, old @forest)
  claim are_matches(result, probe, @forest, max_distance)

  candidates = @candidates(probe, max_distance)
  var found = List<Near>(), shared = List<Int>()
  @tally.load(probe.profile)
  for run in candidates {
    invariant @tally.is_loaded_with(probe.profile)
      and are_matches(found, probe, @forest, max_distance)

    members = @runs.members(run)
    @tally.measure(@forest, members, edit shared)
    for at, node in members {
      invariant are_matches(found, probe, @forest, max_distance)

      if probe.judge(@forest, node, shared[at], max_distance) is some(near) { found.push(near) }
    }
  }

  @tally.unload(probe.profile)
  found
}

// Returns a subtree and its distance, if it's a match.
inline fn Probe.judge(
  self,
  forest: Forest,
  node: Int,
  shared: Int,
  max_distance: Distance,
) -> Near? {
  proved require 0 <= node < forest.size() and shared == @profile.shared(forest.ids(node))
  claim if result is some(near) {
    @has_match(forest, near.subtree, near.distance, max_distance)
  }

  proof subtree_is_inside(forest, node)
  proof shared_is_bounded(@profile, forest.ids(node))
  apart = distance(shared, @fragment_count + forest.fragment_count(node))
  if apart > max_distance { return none }
  subtree = forest.subtree(node)
  if @source is some(source) and subtree.overlaps(source) { return none }
  Near { subtree, distance: apart }
}

spec fn are_matches(found: [Near], probe: Probe, forest: Forest, max_distance: F64) -> Bool {
  every near in found {
    probe.has_match(forest, near.subtree, near.distance, max_distance)
  }
}

// One of the probe's fragments: how many it has, and which runs of a suitable size have some.
data Term { count: Int, postings: [Posting] }

// Returns the runs that may have a match.
fn Searcher.candidates(edit self, probe: Probe, max_distance: Distance) -> List<RunId> {
  claim identical(self, Searcher { ..old self, shared_by_run: @shared_by_run })

  least = probe.least_shared(max_distance)
  if least == 0 { return List.filled_by(@runs.size(), run => run) }

  // A run can be too small to share enough, or too large even if it has all of the probe.
  all = probe.profile.total()
  start = @runs.count_while(largest => largest < least)
  end = @runs.count_while(largest => probe.is_near(all, scale_floor(largest), max_distance))

  var terms = List<Term>()
  for id, count in probe.profile.counts {
    terms.push(Term { count, postings: @postings.between(id, start, end) })
  }

  // The commonest fragments have the most postings and say the least, so every run is assumed to
  // have them. They're too few to make a match, so a match still turns up under another fragment.
  terms.sort_by_int(term => -term.postings.size / term.count)
  var assumed = 0, touched = List<RunId>()
  for term in terms {
    if assumed + term.count <= least * 2 / 3 {
      assumed += term.count
      continue
    }

    for posting in term.postings {
      edit shared = @shared_by_run[posting.run]
      if shared == 0 { touched.push(posting.run) }
      shared += u32(min(term.count, Int(posting.count)))
    }
  }

  touched.retain(run => {
    most = assumed + replace(edit @shared_by_run[run], 0)
    most >= least and probe.is_near(most, @runs.smallest(run), max_distance)
  })

  touched
}
