// Lets a search across trees jump over its own tree's postings. Without this, each of a tree's many
// copies of one subtree would read the postings of all the others, in quadratic time.
//
// A *strip* is a series of consecutive runs whose eligible, large enough subtrees are all in one
// tree. Runs of one size are in order of their trees, so such copies are in few strips.
import ./forest { Forest, homes_are_the_trees }
import ./postings { Posting, in_order }
import ./runs { Runs }
import ./scope { Scope, qualifies, spec_qualifies }

// The strips are numbered in order. `by_run` has each run's strip, and `trees` each strip's tree.
pub type Strips { by_run: List<Int>, trees: List<Int> }
  claim every j in 0..@by_run.size {
    every i in 0..j { @by_run[i] <= @by_run[j] }
  }

internal fn Strips.new(forest: Forest, runs: Runs, min_size: Size, scope: read Scope?) -> Strips {
  proved require runs.are_in(forest)
  claim result.are_for(forest, runs, min_size, scope)

  proof homes_are_the_trees(forest)
  var by_run = List<Int>(), trees = List<Int>()
  for run in 0..runs.size() {
    invariant by_run.size == run and are_strips(by_run, trees, forest, runs, min_size, scope)
    invariant every strip in by_run { strip <= max(trees.size - 1, 0) }

    members = runs.members(run)
    prove every node in members { forest.home(node) == forest.home(members[0]) }

    if members.any(node => qualifies(forest, node, min_size, scope)) {
      tree = forest.tree_of(members[0])
      if trees.last() != tree { trees.push(tree) }
    }

    // The first strip also has the runs before any that qualifies.
    by_run.push(max(trees.size - 1, 0))
  }

  Strips { by_run, trees }
}

// One tree's strips, which a search is to jump over.
pub data Skip { strips: read Strips, tree: Int }

pub fn Skip.is_everything(self) -> Bool {
  claim if result {
    every run: Int { @has(run) }
  }

  @strips.trees == [@tree]
}

// Returns the postings that aren't jumped over.
internal fn Skip.others(self, postings: [Posting]) -> List<Posting> {
  proved require in_order(postings)
  claim every posting in postings { @has(posting.run) or result.has(posting) }

  var kept = List<Posting>(), at = @next(postings, 0)
  while at < postings.size {
    kept.push(postings[at])
    at = @next(postings, at + 1)
  }

  kept
}

// Whether `others` would return no more than `count` postings. This stops at one more than that.
pub fn Skip.leaves_at_most(self, count: Int, postings: [Posting]) -> Bool {
  var at = @next(postings, 0)
  for _ in 0..count {
    if at < postings.size { at = @next(postings, at + 1) }
  }

  at == postings.size
}

// Finds the first posting from `start` on that isn't jumped over, or else their end.
inline fn Skip.next(self, postings: [Posting], start: Int) -> Int {
  require 0 <= start <= postings.size
  claim start <= result <= postings.size
  claim if in_order(postings) {
    every posting in postings[start..result] { @has(posting.run) }
  }

  var at = start
  while at < postings.size {
    // Postings and strips are both in order, so a jump passes only the postings of one strip.
    invariant start <= at <= postings.size
    invariant if in_order(postings) {
      every posting in postings[start..at] { @has(posting.run) }
    }

    strip = @strips.by_run[postings[at].run]
    if @strips.trees[strip] != @tree { break }
    at += postings[at..].partition_point(posting => @strips.by_run[posting.run] <= strip)
  }

  at
}

// Whether a run is in no other tree's strip.
pub spec fn Skip.has(self, run: Int) -> Bool {
  strip = @strips.by_run.get(run) else return true
  (@strips.trees.get(strip) else @tree) == @tree
}

pub spec fn skips(skip: Skip?, run: Int) -> Bool { skip is some(own) and own.has(run) }

pub spec fn Strips.are_for(
  self,
  forest: Forest,
  runs: Runs,
  min_size: Int,
  scope: read Scope?,
) -> Bool {
  @by_run.size == runs.size() and are_strips(@by_run, @trees, forest, runs, min_size, scope)
}

// Whether each eligible, large enough subtree of these runs is in the tree of its run's strip.
spec fn are_strips(
  by_run: [Int],
  trees: [Int],
  forest: Forest,
  runs: Runs,
  min_size: Int,
  scope: read Scope?,
) -> Bool {
  every run, strip in by_run {
    every node in runs.spec_members(run) {
      if spec_qualifies(forest, node, min_size, scope) { trees.get(strip) == forest.home(node) }
    }
  }
}
