// Lets a search across trees jump over its own tree's postings. Without this, each of a tree's many
// copies of one subtree would read the postings of all the others, in quadratic time.
//
// A *strip* is a series of consecutive runs whose eligible, large enough subtrees are all in one
// tree. Runs with one fragment count are in order of their trees, so such copies are in few strips.
import ./forest { Forest }
import ./postings { Posting }
import ./runs { Runs }
import ./scope { Scope, is_in_scope }

// The strips are numbered in order. `by_run` has each run's strip, and `trees` each strip's tree.
pub type Strips { by_run: List<Int>, trees: List<Int> }

internal fn Strips.new(forest: Forest, runs: Runs, min_size: Size, scope: read Scope?) -> Strips {
  var by_run = List<Int>(), trees = List<Int>()
  for run in 0..runs.size() {
    members = runs.members(run)
    if members.any(node => forest.node_count(node) >= min_size and is_in_scope(node, scope)) {
      tree = forest.tree_of(members[0])
      if trees.last() != tree { trees.push(tree) }
    }

    // The first strip also has the runs before any that counts.
    by_run.push(max(trees.size - 1, 0))
  }

  Strips { by_run, trees }
}

// One tree's strips, which a search is to jump over.
pub data Skip { strips: read Strips, tree: Int }

pub fn Skip.is_everything(self) -> Bool { @strips.trees == [@tree] }

// Returns the postings that aren't jumped over.
pub fn Skip.others(self, postings: [Posting]) -> List<Posting> {
  var kept = List<Posting>(), at = 0
  while at < postings.size {
    strip = @strips.by_run[postings[at].run]
    if @strips.trees[strip] == @tree {
      at += postings[at..].partition_point(posting => @strips.by_run[posting.run] <= strip)
    } else {
      kept.push(postings[at])
      at += 1
    }
  }

  kept
}
