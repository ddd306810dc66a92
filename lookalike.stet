// Finds lookalike subtrees across a forest of trees.

pub module

// This file has just the public calls. Their private steps are in arguments.stet and answers.stet,
// and rules.stet defines the words that their claims use.
part arguments, answers, rules, proofs/lookalike

import ./catalog { Catalog }
import ./families { groups }
import ./forest { Forest, homes_are_the_trees, max_nodes, subtrees_are_the_trees, trees_are_kept }
import ./fragment { Dictionary, meanings_are_distinct, spells }
import ./grams {
  Gram, are_identical, common, common_is_symmetric, common_only_counts, distance_between, grams,
  identical_subtrees_have_the_same_grams, only_strangers_are_at_one,
  only_the_same_grams_are_at_zero, rooted_and_inner_are_all, stored_grams,
  the_same_grams_are_at_zero,
}
import ./group { Asked, Group, are_in_turn, has_node, is_left_out }
import ./postings { Postings }
import ./probe { Probe }
import ./profile { Profile, common_ids_are_common_grams, ids_count_as_grams, shared_is_common }
import ./runs { Runs }
import ./scope as scopes { has_verdict, is_in_focus, spec_is_in_scope }
import ./search { Searcher }
import ./subtree {
  Hit, all_apart, is_apart, is_nearest_first, is_outdone, nearest_apart, outermost,
}
import ./tree { nodes_under }

pub type Tree<Label: Owned> = tree.Tree<Label>
pub type Fragment<Label: Owned> = fragment.Fragment<Label>
pub type FragmentShape = fragment.FragmentShape
pub type Width = fragment.Width
pub type Distance = profile.Distance
pub type Subtree = subtree.Subtree
pub type Scope = scopes.Scope
pub type Verdict = scopes.Verdict
pub type TooLarge = forest.TooLarge

// A fragment that one side has `count` more of than the other.
pub data Unshared<Label: Owned> { fragment: Fragment<Label>, count: Int }

// How a second tree differs from a first: it lacks what's `missing`, and adds what's `extra`.
pub data Comparison<Label: Owned> {
  distance: Distance,
  missing: List<Unshared<Label>>,
  extra: List<Unshared<Label>>,
}

// Compares two whole trees, with no index.
pub fn compare<Label: Key + Copy + Owned>(
  first: Tree<Label>,
  second: Tree<Label>,
  shape: FragmentShape = FragmentShape {},
) -> Comparison<Label> fails TooLarge {
  spec a_grams = grams(first, 0, shape)
  spec b_grams = grams(second, 0, shape)

  claim fails == (first.size() + second.size() > max_nodes(shape))
  claim if succeeds {
    identical(result.distance, distance_between(a_grams, b_grams))
  }

  claim if succeeds {
    is_surplus(result.missing, a_grams, b_grams, shape)
      and is_surplus(result.extra, b_grams, a_grams, shape)
  }

  claim if succeeds and are_identical(first, 0, second, 0) { result.distance == 0.0 }

  var dictionary = Dictionary<Label>.new(shape), both = Forest.new()
  a = both.add(first, edit dictionary)
  spec (before, earlier) = (both, dictionary)
  b = both.add(second, edit dictionary)
  (a_counts, b_counts) = (both.profile(a), both.profile(b))
  proof {
    trees_are_kept(before, both, 0, first, earlier, dictionary)
    whole_tree_is_right(both, dictionary, 0, first, a, a_counts)
    whole_tree_is_right(both, dictionary, 1, second, b, b_counts)
    whole_trees_share(both, dictionary, second, a_grams, a_counts, b_counts)
    if are_identical(first, 0, second, 0) {
      identical_subtrees_have_the_same_grams(first, 0, second, 0, shape)
      the_same_grams_are_at_zero(a_grams)
    }
  }

  missing = surplus(a_counts, b_counts, dictionary)
  extra = surplus(b_counts, a_counts, dictionary)
  proof known_surplus_is_right(missing, a_counts, b_counts, a_grams, b_grams, dictionary)
  proof known_surplus_is_right(extra, b_counts, a_counts, b_grams, a_grams, dictionary)
  total = both.fragment_count(a) + both.fragment_count(b)
  Comparison { distance: profile.distance(a_counts.shared_with(b_counts), total), missing, extra }
}

// A subtree that's like a query: it lacks the query's `missing` fragments, and adds the `extra`
// ones.
pub data Match<Label: Owned> {
  subtree: Subtree,
  distance: Distance,
  missing: List<Unshared<Label>>,
  extra: List<Unshared<Label>>,
}

// The fragment counts of every subtree of some trees.
pub type Index<Label: Key + Copy + Owned> {
  dictionary: Dictionary<Label>,
  forest: Forest,
  runs: Runs,
  postings: Postings,
  trees: ProofOnly<List<Tree<Label>>>,
}
  claim @forest.holds_just(@trees, @dictionary)
  claim @runs.are_in(@forest) and @runs.cover(@forest, 0, none) and @postings.cover(@forest, @runs)

pub fn Index.new(trees: [Tree<Label>], shape: FragmentShape = FragmentShape {}) -> Index<Label>
    fails TooLarge {
  claim fails == (trees.sum(each_tree => each_tree.size()) > max_nodes(shape))
  claim if succeeds {
    identical(result.trees, trees) and result.dictionary.shape == shape
  }

  var dictionary = Dictionary<Label>.new(shape), all = Forest.new()
  for at, each_tree in trees {
    invariant all.holds_just(trees[..at], dictionary) and dictionary.shape == shape
    invariant all.size() == trees[..at].sum(done => done.size()) <= max_nodes(shape)

    spec (before, earlier) = (all, dictionary)
    _ = all.add(each_tree, edit dictionary)
    prove every number in 0..at { all.holds(number, trees[number], dictionary) } by {
      trees_are_kept(before, all, number, trees[number], earlier, dictionary)
    }
  }

  runs = Runs.new(all)
  postings = Postings.new(all, runs, dictionary.size())
  Index { dictionary, forest: all, runs, postings, trees: proof_only(trees) }
}

// Returns the subtree that's reached from a tree's root by taking these children, counted from 0.
pub fn Index.subtree(self, tree: Int, path: [Int]) -> Subtree? {
  claim if result is some(found) { @has(found) }

  proof subtrees_are_right(self)
  @forest.subtree(try @forest.follow(tree, path))
}

// Returns which child to take at each step, to get from the root of a subtree's tree to its own.
pub fn Index.path(self, subtree: Subtree) -> List<Int> {
  claim @has(subtree)

  @check_is_own(subtree)
  @forest.path(@forest.node(subtree))
}

// Works out which subtrees are eligible, for any number of later searches. `verdict_on` is given a
// subtree and its root's label. It's called once for each, by tree and then in preorder, but never
// inside one that it has shut out. Its failure is passed on.
pub fn Index.scope<Label: Key + Copy + Owned, E>(
  self,
  verdict_on: fn(Subtree, Label) -> Verdict fails E,
) -> Scope fails E {
  claim if succeeds { @suits(result) }
  claim if succeeds {
    every part: Subtree {
      if @has(part) { result.has(part) == @is_accepted(part, verdict_on) }
    }
  }

  proof tree_sizes_are_right(self)
  proof ancestry_is_right(self)
  Scope.of(@forest, @dictionary, verdict_on, @trees)
}

// What to search for: any tree, or a subtree of the index. A subtree doesn't match itself, its
// ancestors or its descendants.
pub type Query<Label: Owned> = tree(Tree<Label>) | subtree(Subtree)

// Returns the subtrees that are at most `max_distance` from the query, nearest first. One that's
// inside another is left out, even if it's nearer. With a scope, only eligible subtrees count.
pub fn Index.within(
  self,
  query: Query<Label>,
  max_distance: Distance,
  scope: read Scope? = none,
) -> List<Match<Label>> fails TooLarge {
  claim if query is :subtree(source) { @has(source) }
  claim fails == @is_too_large(query)
  claim @suits(scope) and if succeeds { are_eligible(result, scope) }

  // With the claim after it, this allows just one set of matches: the outermost that are near.
  claim if succeeds {
    @are_true(result, query, max_distance) and @miss_nothing(result, query, max_distance, scope)
  }

  claim if succeeds {
    @are_unrelated(result) and are_nearest_first(result) and @are_explained(result, query)
  }

  // An exact copy is never lost, however narrow the search, and is never said to differ.
  claim if succeeds {
    every part: Subtree {
      if @is_identical(query, part) and @may_pair(query, part) and is_eligible(part, scope) {
        any found in result {
          @is_in(part, found.subtree) and (found.subtree != part or found.distance == 0.0)
        }
      }
    }
  }

  @check_fits(scope)
  target = @target(query)
  var searcher = @searcher()
  hits = outermost(searcher.hits(target.probe, max_distance, scope))
  proof {
    matches_are_right(self, target.probe, query, max_distance)
    ancestry_is_right(self)
    copies_are_at_zero(self, query)
  }

  hits.map(hit => @explain(hit, target))
}

// Returns the `count` nearest subtrees that don't overlap each other, nearest first. There are
// fewer if too few share any fragment with the query. With a scope, only eligible subtrees count.
pub fn Index.nearest(
  self,
  query: Query<Label>,
  count: Size,
  scope: read Scope? = none,
) -> List<Match<Label>> fails TooLarge {
  claim if succeeds { result.size <= count }
  claim if query is :subtree(source) { @has(source) }
  claim fails == @is_too_large(query)
  claim @suits(scope) and if succeeds { are_eligible(result, scope) }
  claim if succeeds {
    @are_true(result, query, 1.0) and @are_the_nearest(result, query, count, scope)
  }

  claim if succeeds {
    @are_unrelated(result) and are_nearest_first(result) and @are_explained(result, query)
  }

  claim if succeeds {
    every found in result { @shares_a_fragment(query, found.subtree) }
  }

  @check_fits(scope)
  target = @target(query)
  hits = @nearest_hits(target.probe, count, scope, proof_only(query))
  proof ancestry_is_right(self)
  proof sharing_is_being_below_one(self, target.probe, query)
  hits.map(hit => @explain(hit, target))
}

// A subtree, called the center, and the near copies that `Index.families` lists for it, nearest
// first. Their distances and unshared fragments are measured from the center.
pub data Family<Label: Owned> { center: Subtree, copies: List<Match<Label>> }

// Returns the families of near copies, largest center first, among the subtrees that have at least
// `min_size` nodes. A center's copies are the outermost subtrees that are within `max_distance` of
// it and don't overlap it. No center is in or inside another family, and every subtree that has a
// near copy is in or inside some family. With a scope, only eligible subtrees count.
//
// A focus lists trees by number. Only their subtrees are tried as centers, so only they are sure to
// be covered. Copies still come from every tree, and may be larger than their center.
//
// With `across_trees`, a subtree is a center, or is sure to be covered, only if it has a near copy
// in another tree. A family lists the copies in its center's own tree too, but leaves out one
// that's around an earlier family's center. Any copies inside that one are listed instead.
pub fn Index.families(
  self,
  max_distance: Distance,
  min_size: Size,
  scope: read Scope? = none,
  focus: [Int]? = none,
  across_trees: Bool = false,
) -> List<Family<Label>> {
  claim @suits(scope) and @has_trees(focus)
  claim every family in result { is_focused(family.center, focus) }
  claim if across_trees {
    every family in result { reaches_across(family) }
  }

  claim every at, family in result {
    @is_whole(family, result[..at], max_distance, min_size, scope, across_trees)
  }

  claim every family in result { @are_explained(family.copies, :subtree(family.center)) }
  claim @overlook_no_copy(result, max_distance, min_size, scope, focus, across_trees)
  claim @are_separate(result)
  claim every j in 0..result.size {
    every i in 0..j { result[i].center.size >= result[j].center.size }
  }

  @check_fits(scope)
  @check_has_trees(focus)
  var searcher = @searcher()
  asked = Asked { forest: @forest, max_distance, min_size, scope, across_trees }
  found = groups(asked, focus, edit searcher)
  all = found.map(group => @family(group))
  proof families_are_right(self, asked, focus, found, all)
  proof copies_are_measured(self, asked, found)
  all
}
