// Finds every subtree that's within some distance of a probe, by measuring the candidate runs that
// the catalog chooses.
part proofs/search

import ./catalog { Catalog, reaches }
import ./forest { Forest }
import ./probe { Near, Probe, are_matches }
import ./profile { Distance }
import ./runs { Runs }
import ./scope { Scope, is_in_scope, spec_is_in_scope }
import ./shortlist { Shortlist }
import ./strips { Skip, skips }
import ./subtree { Hit, Subtree }
import ./tally { Tally }

// Holds the scratch space for a series of searches. It's empty between them.
pub type Searcher {
  pub readonly catalog: Catalog,
  shortlist: Shortlist,
  tally: Tally,
  measured: Int = 0,
}
  claim @shortlist.is_empty() and @tally.is_empty()

pub fn Searcher.new(take catalog: Catalog) -> Searcher {
  claim identical(result.catalog, old catalog)

  shortlist = Shortlist.new(catalog.runs)
  tally = Tally.new(catalog.postings.distinct_fragments())
  Searcher { catalog, shortlist, tally }
}

// Counts the postings that the searches have had to read, and roughly the fragments that they've
// measured.
pub fn Searcher.work(self) -> Int { @shortlist.work + @measured }

// Returns the runs' eligible subtrees that are near enough, including any that are inside others.
pub fn Searcher.hits(
  edit self,
  probe: Probe,
  max_distance: Distance,
  scope: read Scope?,
) -> List<Hit> {
  spec forest = old @catalog.forest
  spec runs = old @catalog.runs

  claim identical(@catalog, old @catalog)
  claim every hit in result {
    probe.has_match(forest, hit.subtree, hit.distance, max_distance)
      and spec_is_in_scope(scope, forest.spec_node(hit.subtree))
  }

  claim every subtree: Subtree {
    if probe.matches(forest, subtree, max_distance)
        and spec_is_in_scope(scope, forest.spec_node(subtree)) {
      not runs.has(forest.spec_node(subtree)) or any hit in result { hit.subtree == subtree }
    }
  }

  @near(probe, max_distance, scope, skip: none)
    .map(near => Hit { subtree: near.subtree, distance: near.distance })
}

// The same, but it allows a probe whose count is understated, and needn't search the runs to
// `skip`.
pub fn Searcher.near(
  edit self,
  probe: Probe,
  max_distance: Distance,
  scope: read Scope?,
  skip: Skip?,
) -> List<Near> {
  spec forest = old @catalog.forest
  spec runs = old @catalog.runs

  claim identical(@catalog, old @catalog)
  claim are_matches(result, probe, forest, max_distance) and are_in_scope(result, forest, scope)
  claim every subtree: Subtree {
    if probe.matches(forest, subtree, max_distance)
        and spec_is_in_scope(scope, forest.spec_node(subtree)) {
      not runs.has(forest.spec_node(subtree))
        or skips_node(skip, runs, forest.spec_node(subtree))
        or any near in result { near.subtree == subtree }
    }
  }

  candidates = @catalog.candidates(probe, max_distance, skip, edit @shortlist)
  var found = List<Near>(), shared = List<Int>()
  @tally.load(probe.profile)
  for done, run in candidates {
    invariant every other in candidates[..done] {
      are_found(probe, found, forest, runs.spec_members(other), max_distance, scope)
    }

    invariant @tally.is_loaded_with(probe.profile)
      and are_matches(found, probe, forest, max_distance)
      and are_in_scope(found, forest, scope)

    @measured += @catalog.runs.smallest(run)
    members = @catalog.runs.members(run)
    if not members.any(node => is_in_scope(scope, node)) { continue }
    @tally.measure(@catalog.forest, members, edit shared)
    spec before = found
    for at, node in members {
      invariant before.is_prefix_of(found)
        and are_found(probe, found, forest, members[..at], max_distance, scope)
      invariant are_matches(found, probe, forest, max_distance)
      invariant are_in_scope(found, forest, scope)

      if not is_in_scope(scope, node) { continue }
      if probe.judge(@catalog.forest, node, shared[at], max_distance) is some(near) {
        found.push(near)
      }
    }
  }

  @tally.unload(probe.profile)
  proof all_are_found(probe, forest, runs, candidates, found, max_distance, scope, skip)
  found
}

spec fn are_in_scope(found: [Near], forest: Forest, scope: read Scope?) -> Bool {
  every near in found { spec_is_in_scope(scope, forest.spec_node(near.subtree)) }
}
