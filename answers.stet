// Runs the public calls' searches, and turns what they find into matches and families.
part of lookalike

fn Index.searcher(self) -> Searcher {
  claim identical(result.catalog.forest, @forest) and result.catalog.runs.cover(@forest, 0, none)

  Searcher.new(Catalog.new(@forest, @runs, @postings))
}

// Narrow searches are much cheaper, so they're tried first. The last of these admits every subtree
// that shares a fragment.
const widening_distances: List<Distance> = [0.1, 0.25, 0.5, 0.75, 1.0 - F64.epsilon()]

fn Index.nearest_hits(
  self,
  probe: Probe,
  count: Size,
  scope: read Scope?,
  query: ProofOnly<Query<Label>>,
) -> List<Hit> {
  proved require @is_probe_for(probe, query) and @lines_up_with(scope)
  claim @are_nearest_within(result, query, count, 1.0 - F64.epsilon(), scope)

  var searcher = @searcher(), nearest = List<Hit>()
  for at, max_distance in widening_distances {
    invariant if at == 0 {
      nearest.is_empty()
    } else {
      @are_nearest_within(nearest, query, count, widening_distances[at - 1], scope)
    }

    if nearest.size == count { break }
    proof matches_are_right(self, probe, query, max_distance)
    nearest = nearest_apart(searcher.hits(probe, max_distance, scope), count)
    prove @are_nearest_within(nearest, query, count, max_distance, scope)
  }

  nearest
}

fn Index.family(self, group: Group) -> Family<Label> {
  claim is_made_from(result, group)
  claim every at, found in result.copies {
    if @is_measured(group.copies[at], :subtree(group.center)) {
      @is_explained(found, :subtree(group.center))
    }
  }

  target = @own_target(group.center)
  Family { center: group.center, copies: group.copies.map(hit => @explain(hit, target)) }
}

fn Index.explain(self, hit: Hit, target: Target<Label>) -> Match<Label> {
  spec query = target.query

  claim result.subtree == hit.subtree and identical(result.distance, hit.distance)
  claim if @is_measured(hit, query) and @is_target_for(target, query) {
    @is_explained(result, query)
  }

  // Counting an exact copy's fragments would take time for its whole size, to report none of them.
  if hit.distance == 0.0 {
    same = Match<Label> { subtree: hit.subtree, distance: hit.distance, missing: [], extra: [] }
    proof if @is_measured(hit, query) and @is_target_for(target, query) {
      nothing_is_unshared_at_zero(self, target.probe, query, same)
    }

    return same
  }

  found = @forest.profile(@forest.node(hit.subtree))
  missing = surplus(target.probe.profile, found, @dictionary)
  extra = surplus(found, target.probe.profile, @dictionary)
  proof if @has(hit.subtree) and @is_target_for(target, query) {
    (wanted, theirs) = (@query_grams(query), @grams(hit.subtree))
    subtree_has_ids(self, hit.subtree, found)
    known_surplus_is_right(extra, found, target.probe.profile, theirs, wanted, @dictionary)
    parts_make_a_surplus(missing, target.unknown, wanted, theirs, @dictionary)
  }

  Match { subtree: hit.subtree, distance: hit.distance, missing: missing + target.unknown, extra }
}

fn surplus<Label: Key + Copy + Owned>(
  more: Profile,
  fewer: Profile,
  dictionary: Dictionary<Label>,
) -> List<Unshared<Label>> {
  claim is_surplus_of_ids(result, more, fewer, dictionary)

  counts = more.surplus(fewer)
  listed = counts.map((id, count) => Unshared { fragment: dictionary.fragment(id), count })
  proof counts_are_spelled_out(listed, counts, more, fewer, dictionary)
  listed
}
