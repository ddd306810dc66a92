// Checks the public calls' arguments against the index, and puts a query in the index's terms.
part of lookalike

fn Index.check_is_own(self, subtree: Subtree) {
  claim @has(subtree) and @forest.spec_has(subtree)

  if not @forest.has(subtree) { panic("the subtree is from another index") }
}

fn Index.check_fits(self, scope: read Scope?) {
  claim @suits(scope) and @lines_up_with(scope)

  proof tree_sizes_are_right(self)
  if scope is some(given) and not given.fits(@forest) { panic("the scope is from another index") }
}

fn Index.check_has_trees(self, focus: [Int]?) {
  claim @has_trees(focus)

  numbers = focus else return
  for number in numbers {
    if not 0 <= number < @forest.roots.size {
      panic("the focus names a tree that isn't in the index")
    }
  }
}

// A query in the index's terms. No subtree of the index has any of its `unknown` fragments.
type Target<Label: Owned> {
  probe: Probe,
  unknown: List<Unshared<Label>>,
  query: ProofOnly<Query<Label>>,
}

fn Index.target(self, query: Query<Label>) -> Target<Label> {
  claim if succeeds { @is_target_for(result, query) }
  claim fails == @is_too_large(query)

  match query {
    :tree(outside) => @outside_target(outside)
    :subtree(own) => @own_target(own)
  }
}

fn Index.own_target(self, query: Subtree) -> Target<Label> {
  claim @is_target_for(result, :subtree(query))

  @check_is_own(query)
  probe = Probe.of(@forest, query)
  proof own_probe_is_right(self, probe, query)
  proof subtree_has_ids(self, query, probe.profile)
  Target { probe, unknown: [], query: proof_only(:subtree(query)) }
}

// The query gets a dictionary of its own, so that a search doesn't change the index.
fn Index.outside_target(self, query: Tree<Label>) -> Target<Label> {
  claim if succeeds { @is_target_for(result, :tree(query)) }
  claim fails == @is_too_large(:tree(query))

  var own = Dictionary<Label>.new(@dictionary.shape), alone = Forest.new()
  root = alone.add(query, edit own)
  counted = alone.profile(root)
  proof whole_tree_is_right(alone, own, 0, query, root, counted)
  proof meanings_are_distinct(@dictionary)
  proof meanings_are_distinct(own)
  spec (all, from, to) = (grams(query, 0, own.shape), own.meanings(), @dictionary.meanings())

  var known = Profile.new(), unknown = List<Unshared<Label>>()
  for own_id, count in counted.counts {
    invariant has_only_true_counts(known, to, all)
    invariant every done, _ in counted.counts {
      _rest.has(done) or is_translated(from, done, known, to)
    }

    invariant are_differences(unknown, all, [], @dictionary.shape)
    invariant every item in unknown {
      not has_id(to, item.gram()) and any id: u32 {
        id < from.size and identical(from[id], item.gram()) and not _rest.has(id)
      }
    }

    invariant every done, _ in counted.counts {
      _rest.has(done)
        or (done < from.size and (has_id(to, from[done]) or is_listed(unknown, from[done])))
    }

    found = own.fragment(own_id)
    match @dictionary.find(found) {
      some(id) => known.set(id, count)
      none => unknown.push(Unshared { fragment: found, count })
    }
  }

  proof translation_is_whole(counted, from, known, to, all)
  proof unknown_are_all(unknown, counted, from, all, @dictionary)
  probe = Probe { profile: known, fragment_count: alone.fragment_count(root) }
  Target { probe, unknown, query: proof_only(:tree(query)) }
}
