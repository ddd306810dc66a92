// Puts the package's answers in forms that a test can write out, or compare with the model's.
import lookalike { Family, Match, Subtree, Unshared }
import ./model { Answer, Counts, Kin }

fn location(subtree: Subtree) -> (Int, Int) { (subtree.tree, subtree.position) }

// The tree and the position of each match.
pub fn locations(matches: [Match<Text>]) -> List<(Int, Int)> {
  matches.map(found => location(found.subtree))
}

// The locations of each family's members, with its center first.
pub fn members(families: [Family<Text>]) -> List<List<(Int, Int)>> {
  families.map(family => [location(family.center)] + locations(family.copies))
}

pub fn distances(matches: [Match<Text>]) -> List<F64> { matches.map(found => found.distance) }

pub fn described(unshared: [Unshared<Text>]) -> List<Text> {
  unshared.map(item => "{item.count} of {item.fragment}")
}

// A fragment mustn't be listed twice.
pub fn as_counts(unshared: [Unshared<Text>]) -> Counts {
  counts = Map.of(unshared, item => (item.fragment.ancestors + item.fragment.siblings, item.count))
  if counts.size != unshared.size { panic("a fragment is listed twice") }
  counts
}

pub fn as_answers(matches: [Match<Text>]) -> List<Answer> {
  matches.map(found => Answer {
    tree: found.subtree.tree,
    position: found.subtree.position,
    size: found.subtree.size,
    distance: found.distance,
    missing: as_counts(found.missing),
    extra: as_counts(found.extra),
  })
}

pub fn as_kin(families: [Family<Text>]) -> List<Kin> {
  families.map(family => Kin {
    tree: family.center.tree,
    position: family.center.position,
    copies: as_answers(family.copies),
  })
}
