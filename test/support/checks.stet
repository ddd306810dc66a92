// Checks the scripts' answers.
import lookalike { Family, Subtree }

pub data Wrong { what: Text }

pub fn check(holds: Bool, what: Str) {
  if not holds { fail Wrong { what } }
}

// The tree and the position of each member, with the center first.
pub fn members(family: Family<Text>) -> List<(Int, Int)> {
  [location(family.center)] + family.copies.map(found => location(found.subtree))
}

fn location(subtree: Subtree) -> (Int, Int) { (subtree.tree, subtree.position) }

// Whether there's just one family, whose copies are all at one distance.
pub fn is_one_family(families: [Family<Text>], locations: [(Int, Int)], apart: F64) -> Bool {
  [family] = families else return false
  members(family) == locations and family.copies.all(found => found.distance == apart)
}
