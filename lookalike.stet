// Finds lookalike subtrees across a forest of trees.

pub module

import ./forest { Forest }
import ./fragment { Dictionary }
import ./profile { Profile }
import ./tree

pub type Width = fragment.Width

pub type Tree<Label: Owned> = tree.Tree<Label>
pub type Fragment<Label: Owned> = fragment.Fragment<Label>
pub type FragmentShape = fragment.FragmentShape
pub type Distance = profile.Distance
pub type TooLarge = forest.TooLarge

// A fragment that one side has `count` more of than the other.
pub data Unshared<Label: Owned> { fragment: Fragment<Label>, count: Int }

// How a second tree differs from a first: it lacks what's `missing`, and adds what's `extra`.
pub data Comparison<Label: Owned> {
  distance: Distance,
  missing: List<Unshared<Label>>,
  extra: List<Unshared<Label>>,
}

// Compares two whole trees, with no index.
pub fn compare<Label: Key + Copy + Owned>(
  first: Tree<Label>,
  second: Tree<Label>,
  shape: FragmentShape = FragmentShape {},
) -> Comparison<Label> fails TooLarge {
  var dictionary = Dictionary<Label>.new(shape), both = Forest.new()
  a = both.add(first, edit dictionary)
  b = both.add(second, edit dictionary)
  missing = surplus(both.profile(a), both.profile(b), dictionary)
  extra = surplus(both.profile(b), both.profile(a), dictionary)
  shared = both.fragment_count(a) - missing.sum(unshared => unshared.count)
  total = both.fragment_count(a) + both.fragment_count(b)
  Comparison { distance: profile.distance(shared, total), missing, extra }
}

fn surplus<Label: Key + Copy + Owned>(
  more: Profile,
  fewer: Profile,
  dictionary: Dictionary<Label>,
) -> List<Unshared<Label>> {
  more.surplus(fewer).map((id, count) => Unshared { fragment: dictionary.fragment(id), count })
}
