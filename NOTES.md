# Notes

## Open questions
- **Should `nearest` prefer the nearer subtree or the larger one?** With no threshold, almost every
  subtree matches a little, so keeping the largest would return whole trees and hide an exact copy.
  It takes the nearest first, and the larger on a tie. It then passes over whatever is inside or
  around one that it has taken.
- **What is a family, given that nearness isn't transitive?** It's one subtree, its center, and the
  largest subtrees within the threshold of that center. Two copies may be farther from each other,
  and a subtree may be a copy in two families. Centers are tried largest first, and a subtree that's
  in or inside a family already isn't tried. So a likeness between two such subtrees isn't reported.
- **Is a family left out when only some of it is inside larger matches?** No. If its center is
  inside none, it's reported with all of its copies, since otherwise that center would be lost.

## Rules that must always hold
1. Identical subtrees are at distance zero, wherever they stand in their trees.
2. A threshold search finds just what comparing all the fragment counts directly would find.
3. A subtree is never paired with itself, its ancestor or its descendant.
4. No match is reported that lies wholly inside a larger reported match.
5. Every subtree that has a near copy, and is large enough, is in a family or inside a member of one.
6. The fragments reported as unshared are exactly those whose counts differ, by those amounts.
