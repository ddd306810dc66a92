# Notes

## Open questions
- **May a family's copy lie inside a member of another family?** Today it may. Of `f(g c)`, `f(g c)`
  and `g`, the two `f`s are one family, and the lone `g` is the center of a second, whose copies are
  the `g`s inside the `f`s. They're listed even if it has other copies. This reads the spec's match
  "wholly inside" another as a pair with both sides inside. If it means each subtree, those copies
  have to go, and the lone `g` isn't reported, against rule 5.
- **Should `nearest` prefer the nearer subtree or the larger one?** With no threshold, almost every
  subtree matches a little, so keeping the largest would return whole trees and hide an exact copy.
  It takes the nearest first, and the larger on a tie. It then passes over whatever is inside or
  around one that it has taken.
- **What is a family, given that nearness isn't transitive?** It's one subtree, its center, and the
  largest subtrees within the threshold of that center. Two copies may be farther from each other,
  and a subtree may be a copy in two families. Centers are tried largest first, and a subtree that's
  in or inside a family already isn't tried. So a likeness between two such subtrees isn't reported.
- **Should a subtree be a copy in only one family?** Today it's in each whose center it's near. So
  1,000 plain records, and 1,000 larger variants that are near them but not near each other, give a
  million matches. One family each would keep the result small, but leave most variants unreported.
- **Should an index notice every subtree that came from another?** One with the same tree, position
  and size is taken for its own. So after trees are reordered and indexed again, an old subtree can
  silently name another. Noticing would need each Subtree to carry a mark of its index.

## Rules that must always hold
1. Identical subtrees are at distance zero, wherever they stand in their trees.
2. A threshold search finds just what comparing all the fragment counts directly would find.
3. A subtree is never paired with itself, its ancestor or its descendant.
4. No match of a search, or copy in a family, is inside another of the same list. No family's center
   is in or inside another family.
5. Every subtree that has a near copy, and is large enough, is in a family or inside a member of one.
6. The fragments reported as unshared are exactly those whose counts differ, by those amounts.

## Other rules
- Matches at the same distance are listed larger first, and then by tree and position. Centers of the
  same size are tried by tree and position.
- The order of children matters, and labels match only if they're equal.
- A distance is the nearest F64 to the exact ratio, and that's what is compared with a threshold. So
  3 unshared of 10 is within 0.3, and a match is within its own reported distance.
- A `:tree` query has no place in the index, so it matches its own copy there, if it was indexed.
- The caller's label and children functions are each called once for each node, in preorder, and a
  failure of either is passed on.
- Passing an index a subtree that it doesn't have is a panic.
