# Notes

## Open questions
- **Does rule 12 cover records that are far apart, but have no rare value?** It's taken to mean
  records with values of their own, as in a log. If every field has one of a few values, the search
  has no rare fragment to go by, and is quadratic. README.md has times.

## Rules that must always hold
With no scope every subtree is eligible, and with no focus every tree is focused.
1. Identical subtrees are at distance zero, wherever they stand in their trees.
2. A threshold search finds just what comparing the query's fragment counts directly with every
   eligible subtree's would find, less those inside a larger eligible match.
3. Whatever the scope and focus, a subtree is never paired with itself, its ancestor or its
   descendant.
4. Whatever the scope and focus, no match of a search, or copy in a family, is inside another of the
   same list, and no family's center is in or inside another family.
5. Every eligible subtree of a focused tree that has an eligible near copy, both large enough, is in
   a family or inside a member of one. Across trees, that's only if such a copy is in another tree.
6. The fragments reported as unshared are exactly those whose counts differ, by those amounts. A
   scope changes neither them nor any distance.
7. No search reports anything ineligible. An ineligible subtree hides nothing, uses up none of the
   nearest search's count, and gives nothing a family.
8. A scope that accepts everything, or a focus on every tree, changes no answer.
9. Across trees, every family has members in at least two trees.
10. Across trees, a copy that's around an earlier family's center is left out, so that no center is
    ever inside another family.
11. A printed fragment has no hidden character, as README.md defines one, and a quoted label reads
    back, as JSON, to the label's own text.
12. A family search's time grows about in step with the size of the forest and of the answer,
    whatever the order of the trees, on unrelated nested lists, copies that can't count, records
    that are far apart, and exact copies that share their tails. Near misses are excepted.

## Other rules
- The nearest search prefers the nearer subtree to the larger. It then passes over whatever is inside
  or around one that it has taken.
- A family is a center and its near copies, which are the largest eligible subtrees within the
  threshold of that center. Centers are tried largest first, and a subtree that's in or inside a
  family already isn't tried.
- Across trees, a subtree becomes a center only if it has an eligible, large enough near copy in
  another tree, focused or not. One that has none hides nothing, and may still be a copy. A family
  lists the copies in its center's own tree too. One that rule 10 leaves out hides nothing either, so
  copies inside it are still listed.
- A copy may lie inside another family's member. A match is a pair, and that one's center would
  otherwise go unreported.
- A subtree may be a copy in several families.
- A subtree is known by its tree, position and size alone, so an index takes one from another index
  for its own if those agree.
- An index knows a scope by the number and sizes of its trees alone. It takes another index's scope
  for its own if those agree, and a subtree is then eligible if the one at its tree and position was.
- Matches at the same distance are listed larger first, and then by tree and position. Centers of the
  same size are tried by tree and position, whatever the order of the focus.
- The order of children matters, and labels match only if they're equal.
- A distance is the nearest F64 to the exact ratio, and that's what is compared with a threshold. So
  3 unshared of 10 is within 0.3, and a match is within its own reported distance.
- A `:tree` query has no place in the index, so it matches its own copy there, if it was indexed.
- The caller's label and children functions are each called once for each node, in preorder, and a
  failure of either is passed on.
- A scope's test runs only while the scope is made: once for each subtree, by tree and then in
  preorder, and never inside one that's shut out. Its failure is passed on.
- Passing an index a subtree that it doesn't have is a panic. So is passing it a scope that was made
  for trees that differ in number or in any one's size, or a focus with a number that names no tree,
  even if the search could find nothing.
