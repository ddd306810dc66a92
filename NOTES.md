# Notes

## Rules that must always hold
1. Identical subtrees are at distance zero, wherever they stand in their trees.
2. A threshold search finds just what comparing the query's fragment counts directly with every
   eligible subtree's would find, less those inside a larger eligible match.
3. A subtree is never paired with itself, its ancestor or its descendant.
4. No match of a search, or copy in a family, is inside another of the same list, and no family's
   center is in or inside another family. So across trees, a copy that's around an earlier family's
   center is left out.
5. Every eligible subtree of a focused tree that has an eligible near copy, both large enough, is in
   a family or inside a member of one. Across trees, that's only if such a copy is in another tree.
6. The fragments reported as unshared are exactly those whose counts differ, by those amounts. A
   scope changes neither them nor any distance.
7. No search reports anything ineligible. An ineligible subtree hides nothing, uses up none of the
   nearest search's count, and gives nothing a family.
8. Having no scope is the same as accepting every subtree, and having no focus is the same as
   focusing on every tree.
9. Across trees, every family has members in at least two trees.
10. A printed fragment has no hidden character, and a quoted label reads back, as JSON, to the
    label's own text. A character is hidden if Unicode counts it as white space, a control character
    or default-ignorable, unless it's the plain space.
11. A family search's time grows about in step with the size of the forest and of the answer,
    whatever the order of the trees, on unrelated nested lists, copies that are ineligible or too
    small, far-apart records with values of their own, and exact copies that share their tails. Near
    misses are excepted.

## Other rules
- A distance is the nearest F64 to the exact ratio, and that's what is compared with a threshold. So
  6 unshared of 20 is within 0.3, and a match is within its own reported distance.
- Labels match only if they're equal. The order of children matters as far as the fragments show it,
  so not at all if a fragment has just one sibling.
- Matches at the same distance are listed larger first, and then by tree and position. Centers of
  the same size are tried by tree and position, whatever the order of the focus or its repeats.
- A `:tree` query has no place in the index, so it matches its own copy there, if it was indexed. A
  `:subtree` query needn't be eligible.
- Across trees, a subtree that has no copy in another tree hides nothing, and may still be another
  center's copy. A copy that rule 4 leaves out hides nothing either, so those inside it are listed.
- An index knows a subtree by its tree, position and size alone, and a scope by the number and sizes
  of its trees. If those agree, it takes another index's subtree or scope for its own, position for
  position. If they don't, or a focus has a number that names no tree, the call panics, even if it
  could find nothing.
- A label is quoted only if it's empty, or has a space, a hidden character or one of `*`, `>`, `[`,
  `]` and `"`. So `a\b` prints as it is. A hidden character is written as a JSON escape, as in
  `"a\nb"`, `"a\u00a0b"` or `"\udb40\udc01"`.
