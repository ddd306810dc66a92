# Reviews

## 2027-01-07, at d93d5c1
I found no wrong answer and no unexpected panic. I found three inputs on which `families` takes a
minute or more where seconds would do, and one small fault in printing.

### What I tried
All of it was from a separate program that imports the package, built by `stet build`.
- 25,600 searches on 1,600 forests of planted copies, against a brute-force model written for this
  review. They mixed all three searches with shapes, scopes, focuses, `across_trees`, many ties, and
  thresholds at 0, at 1 and at a pair's exact distance. Every match, order, path, distance and
  unshared fragment agreed.
- Labels that are optionals, Bools, records, variants and lists; the smallest and largest shapes; an
  empty index; both tree readers a million levels deep; and README.md's two programs.
- The time of `families` on 3.3 million nodes of Python, and on some 25 forests of deep lists and
  long tables, changing one argument or the order of the trees.

### Bugs, worst first
`f(a b)` is a node f with the children a and b, and `2:1` is position 1 of tree 2. The list of `a b`
is `cons(a cons(b nil))`.

1. **Across trees, copies that can't count take minutes, depending on the order of the trees.**
   - Input: R is `rec(f0 … f19)`. Index `rec(g0 … g18)`, `gen(R R …)` and `m(R R …)`, in that order,
     with 50,000 Rs in each. The scope shuts out `gen` and accepts the rest. Call
     `families(0.2, 20, scope: scope, across_trees: true)`.
   - Right: no families, in about a second. With the last two trees swapped it takes 0.5 s, and
     without the option 0.1 s. It isn't README.md's slow case, since there are no near misses, and
     leaving out generated code is what scopes are for.
   - Seen: no families, after 232 s. With 20,000 Rs in each, 22 s.
   - It also happens with no scope, when the copies are just under the minimum size. Index
     `rec(g0 … g18)`, an `m` of 20,000 `rec(f0 … f18)` and an `n` of 20,000 `rec(f0 … f17)`. The same
     search takes 69 s, or 0.2 s if the first tree is put last.
2. **Two deep lists that are just beyond an ordinary threshold take minutes.**
   - Input: the list of `v0 … v9999`, and the same list with every fourth item renamed (`w3`, `w7`
     and so on) and `end` for `nil`. That's 40,002 nodes. Call `families(0.2, 20)`.
   - Right: no families, in seconds. It takes 0.3 s at 0.15, and 0.05 s at 0.21. README.md does say
     that the search can be quadratic. But it warns of deep trees only at a threshold "barely above
     0", and 0.2 is the one that it recommends.
   - Seen: no families, after 264 s. With 2,000 items, 6 s.
3. **Exact families are slow on lists that share their tails.**
   - Input: 2,000 trees, where tree k is the list of k + 1 `item`s, like the versions of a list that
     grows. That's 4 million nodes. Call `families(0.0, 20)`.
   - Right: a few seconds. README.md says that at 0, `families` "finds its copies in about the time
     that indexing takes", which is 1.1 s here. At 0.2 it takes 3 s.
   - Seen: 78 s, for 2 million copies, none with an unshared fragment. With 1,000 trees, where tree k
     is the list of `vk … v1 v0`, it takes 30 s, against 0.4 s to index them.
4. **A label with a space that isn't ASCII prints as if it were two labels.**
   - Input: with `~` for the no-break space U+00A0, compare `p(a~b c)` with `p(a b~c)`, and print the
     unshared fragments.
   - Right: those labels in quotes. README.md says that one that could be misread, such as "one with
     a space", prints as a JSON string.
   - Seen: both `missing` and `extra` have a fragment that looks like `* > p > [* a b c]`. A label
     with U+3000 isn't quoted either, and nor is one that's just the invisible U+200B.

### Gaps for the owner to decide
- **Identical code in two files can go unreported, even across trees.** Let X be `a b … l`, twelve
  leaves. Index `m(X fn(x y))`, `m(X)`, `n(X fn(x y))` and `n(X)`, with a minimum size of 3. At 0, the
  two `fn` are a family. At 0.2, the families are 0:0 with 1:0, and 2:0 with 3:0. Nothing links trees
  0 and 2, and neither reported copy has the `fn`. This follows the settled rule that a subtree
  inside a family isn't tried, but someone who wants code to move into a shared module would miss it.
- **A copy in the center's own tree can be left out with no sign.** NOTES.md's open question happens
  as it's described. Whoever moves that code wouldn't be told to replace the larger `fn`.
- **README.md's slow case across trees can be slower than its 7 s.** 20,000 Rs in one tree, and
  20,000 with the last four fields renamed in another, take 27 s at 0.2, or 0.1 s without the option.
- **An old scope is silently taken after trees of one size are reordered.** A scope that shuts out
  `gen` in an index of `gen(a b)` and `fn(a b)` shuts out `fn` in an index of the two swapped. The
  owner has settled this, so it's here only for the record.
