# Reviews

## 2027-01-07, at d93d5c1
I found no wrong answer and no unexpected panic. I found three inputs on which `families` takes a
minute or more where seconds would do, and one small fault in printing.

### What I tried
All of it was from a separate program that imports the package, built by `stet build`.
- 25,600 searches on 1,600 forests of planted copies, against a brute-force model written for this
  review. They mixed all three searches with shapes, scopes, focuses, `across_trees`, many ties, and
  thresholds at 0, at 1 and at a pair's exact distance. Every match, order, path, distance and
  unshared fragment agreed.
- Labels that are optionals, Bools, records, variants and lists; the smallest and largest shapes; an
  empty index; both tree readers a million levels deep; and README.md's two programs.
- The time of `families` on 3.3 million nodes of Python, and on some 25 forests of deep lists and
  long tables, changing one argument or the order of the trees.

### Bugs, worst first
`f(a b)` is a node f with the children a and b, and `2:1` is position 1 of tree 2. The list of `a b`
is `cons(a cons(b nil))`.

1. **Across trees, copies that can't count take minutes, depending on the order of the trees.**
   - Input: R is `rec(f0 … f19)`. Index `rec(g0 … g18)`, `gen(R R …)` and `m(R R …)`, in that order,
     with 50,000 Rs in each. The scope shuts out `gen` and accepts the rest. Call
     `families(0.2, 20, scope: scope, across_trees: true)`.
   - Right: no families, in about a second. With the last two trees swapped it takes 0.5 s, and
     without the option 0.1 s. It isn't README.md's slow case, since there are no near misses, and
     leaving out generated code is what scopes are for.
   - Seen: no families, after 232 s. With 20,000 Rs in each, 22 s.
   - It also happens with no scope, when the copies are just under the minimum size. Index
     `rec(g0 … g18)`, an `m` of 20,000 `rec(f0 … f18)` and an `n` of 20,000 `rec(f0 … f17)`. The same
     search takes 69 s, or 0.2 s if the first tree is put last.
2. **Two deep lists that are just beyond an ordinary threshold take minutes.**
   - Input: the list of `v0 … v9999`, and the same list with every fourth item renamed (`w3`, `w7`
     and so on) and `end` for `nil`. That's 40,002 nodes. Call `families(0.2, 20)`.
   - Right: no families, in seconds. It takes 0.3 s at 0.15, and 0.05 s at 0.21. README.md does say
     that the search can be quadratic. But it warns of deep trees only at a threshold "barely above
     0", and 0.2 is the one that it recommends.
   - Seen: no families, after 264 s. With 2,000 items, 6 s.
3. **Exact families are slow on lists that share their tails.**
   - Input: 2,000 trees, where tree k is the list of k + 1 `item`s, like the versions of a list that
     grows. That's 4 million nodes. Call `families(0.0, 20)`.
   - Right: a few seconds. README.md says that at 0, `families` "finds its copies in about the time
     that indexing takes", which is 1.1 s here. At 0.2 it takes 3 s.
   - Seen: 78 s, for 2 million copies, none with an unshared fragment. With 1,000 trees, where tree k
     is the list of `vk … v1 v0`, it takes 30 s, against 0.4 s to index them.
4. **A label with a space that isn't ASCII prints as if it were two labels.**
   - Input: with `~` for the no-break space U+00A0, compare `p(a~b c)` with `p(a b~c)`, and print the
     unshared fragments.
   - Right: those labels in quotes. README.md says that one that could be misread, such as "one with
     a space", prints as a JSON string.
   - Seen: both `missing` and `extra` have a fragment that looks like `* > p > [* a b c]`. A label
     with U+3000 isn't quoted either, and nor is one that's just the invisible U+200B.

### Gaps for the owner to decide
- **Identical code in two files can go unreported, even across trees.** Let X be `a b … l`, twelve
  leaves. Index `m(X fn(x y))`, `m(X)`, `n(X fn(x y))` and `n(X)`, with a minimum size of 3. At 0, the
  two `fn` are a family. At 0.2, the families are 0:0 with 1:0, and 2:0 with 3:0. Nothing links trees
  0 and 2, and neither reported copy has the `fn`. This follows the settled rule that a subtree
  inside a family isn't tried, but someone who wants code to move into a shared module would miss it.
- **A copy in the center's own tree can be left out with no sign.** NOTES.md's open question happens
  as it's described. Whoever moves that code wouldn't be told to replace the larger `fn`.
- **README.md's slow case across trees can be slower than its 7 s.** 20,000 Rs in one tree, and
  20,000 with the last four fields renamed in another, take 27 s at 0.2, or 0.1 s without the option.
- **An old scope is silently taken after trees of one size are reordered.** A scope that shuts out
  `gen` in an index of `gen(a b)` and `fn(a b)` shuts out `fn` in an index of the two swapped. The
  owner has settled this, so it's here only for the record.

## 2027-01-08, at c51a02e
This one looked where the last didn't. I found no wrong answer and no unexpected panic. I found two
more inputs on which `families` takes minutes, both with no near misses, and one small fault in
README.md. The code hasn't changed since the last review, so I didn't try its bugs again.

### What I tried
All of it was from separate programs that import the package.
- The time of all three searches on a million one-node trees, a million leaves under one root, and
  chains and lists up to a million nodes long, with thresholds from 0 to 1 and counts in the millions.
- The time of `families` on tables of unlike records, on many unrelated lists, and on the ticket's
  case 7 with other trees, a scope or a focus. On 900,000 nodes of Python, I also changed the shape,
  the threshold, the minimum size and whether labels have names.
- The package from before the ticket (080a7f9) against today's, on that Python. With the option off,
  the families were the same, in about the same time.
- An importer's `stet release` with a variant for its labels, and four tasks that share an index.
- Searching again after a panic or a scope's failure, and a failure partway through a tree a million
  deep. Negative trees and paths, thresholds of -0.0 and 5e-324, and the largest count and size.
- Long, borrowed and `Frozen` labels, and how labels that are records, variants or Chars print.

### Bugs, worst first
`f(a b)` is a node f with the children a and b. The list of `a b` is `cons(a cons(b nil))`.

1. **Many nested lists that have no item in common take minutes.**
   - Input: 10,000 trees, where tree k is the list of 100 items `tkv0 … tkv99`. No item is in two
     lists, so any two lists are 0.8 apart. That's 2 million nodes. Call `families(0.2, 20)`.
   - Right: no families, in seconds. Indexing takes 3 s, and the search at 0 takes 1 s. With the same
     items laid flat, as `list(cons(tkv0) … cons(tkv99))`, the trees are also 0.8 apart, and the
     search at 0.2 takes 0.2 s. README.md says that the search can be quadratic, but none of the
     causes that it gives is here: there are a million labels, no near misses and no result, and the
     threshold is the one that it recommends.
   - Seen: no families, after 520 s. With 2,500 lists, 31 s, or 64 s at 0.3. With 2,000 lists of 500
     items, 107 s.
2. **A table of records that are far apart takes minutes, if a few of their fields are constant.**
   - Input: one tree, an `arr` of 200,000 records, where record i is
     `obj(k0(same) k1(same) k2(same) k3(vi) … k9(vi))`, like a log in JSON. Any two are 0.54 apart.
     That's 4.2 million nodes. Call `families(0.2, 20)`.
   - Right: no families, in seconds. Indexing takes 6 s, and the search at 0.1 takes 3 s. README.md's
     slow records are "just beyond" the threshold, and these are at more than twice it.
   - Seen: no families, after 102 s. With 100,000 records, 29 s at 0.2 and 86 s at 0.3, against 1.2 s
     at 0.1 and 2.2 s at 0.54. A `table` of 100,000 rows, each a `tr` of seven `td(span(text))` with
     no text repeated, takes 46 s at 0.3, though its rows are 0.48 apart.
3. **Small: a `Str` can't be a label, though it can be a Map's key.**
   - Input: `Tree.new(root, node => node.label.trim(), node => node.children)`.
   - Right: README.md says that "a label is anything that can be a Map's key", and `Map<Str, Int>`
     works.
   - Seen: it doesn't compile, since a `Str` isn't `Owned`. The error is clear, and it compiles if the
     result is declared to be a `Tree<Text>`.

### Gaps for the owner to decide
- **One long label can make a small search take gigabytes.** Index a `table` of 10,000 rows, each
  `tr(td(c0) … td(c8) td(ni))`, but give the first row a last label of 100 KB, as an inline image
  would be. `families(0.2, 20)` rightly gives one family, whose 9,999 copies each list four `missing`
  fragments with that label. The program peaks at 3.9 GB, against 71 MB if that row is last, or 54 MB
  with `Frozen` labels. An owner could fairly leave this to the caller, but README.md doesn't say
  that a label's length matters.
- **The last review's unquoted labels include an ASCII one.** A label that's just DEL (U+007F) prints
  as nothing visible, where other ASCII control characters are quoted.
