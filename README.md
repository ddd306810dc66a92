# lookalike
This package finds repeated structure in your own trees, such as syntax trees, page layouts or
outlines, even where the copies differ a little. It can gather near copies into families, or find
the subtrees that are like a query. It reports only the largest matching regions, and says how they
differ.

## Finding copies
Add it to a program with `stet add DIR local/lookalike`, where DIR is this folder. Then turn each of
your trees into a `Tree`, put them in an `Index`, and search it. A *family* is one subtree, called
its *center*, and the copies that are near that center. This is demo/start.stet, and what it prints:

```stet
import local/lookalike { Index, Tree }

data Node { label: Text, children: List<Node> = [] }

fn call(arguments: [Str]) -> Node {
  Node { label: "call", children: arguments.map(label => Node { label }) }
}

fn tree_of(root: Node) -> Tree<Text> { Tree.new(root, node => node.label, node => node.children) }

fn main() {
  first = Node { label: "if", children: [call(["a", "b", "c", "d"]), call(["x"])] }
  second = Node { label: "while", children: [call(["a", "b", "c"])] }
  index = Index.new([tree_of(first), tree_of(second)])

  for family in index.families(max_distance: 0.4, min_size: 3) {
    Console.print("Copies of tree {family.center.tree} at {index.path(family.center)}:")
    for found in family.copies {
      Console.print("  tree {found.subtree.tree} at {index.path(found.subtree)}")
      for item in found.extra { Console.print("    adds {item.fragment}") }
    }
  }

  Console.print("Matches for call(a b c):")
  for found in index.within(:tree(tree_of(call(["a", "b", "c"]))), max_distance: 0.4) {
    path = index.path(found.subtree)
    Console.print("  tree {found.subtree.tree} at {path}: {found.distance.to_fixed(2)}")
  }
}
```
```text
Copies of tree 0 at [0]:
  tree 1 at [0]
    adds * > call > [b c *]
    adds * > call > [c * *]
Matches for call(a b c):
  tree 1 at [0]: 0.00
  tree 0 at [0]: 0.33
```
A path such as `[0]` says which child to take at each step from the root. demo/main.stet follows
paths back to the caller's own nodes.

## Fragments and distance
A subtree is described by its *fragments*, or pq-grams. Each is 3 adjacent siblings and their 2
nearest ancestors, as in `* > call > [b c *]`. A `*` stands for whatever is beyond the subtree, so
its surroundings never count. A label that could be misread prints as a JSON string. For other
numbers, pass a shape such as `FragmentShape { ancestors: 3, siblings: 2 }` to `Index.new` or
`compare`.

The *distance* of two subtrees is the part of all their fragments that they don't share, counting
repeats. It's from 0 to 1, and 0.2 to 0.3 is a good first threshold.

## Calls
| Call | What it does |
|-|-|
| `Tree.new(root, label, children)` | Copies a tree. Your functions are each called once for each node, in preorder, and their failures are passed on. |
| `Tree.unfold(root, label, (take node) => …)` | Does the same, where the children are returned in a new list and not a slice. |
| `Index.new(trees)` | Indexes every subtree. |
| `index.families(max_distance, min_size)` | Returns the families among the subtrees of at least `min_size` nodes. |
| `index.within(query, max_distance)` | Returns the matches at that distance or less, nearest first. One that's inside another is left out. |
| `index.nearest(query, count)` | Returns the nearest matches that share a fragment. It prefers the nearer to the larger, and passes over whatever is inside or around one that it has taken. |
| `index.path(subtree)` | Returns a subtree's path. |
| `index.subtree(tree, path)` | Returns the subtree at a path, if there is one. |
| `compare(first, second)` | Returns two whole trees' distance and unshared fragments, with no index. |

A query is `:tree(any_tree)` or `:subtree(one_of_the_index)`. A match has its `subtree`, its
`distance`, the query's fragments that it's `missing` and its `extra` ones. A subtree has the number
of its `tree`, its `position` in preorder and its `size` in nodes.

`families` tries each subtree as a center, largest first, unless it's already in or inside a family.
The copies are the center's matches, so they may be farther from each other. A copy may be in
several families, or inside another family's member.

## Choosing what to search
Filtering the answers can't give you just the copied functions, since a larger match has already
hidden the smaller. So say what you want beforehand, as demo/functions.stet does:

```stet
functions = index.scope((_, label) => match label {
  "generated" => :shut_out
  "fn" => :accept
  else => :pass_over
})

families = index.families(max_distance: 0.4, min_size: 3, scope: functions, focus: [2])
```

**A scope** says which subtrees are *eligible* to be reported by any of the three searches. Its test
is given a subtree and its root's label. `:accept` makes that subtree eligible, `:pass_over`
doesn't, and `:shut_out` also rules out everything inside it, untested. The test runs only while the
scope is made, once for each subtree, by tree and then in preorder, and its failure is passed on. A
scope changes no distance, and can serve any number of searches.

**A focus** lists the trees whose subtrees may be centers, so an empty one gives no families. Copies
still come from every tree, and may be larger than their center.

**`across_trees: true`** has `families` find just what's copied between trees. A subtree then
becomes a center only if it has an eligible, large enough copy in another tree, focused or not. Its
family lists the copies in its own tree too, except one that's around an earlier family's center.

## Speed and limits
Indexing takes time in step with the forest's size, and `families` usually does too. These times are
for one core and a million nodes of Python syntax trees, which take about 550 MB. They vary with
whether the labels include names.

| Job | Time |
|-|-|
| Indexing | 0.8 to 1.3 s |
| `within` 0.3, for the median query | 0.6 ms |
| The 10 `nearest`, for the median query | 4 to 45 ms |
| `families` of 20 nodes or more, at 0 | 0.1 s |
| The same, at 0.2 or 0.3 | 0.8 to 5 s |
| The same, at 0.2 and focused on the median file | 2 to 4 ms |

Above a threshold of 0, `families` can still take quadratic time:
- **Near misses,** which are just beyond the threshold, may each have to be measured. Two lists
  10,000 deep that are near misses at 0.2 take over a minute.
- **Records with no rare value** give the search nothing to go by. 20,000 records of 20 fields, each
  with one of the same 8 values, take 7 s at 0.2, and 40,000 take 24 s.
- **A threshold barely above 0** is slow on deep trees. Two lists 2,000 deep that end differently
  take 6 s at 0.0001. For exact copies, pass 0.

These are the other limits:
- **A wider threshold can hide an identical pair that 0 reports,** since a subtree inside a family
  isn't tried as a center. If two files share a function, and each file is in a different family,
  nothing pairs the two functions. Search at 0 as well to see them.
- **A distance of 0 doesn't prove two trees identical,** since different trees can have the same
  fragments.
- **Long labels multiply in an answer,** since each unshared fragment has its own copy. One of 100
  KB, in a center with 9,999 copies, takes 3.9 GB, unless the labels are `Frozen`.
- **An answer can be quadratic in size.** 1,000 centers that share 1,000 copies take 1 GB. A slow
  family search also builds a second, smaller index while it runs.
- **Every `within` or `nearest` takes some time in proportion to the index,** however small its
  query.
- **A label has to be a Map's key that borrows nothing,** so a `Text` will do and a `Str` won't.
- **An index holds up to 536 million nodes** with the default shape, and fails with `TooLarge`
  beyond that. Trees can be of any depth or width, but mustn't have cycles.
- **An index never changes.** To add trees, make another, and new scopes for it. A subtree or scope
  from another index panics only if it doesn't fit, and is otherwise taken for this one's own.

## What's proved, and what's tested
These rules are proved of every call that returns, for Int and Text labels, with any trees, shape,
threshold, scope and focus. Two subtrees overlap if they're the same, or one is inside the other.
- **Distances are true.** Each is the one that comparing all the fragment counts directly gives.
  `missing` and `extra` list just the fragments whose counts differ, once each, with those amounts.
- **Identical subtrees are at distance 0,** wherever they stand.
- **Nothing is paired with its own ancestor.** A match is a real subtree, and never overlaps a
  `:subtree` query, its family's center or another match in its list.
- **`within` misses nothing.** Its matches are within the threshold, nearest first. Every eligible
  subtree that's within it is a match or is inside one, unless it overlaps the query.
- **`nearest` passes over nothing nearer.** It returns at most `count` matches, nearest first, that
  each share a fragment with the query. An eligible subtree that shares one is left out only if it
  overlaps the query or a match that's at least as near, or there are `count` matches that are at
  least as near.
- **Whatever has a near copy is in a family, or inside a member of one,** if both are eligible and
  large enough, and its tree is focused. Across trees, the copy has to be in another tree.
- **A family lists its center's largest copies.** They're just the outermost eligible, large enough
  subtrees that are within the threshold of the center and don't overlap it, and there's at least
  one. Across trees, one that's around an earlier center doesn't count.
- **No center is in or inside another family,** and the largest centers come first. Across trees,
  every family has members in at least two trees.
- **Nothing ineligible is reported,** and each center is in a focused tree. A subtree is eligible
  just if the scope's test accepts it and shuts out none of its ancestors. That's proved for a test
  that has no side effects and can't fail.
- **Only what's too large fails with `TooLarge`,** and a subtree, scope or focus that doesn't fit
  the index gets no answer.

The rest is only tested, mostly against a slow model on generated forests:
- `Tree.new` and `Tree.unfold` copy your trees faithfully. The proofs start from the copy.
- Your functions are called as described above, and their failures are passed on.
- `index.path` and `index.subtree` go to the right node.
- Centers are tried largest first, and ties are broken and labels quoted as NOTES.md says.
- A scope of everything, or a focus on every tree, gives the very same answers as none.
- Calls do return, without a panic, and in good time on the forests in test/.

List bounds, overflow and a threshold's being from 0 to 1 are checked at run time.

## Map of the files
| Files | What they do |
|-|-|
| lookalike.stet | It has the public calls. Their private steps are in arguments.stet and answers.stet. |
| tree, cut, fragment, forest, profile | They copy trees, cut them into fragments, and store and count those. |
| subtree, scope | They name subtrees, and say which may be reported. |
| runs, postings | They group nested subtrees into runs, and list the runs that have each fragment. |
| probe, search, tally | They describe a query, and measure runs against it. |
| catalog, shortlist, sieve, cores | They choose which runs are worth measuring. |
| families, progress, group, centers | They try each center in turn, and gather its copies. |
| fingerprints, twins, screen, strips | They speed that up. The first two work at 0, and the others above it. |
| grams, rules, proved, proofs/ | The first two define the words of the public claims. proved.stet makes the prover check them for Int and Text, and proofs/ has each module's lemmas. |
| tests/ | These check answers on small forests, and `stet test` runs them. Their helpers are model, samples, answers and panics. |
| test/ | These scripts time large forests, and `stet test --scripts` runs them. A timing goes in the script for its kind of forest, and the helpers are in test/support/. |

A function named `spec_f` says, for claims, what the function `f` computes. NOTES.md has the rules
that a change must keep.
