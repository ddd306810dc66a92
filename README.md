# lookalike
Finds lookalike subtrees across a forest of your own trees, such as syntax trees, page layouts or
outlines. It returns the subtrees near a query, or families of near copies, with the fragments that
they don't share. It reports only the largest matching regions.

Add it to a program with `stet add DIR local/lookalike`, where DIR is this folder.

```stet
import local/lookalike { Index, Tree }

data Node { label: Text, children: List<Node> = [] }

fn call(arguments: [Str]) -> Node {
  Node { label: "call", children: arguments.map(label => Node { label }) }
}

fn tree_of(root: Node) -> Tree<Text> { Tree.new(root, node => node.label, node => node.children) }

fn main() {
  first = Node { label: "if", children: [call(["a", "b", "c", "d"]), call(["x"])] }
  second = Node { label: "while", children: [call(["a", "b", "c"])] }
  index = Index.new([tree_of(first), tree_of(second)])

  for found in index.within(:tree(tree_of(call(["a", "b", "c"]))), max_distance: 0.4) {
    path = index.path(found.subtree)
    Console.print("tree {found.subtree.tree} at {path}: {found.distance.to_fixed(2)}")
  }

  for family in index.families(max_distance: 0.4, min_size: 3) {
    for item in family.copies[0].extra { Console.print("the copy adds {item.fragment}") }
  }
}
```
```text
tree 1 at [0]: 0.00
tree 0 at [0]: 0.33
the copy adds * > call > [b c *]
the copy adds * > call > [c * *]
```
demo/main.stet is a longer program, which follows each match back to the caller's own nodes.

## Fragments and distance
A fragment is a pq-gram: 3 adjacent siblings and their 2 nearest ancestors. Blanks, printed as `*`,
stand for whatever is beyond the subtree, so a subtree's surroundings never count. To change the
numbers, pass `FragmentShape { ancestors: 3, siblings: 2 }` to `Index.new` or `compare`. A label
that could be misread, such as `*`, an empty one or one with a space, prints as a JSON string. So
does one with a hidden character, which is any that Unicode counts as white space, a control
character or default-ignorable, apart from the plain space. Each of those is written as an escape,
as in `"a\nb"`, `"a\u00a0b"` or `"\udb40\udc01"`.

The distance of two subtrees is the part of their fragments that they don't share, counting repeats:
`unshared / (fragments of one + fragments of the other)`. It's from 0 to 1, and 0.2 to 0.3 is a good
first threshold. Different trees can have the same fragments, so 0 doesn't prove them identical.

## Calls
| Call | What it does |
|-|-|
| `Tree.new(root, label, children)` | Copies a tree's labels and structure. `children` returns a slice, from the node or from an arena. A label is anything that can be a Map's key and borrows nothing, so a `Text` but not a `Str`. |
| `Tree.unfold(root, label, (take node) => …)` | The same, where the children are returned in a new list, as a variant's operands would be. |
| `Index.new(trees)` | Indexes every subtree. An index doesn't change, so to add trees, make another. |
| `index.within(query, max_distance)` | Returns the matches at that distance or less, nearest first. One that's inside another is left out. |
| `index.nearest(query, count)` | Returns the nearest matches that don't overlap, and none that shares no fragment. |
| `index.families(max_distance, min_size)` | Returns each family's `center` and its `copies`, largest center first, among the subtrees of at least `min_size` nodes. With `across_trees: true`, it finds only those that reach [across trees](#families-across-trees). |
| `index.scope((subtree, label) => …)` | Returns a `Scope`, which any of those three searches takes as `scope:`. `families` also takes a `focus:`. See [Scopes and focus](#scopes-and-focus). |
| `index.path(subtree)` | Returns which child to take at each step from the tree's root. |
| `index.subtree(tree, path)` | Returns the subtree at such a path, if there is one. |
| `compare(first, second)` | Returns two whole trees' distance and unshared fragments, with no index. |

A query is `:tree(any_tree)` or `:subtree(one_of_the_index)`. A subtree never matches itself, its
ancestors or its descendants. A match has its `subtree`, its `distance`, the query's fragments that
it's `missing` and its `extra` ones. A subtree has the number of its `tree`, its `position` in
preorder and its `size` in nodes. Use it only with the index that it came from.

A family's copies are near its center, and may be farther from each other. Every subtree that has a
near copy, both of at least `min_size` nodes, is in a family or inside a member of one. No center is
inside another family, though a copy may be.

## Scopes and focus
Filtering a search's answers can't give you just the copied functions, since a larger match has
already hidden the smaller. So say beforehand which subtrees are eligible, with a scope, and which
trees you want families for, with a focus. This is demo/functions.stet:

```stet
import local/lookalike { Index, Tree }

data Node { label: Text, children: List<Node> = [] }

fn function(statements: [Str]) -> Node {
  Node { label: "fn", children: statements.map(label => Node { label }) }
}

fn file(label: Str, take functions: List<Node>) -> Tree<Text> {
  Tree.new(Node { label, children: functions }, node => node.label, node => node.children)
}

fn main() {
  index = Index.new([
    file("module", [function(["x"]), function(["a", "b", "c", "d"])]),
    file("generated", [function(["a", "b", "c"])]),
    file("module", [function(["a", "b", "c"])]),
  ])

  functions = index.scope((_, label) => match label {
    "generated" => :shut_out
    "fn" => :accept
    else => :pass_over
  })

  for family in index.families(max_distance: 0.4, min_size: 3, scope: functions, focus: [2]) {
    Console.print("tree {family.center.tree} at {index.path(family.center)} is like")
    for found in family.copies {
      path = index.path(found.subtree)
      Console.print("  tree {found.subtree.tree} at {path}: {found.distance.to_fixed(2)}")
    }
  }
}
```
```text
tree 2 at [0] is like
  tree 0 at [1]: 0.33
```

A scope's test is given a subtree and its root's label, and returns a `Verdict`:

| Verdict | The subtree | Those inside it |
|-|-|-|
| `:accept` | is eligible | are tested in turn |
| `:pass_over` | isn't | are tested in turn |
| `:shut_out` | isn't | aren't tested, and aren't eligible |

The test runs only while the scope is made, by tree and then in preorder, and its failure is passed
on. Make a scope once, and pass it to any number of searches. An index can have several.

In a scope, only eligible subtrees are matches, centers or copies. The others hide nothing, and don't
count among the nearest. A query needn't be eligible. Distances and unshared fragments don't change,
so a part that's shut out still counts in the subtrees around it.

A focus lists trees by number, in any order and with any repeats. Only their subtrees are tried as
centers, so an empty focus gives no families. Copies come from every tree, and may be larger than
their center.

A search panics if its focus has a number that names no tree, or its scope was made for trees that
differ in number or in any one's size. No other difference is noticed, so make new scopes when you
make a new index.

## Families across trees
To find just the code that's copied between files, pass `across_trees: true` to `families`, with any
scope and focus. Dropping the other families afterwards isn't the same, since one may have hidden a
smaller part that another tree shares. Say that tree 0 is `m(cls(fn(a b) x) cls(fn(a b) x))` and
tree 1 is `fn(a b)`, where a node's children are in parentheses:

| Call | Its families |
|-|-|
| `index.families(0.2, 3)` | The two `cls`, and the three `fn` |
| `index.families(0.2, 3, across_trees: true)` | The three `fn` |
| `index.families(0.2, 3, focus: [0])` | The two `cls`, which hide their `fn` |
| `index.families(0.2, 3, focus: [0], across_trees: true)` | The three `fn` |

- Centers are tried in the usual order, but a subtree becomes one only if it has a near copy in
  another tree. That copy has to be eligible and have `min_size` nodes. Its tree needn't be focused.
- A subtree with no such copy gets no family and hides nothing. Those inside it are still tried, and
  it may still be another center's copy.
- A family lists the copies in its center's own tree too. No center is ever inside another family,
  though, so a copy that's around an earlier family's center is left out. Any copies inside it are
  listed instead.

## Size and speed
Trees can be of any depth or width, but mustn't have cycles. An index holds up to 536 million nodes
with the default shape, and fails with `TooLarge` beyond that.

These times are for one core, and a million nodes of Python syntax trees in 738 files, which take
about 550 MB. The labels are the kinds of node, with or without their names. Families have 20 nodes
or more, and the scope accepts just the functions:

| Job | With names | Without |
|-|-|-|
| Indexing | 1.3 s | 0.8 s |
| `within` 0.3, for the median query | 0.6 ms | 0.6 ms |
| The 10 `nearest`, for the median query | 45 ms | 4 ms |
| `families` at 0, across trees or not | 0.1 s | 0.1 s |
| `families` within 0.2 | 0.8 s | 4 s |
| The same, across trees | 0.8 s | 5 s |
| The same, in the scope and not across trees | 0.2 s | 1.2 s |
| `families` within 0.2, focused on the median file | 2 ms | 4 ms |
| The same, on the slowest file | 16 ms | 85 ms |
| `families` within 0.3 | 0.9 s | 5 s |
| Making the scope | 6 ms | 3 ms |

Making a scope takes one pass over the index, at any depth or width, and a byte for each node.

At a threshold of 0, `families` takes time in step with the size of the forest and the number of
copies that it lists, however large they are. At other thresholds, it keeps in step on unrelated
lists, on records that have only their constant fields in common, and on copies that are ineligible
or too small. That's so in any order of the trees. These times leave out indexing:

| Forest | Threshold | Time |
|-|-|-|
| 2,000 versions of a growing list, with 2 million copies | 0 | 1 s |
| 10,000 nested lists of 100 items, 0.8 apart | 0.2 or 0.3 | 1.2 s |
| The same | 0.5 to 0.7 | 3 to 4 s |
| 200,000 records with three constant fields of ten, 0.54 apart | 0.2 | 1.5 s |
| 100,000 of those | 0.3 | 0.7 s |
| 100,000 table rows of seven cells, 0.48 apart | 0.3 | 0.8 s |
| Across trees, 50,000 records whose 50,000 copies are shut out | 0.2 | 0.4 to 0.8 s |
| Across trees, 20,000 records whose 20,000 copies are too small | 0.2 | 0.1 to 0.5 s |
| Two identical lists 100,000 deep, with one shut out | 0, then 0.2 | 0.04 s |
| Across trees, two such lists in one tree | 0, then 0.2 | 0.06 s |

A family search that's proving slow indexes the eligible, large enough subtrees again, by themselves.
That takes more memory until it returns, though less than the index does.

Above 0, `families` searches once for each subtree that isn't yet in a family, and that can still be
quadratic:
- Near misses, which are only just beyond the threshold, may each have to be measured. Two lists of
  2,000 items that are just over 0.2 apart take 6 s at 0.2, against 0.03 s at 0.15.
- A search relies on rare fragments, so it's slow if there are none. 20,000 records of 20 fields,
  where each field has one of the same 8 values, take 7 s at 0.2, and 40,000 take 24 s.
- It's also slow with a threshold that's barely above 0, on deep trees. Two lists that are nested
  2,000 deep and end differently take 6 s at 0.0001. For exact copies, pass 0.
- The result can be quadratic too, since a subtree is listed under each center that it's near. 1,000
  centers that share 1,000 copies take 1 GB.

Each `within` or `nearest` takes some time in proportion to the index, however small its query.

## What's proved, and what's tested
These rules are proved for Int and Text labels, with any trees, fragment shape, threshold, scope and
focus. They hold of every call that returns. They're stated about the `Tree`s that you pass in, in
words that grams.stet and rules.stet define. With no scope every subtree is eligible, and with no
focus every tree is focused. Two subtrees overlap if they're the same, or one is inside the other.
- **Distances are true.** Every distance from `compare`, `within`, `nearest` and `families` is the
  one that comparing all the fragment counts directly gives. `missing` and `extra` list just the
  fragments whose counts differ, once each, with those amounts.
- **Identical subtrees are at distance 0,** wherever they stand.
- **A scope is what its test says.** A subtree is eligible just if the test accepts it and shuts out
  none of its ancestors, given each one's own label. This is for a test that has no side effects
  and can't fail.
- **Nothing ineligible is reported,** as a match, a center or a copy. Each center is in a focused
  tree.
- **`within` misses nothing.** Each match is within the threshold, and none is inside another. Every
  eligible subtree that's within it is a match or is inside one, apart from a `:subtree` query, its
  ancestors and its descendants. The nearest come first.
- **Nothing is paired with its own ancestor.** A match never overlaps a `:subtree` query, its family's
  center or another match in its list. Each reported position and size is that of a real subtree.
- **`nearest` passes over nothing nearer.** It returns at most `count` matches, nearest first, and
  each shares a fragment with the query. An eligible subtree that shares one is left out only if it
  overlaps a `:subtree` query, it overlaps a match that's at least as near, or there are already
  `count` matches that are all at least as near.
- **Whatever has a near copy is in a family, or inside a member of one,** if its tree is focused. It
  may not be listed with that copy: two identical subtrees inside different families may never be
  paired. In families, only eligible subtrees of at least `min_size` nodes count.
- **A family lists its center's largest copies.** They're just the outermost subtrees that are within
  the threshold of the center and don't overlap it, and there's at least one. No center is in or
  inside another family. The families with the largest centers come first.
- **Across trees, every family has members in at least two trees.** The two rules above then have an
  exception each. A subtree whose near copies are all in its own tree needn't be in a family. And a
  subtree of the center's own tree doesn't count as a copy if it contains an earlier family's center.
- **Only what's too large fails with `TooLarge`.** That happens just if the trees that you pass to one
  call together have more nodes than the shape allows.
- **A subtree, scope or focus that doesn't fit the index gets no answer.** A subtree has to have the
  tree, position and size of one of the index's. A scope has to be for as many trees, of the same
  sizes. A focus has to name trees that are there. Nothing else is compared, so a subtree or a scope
  from another index can pass.

These are only tested, mostly against a slow model on generated forests and fragment shapes:
- That `Tree.new` and `Tree.unfold` copy your nodes' labels and structure, call your functions once
  for each node and pass on their failures. The proofs start from the copy.
- That `index.path` and `index.subtree` go to the right node.
- That a scope's test is called once for each subtree, in order, and never inside one that's shut
  out, and that its failure is passed on.
- That centers are tried largest first, which decides which of two near copies is the center.
- How ties are broken, and how a fragment prints. Every character is tried, to see that none that's
  hidden is printed, and that a quoted label reads back as JSON.
- That a scope of everything, or a focus on every tree, gives the very same answers as none.
- That calls do return, without a panic, and how long they take. test/large.stet runs a million
  nodes, and trees 100,000 deep. test/growth.stet limits the time of paths, of making a scope and of
  some `families`. The other scripts there limit it on lists, tables and copies that can't count,
  with both fixed and generated forests.

List bounds, overflow and a threshold's being from 0 to 1 are checked at run time. A failed check is a
panic, as is a subtree, scope or focus that doesn't fit. Nothing is proved for other types of label.
