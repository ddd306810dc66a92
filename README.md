# lookalike
Finds lookalike subtrees across a forest of your own trees, such as syntax trees, page layouts or
outlines. It returns the subtrees near a query, or families of near copies, with the fragments that
they don't share. It reports only the largest matching regions.

Add it to a program with `stet add DIR local/lookalike`, where DIR is this folder.

```stet
import local/lookalike { Index, Tree }

data Node { label: Text, children: List<Node> = [] }

fn call(arguments: [Str]) -> Node {
  Node { label: "call", children: arguments.map(label => Node { label }) }
}

fn tree_of(root: Node) -> Tree<Text> { Tree.new(root, node => node.label, node => node.children) }

fn main() {
  first = Node { label: "if", children: [call(["a", "b", "c", "d"]), call(["x"])] }
  second = Node { label: "while", children: [call(["a", "b", "c"])] }
  index = Index.new([tree_of(first), tree_of(second)])

  for found in index.within(:tree(tree_of(call(["a", "b", "c"]))), max_distance: 0.4) {
    path = index.path(found.subtree)
    Console.print("tree {found.subtree.tree} at {path}: {found.distance.to_fixed(2)}")
  }

  for family in index.families(max_distance: 0.4, min_size: 3) {
    for item in family.copies[0].extra { Console.print("the copy adds {item.fragment}") }
  }
}
```
```text
tree 1 at [0]: 0.00
tree 0 at [0]: 0.33
the copy adds * > call > [b c *]
the copy adds * > call > [c * *]
```
demo/main.stet is a longer program, which follows each match back to the caller's own nodes.

## Fragments and distance
A fragment is a pq-gram: 3 adjacent siblings and their 2 nearest ancestors. Blanks, printed as `*`,
stand for whatever is beyond the subtree, so a subtree's surroundings never count. To change the
numbers, pass `FragmentShape { ancestors: 3, siblings: 2 }` to `Index.new` or `compare`.

The distance of two subtrees is the part of their fragments that they don't share, counting repeats:
`unshared / (fragments of one + fragments of the other)`. It's from 0 to 1, and 0.2 to 0.3 is a good
first threshold. Different trees can have the same fragments, so 0 doesn't prove them identical.

## Calls
| Call | What it does |
|-|-|
| `Tree.new(root, label, children)` | Copies a tree's labels and structure. `children` returns a slice, from the node or from an arena. A label is anything that can be a Map's key. |
| `Tree.unfold(root, label, (take node) => …)` | The same, where the children are returned in a new list, as a variant's operands would be. |
| `Index.new(trees)` | Indexes every subtree. An index doesn't change, so to add trees, make another. |
| `index.within(query, max_distance)` | Returns the matches at that distance or less, nearest first. One that's inside another is left out. |
| `index.nearest(query, count)` | Returns the nearest matches that don't overlap, and none that shares no fragment. |
| `index.families(max_distance, min_size)` | Returns each family's `center` and its `copies`, largest center first, among the subtrees of at least `min_size` nodes. |
| `index.path(subtree)` | Returns which child to take at each step from the tree's root. |
| `index.subtree(tree, path)` | Returns the subtree at such a path, if there is one. |
| `compare(first, second)` | Returns two whole trees' distance and unshared fragments, with no index. |

A query is `:tree(any_tree)` or `:subtree(one_of_the_index)`. A subtree never matches itself, its
ancestors or its descendants. A match has its `subtree`, its `distance`, the query's fragments that
it's `missing` and its `extra` ones. A subtree has the number of its `tree`, its `position` in
preorder and its `size` in nodes. Use it only with the index that it came from.

A family's copies are near its center, and may be farther from each other. Every subtree that has a
near copy, both of at least `min_size` nodes, is in a family or inside a member of one. No center is
inside another family, though a copy may be.

## Size and speed
Trees can be of any depth or width, but mustn't have cycles. An index holds up to 536 million nodes
with the default shape, and fails with `TooLarge` beyond that. On a million nodes of Python syntax
trees, on one core, a program that ran all of these peaked at about 500 MB:

| Job | Time |
|-|-|
| Indexing | 1 to 1.5 s |
| `within` 0.3 | 2 ms |
| The 10 `nearest` | 3 to 20 ms |
| `families` within 0.2, of 20 nodes or more | 1 to 3.5 s |

`families` searches once for each subtree that isn't yet in a family, so its time grows faster than
the forest does, and can be quadratic. Few distinct labels and a wide threshold make it slower.

## What's proved, and what's tested
These are proved, for Int and Text labels, of every call that returns:
- No two matches of a search, and no two members of a family, have a node in common. No match has a
  node in common with a `:subtree` query. So nothing is paired with its own ancestor.
- No match of `within` or `families` states a distance above the threshold, and `nearest` returns at
  most `count`.
- The step that leaves out nested matches drops only those that are inside one that it keeps.

Those proofs take each subtree's position and size as given, and don't say that anything is found.
The rest is only tested, mostly against a slow model that compares every subtree's counts directly,
on generated forests and fragment shapes: that positions, sizes, distances and unshared fragments
are right, that identical subtrees are at distance 0, that no match or family is missed, and that no
family lies inside another. test/large.stet runs a million nodes, and trees 100,000 deep.

Indexes and arithmetic are checked at run time, as is a threshold's being from 0 to 1.
