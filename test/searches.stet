// Helpers for the scripts that time a family search on trees written as "f(a g(b))".
import lookalike { Distance, Family, Index, Scope, Subtree, Tree, compare }
import tasks

pub data Wrong { what: Text }

pub fn check(holds: Bool, what: Str) {
  if not holds { fail Wrong { what } }
}

fn tree(text: Str) -> Tree<Text> {
  spaced = text.replace("(", " ( ").replace(")", " ) ")
  var labels = List<Str>(), children = List<List<Int>>(), open = List<Int>()
  for word in spaced.words() {
    match word {
      "(" => open.push(labels.size - 1)
      ")" => _ = open.pop()
      else => {
        if open.last() is some(parent) { children[parent].push(labels.size) }
        labels.push(word)
        children.push([])
      }
    }
  }

  Tree<Text>.new(0, at => labels[at], at => children[at])
}

// A node with `count` children.
pub fn node(label: Str, count: Size, child: fn(Int) -> Text) -> Text {
  "{label}({List.filled_by(count, child).join(" ")})"
}

// The list of `a b` is `cons(a cons(b nil))`.
pub fn list(count: Size, item: fn(Int) -> Text) -> Text {
  cells = List.filled_by(count, at => "cons({item(at)} ")
  "{cells.join("")}nil{")".repeat(count)}"
}

pub fn distance(first: Str, second: Str) -> F64 { compare(tree(first), tree(second)).distance }

// An index, and how long it took to make.
pub data Timed { index: Index<Text>, took: Duration }

pub fn indexed(texts: [Text]) -> Timed {
  trees = texts.map(text => tree(text))
  start = Clock.monotonic()
  index = Index.new(trees)
  Timed { index, took: Clock.monotonic() - start }
}

// Finds the families of 20 nodes or more, and fails if that takes more processor time than `limit`.
pub fn Timed.families(
  self,
  max_distance: Distance,
  limit: Duration,
  scope: read Scope? = none,
  across_trees: Bool = false,
) -> List<Family<Text>> {
  start = Clock.monotonic()
  found = tasks.isolated(tasks.Limits { cpu: :total(limit) }, () => {
    @index.families(max_distance, 20, scope, across_trees: across_trees)
  })

  took = Clock.monotonic() - start
  Console.print("indexed in {@took}, and searched within {max_distance} in {took} of {limit}")
  found
}

// The tree and the position of each member, with the center first.
pub fn members(family: Family<Text>) -> List<(Int, Int)> {
  [place(family.center)] + family.copies.map(found => place(found.subtree))
}

fn place(subtree: Subtree) -> (Int, Int) { (subtree.tree, subtree.position) }

// Whether there's just one family, whose copies are all at one distance.
pub fn is_one_family(families: [Family<Text>], places: [(Int, Int)], apart: F64) -> Bool {
  [family] = families else return false
  members(family) == places and family.copies.all(found => found.distance == apart)
}
