// A slow, plain version of the package, written from the definition of pq-grams. It calls none of
// the package's code.
import lookalike { FragmentShape }
import ./samples { Judge, Node }

// A fragment is its ancestors followed by its siblings.
pub type Counts = Map<List<Text?>, Int>

pub fn counts(root: Node, shape: FragmentShape) -> Counts {
  var found = Counts()
  collect(root, blanks(shape.ancestors), shape.siblings, edit found)
  found
}

fn blanks(count: Int) -> List<Text?> { List.filled_by(count, _ => none) }

fn collect(node: Node, above: [Text?], width: Int, edit found: Counts) {
  ancestors = above[1..].list() + [some(node.label)]
  below = if node.children.is_empty() {
    blanks(width)
  } else {
    blanks(width - 1) + node.children.map(child => some(child.label)) + blanks(width - 1)
  }

  for at in 0..=below.size - width { found.increment(ancestors + below[at..at + width].list()) }
  for child in node.children { collect(child, ancestors, width, edit found) }
}

pub fn minus(a: Counts, b: Counts) -> Counts {
  left = a.map((fragment, count) => (fragment, count - (b.get(fragment) else 0)))
  Map.of_pairs(left.filter(((_, count)) => count > 0))
}

pub fn distance(a: Counts, b: Counts) -> F64 {
  unshared = minus(a, b).values().sum() + minus(b, a).values().sum()
  F64(unshared) / F64(a.values().sum() + b.values().sum())
}

// A subtree, with its counts worked out as if it stood alone.
pub data Place { tree: Int, path: List<Int>, position: Int, size: Int, label: Text, counts: Counts }

pub fn places(roots: [Node], shape: FragmentShape) -> List<Place> {
  var all = List<Place>()
  for tree, root in roots {
    for position, (path, node) in descendants(root, []) {
      size = descendants(node, []).size
      all.push(Place { tree, path, position, size, label: node.label, counts: counts(node, shape) })
    }
  }

  all
}

fn descendants(node: Node, path: [Int]) -> List<(List<Int>, Node)> {
  var all: List<(List<Int>, Node)> = [(path.list(), node)]
  for at, child in node.children { all.append(descendants(child, path.list() + [at])) }
  all
}

pub fn Place.is_in(self, other: Place) -> Bool {
  @tree == other.tree and @path.starts_with(other.path)
}

pub fn Place.overlaps(self, other: Place) -> Bool { @is_in(other) or other.is_in(self) }

pub fn apart_from(all: [Place], source: Place) -> List<Place> {
  all.filter(place => not place.overlaps(source))
}

// The subtrees that a scope's test is given.
pub fn tested(all: [Place], judge: Judge) -> List<Place> {
  shut_out = all.filter(place => judge.verdict(place.tree, place.position) is :shut_out)
  all.filter(place => not shut_out.any(other => other.size > place.size and place.is_in(other)))
}

// A search in a scope is the same search among just these.
pub fn eligible(all: [Place], judge: Judge) -> List<Place> {
  tested(all, judge).filter(place => judge.verdict(place.tree, place.position) is :accept)
}

pub data Answer {
  tree: Int,
  position: Int,
  size: Int,
  distance: F64,
  missing: Counts,
  extra: Counts,
}

pub fn within(all: [Place], query: Counts, max_distance: F64) -> List<Answer> {
  near = all.filter(place => distance(query, place.counts) <= max_distance)
  largest =
    near.filter(place => not near.any(other => other.size > place.size and place.is_in(other)))
  nearest_first(largest, query).map(place => answer(place, query))
}

pub fn nearest(all: [Place], query: Counts, count: Int) -> List<Answer> {
  var taken = List<Place>()
  for place in nearest_first(all, query) {
    if distance(query, place.counts) < 1.0 and not taken.any(other => other.overlaps(place)) {
      taken.push(place)
    }
  }

  taken.first_items(count).map(place => answer(place, query))
}

pub data Kin { tree: Int, position: Int, copies: List<Answer> }

pub fn families(
  all: [Place],
  max_distance: F64,
  min_size: Int,
  focus: [Int]? = none,
  across_trees: Bool = false,
) -> List<Kin> {
  large = all.filter(place => place.size >= min_size)
  var found = List<Kin>(), members = List<Place>()
  for center in large.sorted_by(place => -place.size) {
    if focus is some(trees) and not trees.has(center.tree) { continue }
    if members.any(member => center.is_in(member)) { continue }
    var others = apart_from(large, center)
    if across_trees {
      elsewhere = large.filter(place => place.tree != center.tree)
      if within(elsewhere, center.counts, max_distance).is_empty() { continue }
      centers = found.map(kin => place_at(all, kin.tree, kin.position))
      others.retain(place => not centers.any(earlier => earlier.is_in(place)))
    }

    copies = within(others, center.counts, max_distance)
    if copies.is_empty() { continue }
    members.push(center)
    for found_copy in copies {
      members.push(place_at(all, found_copy.tree, found_copy.position))
    }

    found.push(Kin { tree: center.tree, position: center.position, copies })
  }

  found
}

pub fn place_at(all: [Place], tree: Int, position: Int) -> Place {
  all.first_where(place => place.tree == tree and place.position == position)
    else panic("no such place")
}

fn nearest_first(all: [Place], query: Counts) -> List<Place> {
  all
    .map(place => (distance(query, place.counts), place))
    .sorted_by(((apart, place)) => (apart, -place.size))
    .map(((_, place)) => place)
}

fn answer(place: Place, query: Counts) -> Answer {
  Answer {
    tree: place.tree,
    position: place.position,
    size: place.size,
    distance: distance(query, place.counts),
    missing: minus(query, place.counts),
    extra: minus(place.counts, query),
  }
}
