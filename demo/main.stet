// Finds the repeated parts of three page layouts, and then the parts most like a new design.
import lookalike { Index, Match, Subtree, Tree }

data Element { tag: Text, children: List<Element> }

fn element(tag: Str, take children: List<Element> = []) -> Element { Element { tag, children } }

fn card(take buttons: List<Element>) -> Element {
  element("article", [
    element("figure", [element("img"), element("figcaption")]),
    element("header", [element("h2"), element("small")]),
    element("p"),
    element("footer", buttons),
  ])
}

fn menu() -> Element { element("ul", List.filled(4, element("li", [element("a")]))) }

fn pages() -> List<Element> {
  [
    element("home", [element("nav", [menu()]), element("main", [card([element("button")])])]),
    element("shop", [element("h1"), card([element("button"), element("a")]), element("form")]),
    element("help", [element("table"), element("aside", [element("h3"), menu()])]),
  ]
}

fn tree_of(root: Element) -> Tree<Text> { Tree.new(root, node => node.tag, node => node.children) }

// Follows a subtree's path down the caller's own tree.
fn address(index: Index<Text>, roots: [Element], subtree: Subtree) -> Text {
  var node: read Element = roots[subtree.tree]
  var text = node.tag
  for child in index.path(subtree) {
    node = node.children[child]
    text.add("/{node.tag}")
  }

  text
}

fn print_differences(found: Match<Text>) {
  for item in found.missing { Console.print("    lacks {item.count} of {item.fragment}") }
  for item in found.extra { Console.print("    adds {item.count} of {item.fragment}") }
}

fn main() {
  roots = pages()
  index = Index.new(roots.map(tree_of))

  for family in index.families(max_distance: 0.25, min_size: 5) {
    Console.print("Copies of {address(index, roots, family.center)}:")
    for found in family.copies {
      Console.print("  {address(index, roots, found.subtree)} at {found.distance.to_fixed(2)}")
      print_differences(found)
    }
  }

  Console.print("Nearest to a card with two buttons:")
  design = tree_of(card([element("button"), element("button")]))
  for found in index.nearest(:tree(design), 2) {
    Console.print("  {address(index, roots, found.subtree)} at {found.distance.to_fixed(2)}")
  }
}
