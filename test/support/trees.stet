// Builds the scripts' trees.
import lookalike { Tree, compare }

// Reads a tree such as "f(a g(b))".
pub fn parse(text: Str) -> Tree<Text> {
  spaced = text.replace("(", " ( ").replace(")", " ) ")
  var labels = List<Str>(), children = List<List<Int>>(), open = List<Int>()
  for word in spaced.words() {
    match word {
      "(" => open.push(labels.size - 1)
      ")" => _ = open.pop()
      else => {
        if open.last() is some(parent) { children[parent].push(labels.size) }
        labels.push(word)
        children.push([])
      }
    }
  }

  Tree<Text>.new(0, at => labels[at], at => children[at])
}

pub fn parse_all(texts: [Text]) -> List<Tree<Text>> { texts.map(text => parse(text)) }

// A node with `count` children.
pub fn node(label: Str, count: Size, child: fn(Int) -> Text) -> Text {
  "{label}({List.filled_by(count, child).join(" ")})"
}

// The list of `a b` is `cons(a cons(b nil))`.
pub fn list(count: Size, item: fn(Int) -> Text) -> Text {
  cells = List.filled_by(count, at => "cons({item(at)} ")
  "{cells.join("")}nil{")".repeat(count)}"
}

pub fn distance(first: Str, second: Str) -> F64 { compare(parse(first), parse(second)).distance }
