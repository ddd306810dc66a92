// Fragments, which are pq-grams, and the numbers that stand for them.
import json
import unicode
import ./grams { Gram }

pub type Width = Int where it >= 1

// How many labels a fragment has of each kind. In the literature, these are p and q.
pub data FragmentShape { ancestors: Width = 2, siblings: Width = 3 }

// A few adjacent siblings, and their nearest ancestors with the parent last. A label is none where
// the fragment reaches above the subtree's root, past the first or last sibling, or below a leaf.
pub data Fragment<Label: Owned> { ancestors: List<Label?>, siblings: List<Label?> }

// A fragment prints as "body > ul > [* li li]", where * is a blank.
Fragment<Label: Owned + Shown> is Shown {
  fn text(self) -> Text { "{joined(@ancestors, " > ")} > [{joined(@siblings, " ")}]" }
}

fn joined<Label: Owned + Shown>(labels: [Label?], separator: Str) -> Text {
  labels.map(label => if label is some(known) { as_word("{known}") } else { "*" }).join(separator)
}

// Quotes a label that could be taken for a blank, for nothing or for several labels.
fn as_word(take label: Text) -> Text {
  if not label.is_empty() and not label.chars.any(needs_quotes) { return label }

  // `json.quote` escapes only the hidden characters that JSON forbids.
  var word = ""
  for c in json.quote(label).chars {
    if is_hidden(c) {
      for unit in "{c}".to_utf16() { word.add("\\u{Int(unit).hex(4)}") }
    } else {
      word.push_char(c)
    }
  }

  word
}

fn needs_quotes(c: Char) -> Bool { c is ' ' | '*' | '>' | '[' | ']' | '"' or is_hidden(c) }

// Whether a reader couldn't see a character, or couldn't tell it from a plain space.
fn is_hidden(c: Char) -> Bool {
  c != ' ' and (c.is_space() or unicode.category(c) is :control or unicode.is_default_ignorable(c))
}

pub type LabelId = u32
pub type FragmentId = u32

pub const blank: LabelId = 0

// Numbers the labels and fragments that it has seen. It compares whole values and not their
// hashes, so two different fragments never get one number.
pub type Dictionary<Label: Key + Copy + Owned> {
  pub readonly shape: FragmentShape,
  labels: Map<Label, ()>,  // A label's id is one more than its position, to leave room for blank.
  rows: Map<List<LabelId>, ()>,  // A fragment's id is its position.
}
  claim every row, _ in @rows {
    row.size == @shape.ancestors + @shape.siblings and every id in row { id <= @labels.size }
  }

// What each label id stands for.
pub spec fn Dictionary.names(self) -> List<Label?> {
  opaque

  claim result.size == @labels.size + 1 and result[0] is none
  claim every id in 1..result.size {
    identical(result[id], some(@labels.entry_list()[id - 1].key))
  }

  var names: List<Label?> = [none]
  for at, entry in @labels.entry_list() {
    invariant names.size == at + 1 and names[0] is none
    invariant every id in 1..names.size {
      identical(names[id], some(@labels.entry_list()[id - 1].key))
    }

    names = names + [some(entry.key)]
  }

  names
}

// What each fragment id stands for.
pub spec fn Dictionary.meanings(self) -> List<Gram<Label>> {
  opaque

  claim result.size == @rows.size
  claim every id, gram in result { spells(@names(), @rows.entry_list()[id].key, gram) }

  var meanings: List<Gram<Label>> = []
  for at, entry in @rows.entry_list() {
    invariant meanings.size == at
    invariant every id, gram in meanings { spells(@names(), @rows.entry_list()[id].key, gram) }

    meanings = meanings + [spelled(@names(), entry.key)]
  }

  meanings
}

spec fn spelled<Label: Owned>(names: [Label?], row: [LabelId]) -> Gram<Label> {
  require every id in row { id < names.size }
  claim spells(names, row, result)

  if row.size == 0 {
    []
  } else {
    spelled(names, row[..row.size - 1]) + [names[row[row.size - 1]]]
  }
}

// Whether some ids stand for these items, in order, where `meanings` has what each id stands for.
pub spec fn spells<T: Exact>(meanings: [T], ids: [u32], items: [T]) -> Bool {
  ids.size == items.size
    and every at, id in ids { id < meanings.size and identical(meanings[id], items[at]) }
}

// Whether this has all of an earlier dictionary's ids, with the same meanings.
pub spec fn Dictionary.extends(self, earlier: Dictionary<Label>) -> Bool {
  @shape == earlier.shape
    and earlier.names().is_prefix_of(@names())
    and earlier.meanings().is_prefix_of(@meanings())
}

pub spec fn Dictionary.keeps_labels_of(self, earlier: Dictionary<Label>) -> Bool {
  @extends(earlier) and identical(@names(), earlier.names())
}

pub spec fn are_distinct<T: Exact>(items: [T]) -> Bool {
  every i, a in items {
    every j, b in items { i == j or not identical(a, b) }
  }
}

// No fragment has two ids.
pub proof fn meanings_are_distinct<Label: Key + Copy + Owned>(dictionary: Dictionary<Label>) {
  spec meanings = dictionary.meanings()
  claim are_distinct(meanings)

  prove every a in 0..meanings.size {
    every b in 0..meanings.size {
      if identical(meanings[a], meanings[b]) { a == b }
    }
  } by {
    if identical(meanings[a], meanings[b]) { ids_are_unique(dictionary, a, b) }
  }
}

proof fn ids_are_unique<Label: Key + Copy + Owned>(dictionary: Dictionary<Label>, a: Int, b: Int) {
  require 0 <= a < dictionary.meanings().size, 0 <= b < dictionary.meanings().size
  require identical(dictionary.meanings()[a], dictionary.meanings()[b])
  claim a == b

  rows = dictionary.rows.entry_list()
  rows_are_unique(dictionary, rows[a].key, rows[b].key, dictionary.meanings()[a])
}

proof fn rows_are_unique<Label: Key + Copy + Owned>(
  dictionary: Dictionary<Label>,
  a: [LabelId],
  b: [LabelId],
  gram: Gram<Label>,
) {
  require spells(dictionary.names(), a, gram), spells(dictionary.names(), b, gram)
  claim a == b
}

pub fn Dictionary.new(shape: FragmentShape) -> Dictionary<Label> {
  claim result.shape == shape

  Dictionary { shape, labels: Map(), rows: Map() }
}

pub fn Dictionary.add_label(edit self, label: Label) -> LabelId {
  claim @extends(old self)
  claim result < @names().size and identical(@names()[result], some(label))

  u32(@labels.position_or_insert(label, ()) + 1)
}

// A row has a fragment's ancestors and then its siblings.
internal fn Dictionary.add_row(edit self, row: [LabelId]) -> FragmentId {
  proved require row.size == @shape.ancestors + @shape.siblings
  proved require every id in row { id < @names().size }
  claim @keeps_labels_of(old self)
  claim result < @meanings().size and spells(@names(), row, @meanings()[result])

  u32(@rows.position_or_insert(row, ()))
}

// How many different fragments there are.
pub fn Dictionary.size(self) -> Size { @rows.size }

pub fn Dictionary.find(self, fragment: Fragment<Label>) -> FragmentId? {
  spec gram = fragment.ancestors + fragment.siblings

  claim match result {
    some(id) => id < @meanings().size and identical(@meanings()[id], gram)
    none => every meaning in @meanings() { not identical(meaning, gram) }
  }

  var row = List<LabelId>()
  for label in fragment.ancestors { row.push(try @find_label(label)) }
  for at, label in fragment.siblings {
    invariant spells(@names(), row, gram[..fragment.ancestors.size + at])

    row.push(try @find_label(label))
  }

  prove every id, entry in @rows.entry_list() {
    if identical(@meanings()[id], gram) { entry.key == row }
  }

  u32(try @rows.position(row))
}

fn Dictionary.find_label(self, label: Label?) -> LabelId? {
  claim match result {
    some(id) => id < @names().size and identical(@names()[id], label)
    none => every name in @names() { not identical(name, label) }
  }

  known = label else return blank
  u32((try @labels.position(known)) + 1)
}

pub fn Dictionary.fragment(self, id: FragmentId) -> Fragment<Label> {
  claim id < @meanings().size and identical(result.ancestors + result.siblings, @meanings()[id])
  claim result.ancestors.size == @shape.ancestors

  row = @rows.key_at(id)
  Fragment {
    ancestors: row[..@shape.ancestors].map(label => @label(label)),
    siblings: row[@shape.ancestors..].map(label => @label(label)),
  }
}

fn Dictionary.label(self, id: LabelId) -> Label? {
  claim id < @names().size and identical(result, @names()[id])

  if id == blank { none } else { some(@labels.key_at(id - 1)) }
}

// The label that an id stands for, which mustn't be blank.
pub fn Dictionary.known_label(self, id: LabelId) -> read Label {
  claim id < @names().size and identical(@names()[id], some(result))

  @labels.key_at(id - 1)
}
