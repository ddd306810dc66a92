import json
import lookalike { Fragment, compare }
import unicode
import ./answers { described }
import ./samples { tree }

test "a copy isn't said to both lack and add a fragment, when a label is *" {
  comparison = compare(tree("f(* a)"), tree("f(a)"))
  extra = described(comparison.extra)
  expect described(comparison.missing).filter(line => extra.has(line)) == []
}

// These look like a blank, like nothing, like several labels or like a quoted one.
const awkward_labels: List<Text> = ["a", "*", "", " ", "a a", "a > a", "a > [a", `"*"`, `*" "*`]

test "different fragments never print alike" (drawn: Text) {
  var labels: List<Text?> = [none, some(drawn)], printed = Set<Text>()
  for label in awkward_labels { labels.push_unique(some(label)) }
  for a in labels {
    for b in labels {
      for c in labels {
        printed.add("{Fragment<Text> { ancestors: [a], siblings: [b, c] }}")
        printed.add("{Fragment<Text> { ancestors: [a, b], siblings: [c] }}")
      }
    }
  }

  expect printed.size == 2 * labels.size.pow(3)
}

test "only a label that could be misread is quoted" {
  fragment = Fragment<Text> { ancestors: [none, "*"], siblings: ["é+1", "Part 1", "", "a\nb"] }
  expect "{fragment}" == `* > "*" > [é+1 "Part 1" "" "a\nb"]`
}

test "a no-break space doesn't look like the gap between two labels" {
  comparison = compare(tree("p(a\u{a0}b c)"), tree("p(a b\u{a0}c)"))
  expect described(comparison.missing).has(`1 of * > p > [* "a\u00a0b" c]`)
  expect described(comparison.extra).has(`1 of * > p > [* a "b\u00a0c"]`)
}

// How a label prints in a fragment.
fn word(label: Str) -> Text {
  fragment = "{Fragment<Text> { ancestors: [none], siblings: [label] }}"
  fragment["* > [".size..fragment.size - 1]
}

test "a label that's just a hidden character prints as its escape" {
  expect word("\u{3000}") == `"\u3000"`
  expect word("\u{200b}") == `"\u200b"`
  expect word("\u{7f}") == `"\u007f"`
  expect word("\u{e0001}") == `"\udb40\udc01"`
}

test "visible characters aren't escaped, and JSON's short escapes are used" {
  expect ["é+1", "日本", "Part 1", "é 1", "a\nb", "*", ""].map(label => word(label))
    == ["é+1", "日本", `"Part 1"`, `"é 1"`, `"a\nb"`, `"*"`, `""`]
}

test "a backslash is escaped only in a label that's quoted anyway" {
  expect word(`a\b`) == `a\b`
  expect word(`a\"`) == `"a\\\""`
}

test "the joiner inside an emoji is escaped" {
  expect word("\u{1f469}\u{200d}\u{1f4bb}") == `"👩\u200d💻"`
}

// This reads Unicode's lists, and not the tests of a character that the package uses.
fn hidden_codes() -> Set<Int> {
  var codes = Set<Int>()
  for name in ["White_Space", "Cc", "Default_Ignorable_Code_Point"] {
    ranges = unicode.property_ranges(name) else panic("no such property")
    for range in ranges.chunks(2) {
      for code in range[0]..=range[1] {
        if code != 0x20 { codes.add(code) }
      }
    }
  }

  codes
}

fn expect_readable(label: Str, hidden: Set<Int>) {
  printed = word(label)
  expect not printed.chars.any(c => hidden.has(Int(c)))
  if label.chars.any(c => hidden.has(Int(c))) {
    expect json.try_decode<Text>(printed) == label
  } else if label.is_empty() or label.chars.any(c => c is ' ' | '*' | '>' | '[' | ']' | '"') {
    expect printed == json.quote(label)
  } else {
    expect printed == label
  }
}

test "every character prints visibly, and reads back" {
  set_time_limit(120s)
  hidden = hidden_codes()
  for code in 0..=0x10_ffff {
    if Char.of(u32(code)) is some(c) { expect_readable("{c}", hidden) }
  }
}

test "any label prints visibly, and reads back" (pieces: List<(Text, u16?)>) {
  hidden = hidden_codes()
  codes = hidden.keys()
  var label = ""
  for (text, pick) in pieces {
    label.add(text)
    if pick is some(at) { label.push_char(Char(u32(codes[at % codes.size]))) }
  }

  expect_readable(label, hidden)
}
