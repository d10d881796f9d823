// Reads the output as a person would, who sees only the finished text and not where one part of it
// ends and the next begins. The claims are about one part at a time, so they don't cover this.

import ./helpers/driver { printed }
import ./helpers/reader { headings, numbers_in }
import ./helpers/samples { english, swedish }
import ./helpers/subsets { subsets }
import ./wording { Wording }

type Name = a | b | c | d | e | f | omitted | also_omitted
type Names = List<Name> where it.size > 0

test "citing labels again in a list changes nothing" (names: Names, picks: List<Size>) {
  once = names.map(name => name.name).join(", ")
  again = picks.map(pick => ", {names[pick % names.size].name}").join("")
  expect printed(["[[{once}{again}]]\n"] + headings, swedish())
    == printed(["[[{once}]]\n"] + headings, swedish())
}

// What a reader may take a reference to name, such as "2" for an appendix and "2:1" for its clause.
// The main agreement is 0. They carry "clause 1 of" on until a comma, "samt" or a new clause ends
// it.
fn parts_named_by(reference: Str) -> List<Text> {
  var named = List<Text>(), clauses = List<Int>(), is_at_clauses = false
  for word in reference.replace("huvudavtalet", "0").replace("main agreement", "0").words() {
    if word is "punkt" | "punkterna" | "clause" | "clauses" | "samt" { clauses.clear() }
    if word is "punkt" | "punkterna" | "clause" | "clauses" { is_at_clauses = true }
    if word is "i" | "of" { is_at_clauses = false }
    ends = numbers_in(word).filter_map(number => number.to_int())
    (some(first), some(last)) = (ends.first(), ends.last()) else continue
    for number in first..=last {
      if is_at_clauses {
        clauses.push(number)
      } else if clauses.is_empty() {
        named.push("{number}")
      } else {
        named.append(clauses.map(clause => "{number}:{clause}"))
      }
    }

    if word.ends_with(",") and not is_at_clauses { clauses.clear() }
  }

  named
}

test "a reader can tell a whole appendix from its clause, in every list" {
  wording = each(swedish(), english())
  all = "0:1 0:2 0:3 1 1:1 1:2 2 2:1 2:2 3 3:1 4".words().map(word => "{word}")
  lines = all.map(part => "{if part.has(':') { "#" } else { "#appendix" }} \{#{part}}\n")
  for cited in subsets(all) {
    reference = printed(lines + ["[[{cited.join(", ")}]]"], wording).text.lines()[all.size]
    expect (reference, parts_named_by(reference)) == (reference, cited)
  }
}

const letters = "a b c d e f g h i j k l m n o p q r s t u v w x"
const numerals = "i ii iii iv v"

// The addresses of a contract in which the items (i) and (v) look like subitems.
fn addresses() -> List<Text> {
  var all = List<Text>()
  for clause in ["1", "1.1"] {
    all.push(clause)
    for letter in letters.words() {
      all.push("{clause}({letter})")
      if letter is not "h" | "i" | "u" { continue }
      for numeral in numerals.words() { all.push("{clause}({letter})({numeral})") }
    }
  }

  all
}

fn label_for(address: Str) -> Text { address.replace("(", ":").replace(")", "") }

fn line_for(address: Str) -> Text {
  start = match address.count("(") {
    0 => "#".repeat(address.count(".") + 1)
    1 => "#item"
    else => "#subitem"
  }

  "{start} \{#{label_for(address)}}\n"
}

// A reader takes a bracket that stands alone to replace the last one of the address before it.
fn in_full(written: Str, before: Str) -> Text {
  if written.starts_with("(") { before.cut_last('(').0 + written } else { written }
}

// The addresses from first to last, or an empty list if there's no such range.
fn spanned(first: Str, last: Str, all: [Text]) -> List<Text> {
  (some(from), some(to)) = (all.find(first), all.find(last)) else return []
  if from > to { return [] }
  all[from..to + 1].filter(address => address.count("(") == first.count("("))
}

// The addresses that a reader takes a reference to name.
fn named_by(reference: Str, all: [Text]) -> List<Text> {
  list = (reference.cut(' ').1 else "").replace(" och ", ",").replace(" and ", ",").replace(" ", "")
  var named = List<Text>()
  for written in list.split(',') {
    (start, end) = written.cut_text("–")
    first = in_full(start, named.last() else "")
    more = spanned(first, in_full(end else first, first), all)
    if more.is_empty() { return [] }
    named.append(more)
  }

  named
}

fn expect_items_read_rightly(cited: [Text], wording: Wording) {
  all = addresses()
  reference = "[[{cited.map(address => label_for(address)).join(", ")}]]\n"
  output = printed([reference] + all.map(address => line_for(address)), wording)
  expect not output.has_mistake
  expect named_by(output.text.cut('\n').0, all) == all.filter(address => cited.has(address))
}

test "a reader can tell just which items a reference names" (first: Size, steps: List<u8>) {
  // Short steps make ranges, and lists that cross from one level to another.
  all = addresses()
  var at = first % all.size, cited: List<Text> = [all[at]]
  for step in steps {
    at = (at + Int(step % 4)) % all.size
    cited.push(all[at])
  }

  expect_items_read_rightly(cited, each(swedish(), english()))
}

test "so they can in every list of items that look like subitems" {
  wording = each(swedish(), english())
  choices = each(
    "1(g) 1(h) 1(h)(i) 1(h)(ii) 1(h)(iii) 1(i) 1(i)(i) 1(j) 1.1(i)",
    "1 1(t) 1(u) 1(u)(iii) 1(u)(iv) 1(u)(v) 1(v) 1(w) 1.1",
  )
    .words()
    .map(word => "{word}")
  for cited in subsets(choices) { expect_items_read_rightly(cited, wording) }
}

// Each way to read the rest of a short list, after the addresses in `named`. A lone bracket may be
// an item, or a sibling of the address before it.
fn short_readings(list: [Str], named: [Text], all: [Text]) -> List<List<Text>> {
  written = list.first() else return [named]
  (start, end) = written.cut_text("–")
  var firsts: List<Text> = ["1{start}"]
  if start.count("(") == 1 and named.last() is some(before) {
    firsts.push_unique(in_full(start, before))
  }

  firsts.flat_map(first => {
    more = spanned(first, in_full(end else first, first), all)
    if more.is_empty() { [] } else { short_readings(list[1..], named + more, all) }
  })
}

// All that a reader could take a reference in clause 1 to name, if it stands after `here`.
fn readings(reference: Str, here: Str, all: [Text]) -> List<List<Text>> {
  text = (reference.cut(' ').1 else "").replace(" och ", ",").replace(" ", "")
  if not text.starts_with("(") { return [named_by(reference, all)] }
  list = text.split(',').list()
  var found = short_readings(list, [], all)

  // It may name only subitems of the item that it stands in.
  if here.has('(') {
    item = "{here.cut(')').0})"
    spans = list.map(written => {
      (start, end) = written.cut_text("–")
      spanned(item + start, item + (end else start), all)
    })

    if spans.all(span => not span.is_empty()) { found.push(spans.flat_map(span => span)) }
  }

  found
}

// One clause, with the items (a) to (x), and as many subitems in each as the counts say in turn.
fn clause_with(subitem_counts: [Int]) -> List<Text> {
  signs = "{numerals} vi vii viii ix x xi".words().map(word => "{word}")
  var all: List<Text> = ["1"]
  for at, letter in letters.words().list() {
    all.push("1({letter})")
    for sign in signs[..subitem_counts[at % subitem_counts.size]] {
      all.push("1({letter})({sign})")
    }
  }

  all
}

fn expect_one_reading(lists: [List<Text>], here: Int, all: [Text]) {
  lines = all.map(address => line_for(address))
  references = lists.map(cited => "[[{cited.map(address => label_for(address)).join(", ")}]]\n")
  output = printed(lines[..here + 1] + references + lines[here + 1..], swedish(), is_short: true)
  expect not output.has_mistake
  written = output.text.lines()[here + 1..]
  for at, cited in lists {
    expect (all[here], written[at], readings(written[at], all[here], all))
      == (all[here], written[at], [all.filter(address => cited.has(address))])
  }
}

type SubitemCount = Int where 0 <= it <= 11
type SubitemCounts = List<SubitemCount> where it.size > 0

test "a short reference can be read in just one way" (
  counts: SubitemCounts,
  here: Size,
  steps: List<u8>,
) {
  all = clause_with(counts.map(count => count))
  var lists = List<List<Text>>()
  for first in 0..all.size {
    var at = first, cited: List<Text> = [all[at]]
    for step in steps.first_items(first % 4) {
      at = (at + Int(step % 8)) % all.size
      cited.push(all[at])
    }

    lists.push(cited)
  }

  expect_one_reading(lists, here % all.size, all)
}

test "so it can in every list of brackets that look alike, wherever it stands" {
  all = clause_with([0, 0, 0, 0, 0, 0, 4, 10, 1, 0, 0, 0])
  here = each("1", "1(a)", "1(g)", "1(h)", "1(h)(ii)", "1(i)", "1(i)(i)", "1(j)", "1(t)", "1(x)")
  choices = "1(g)(i) 1(h)(i) 1(h)(iv) 1(h)(v) 1(h)(x) 1(i) 1(v) 1(w) 1(x)"
  lists = subsets(choices.words().map(word => "{word}"))
    + [spanned("1(h)(i)", "1(h)(v)", all), spanned("1(i)", "1(v)", all)]
  expect_one_reading(lists, all.find(here) else panic("it's in the clause"), all)
}
