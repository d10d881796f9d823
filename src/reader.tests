// Reads the output as a person would, who sees only the finished text and not where one part of it
// ends and the next begins. The claims are about one part at a time, so they don't cover this.

import ./helpers/addresses { in_full, label_for, letters, line_for, named_by, numerals, spanned }
import ./helpers/driver { printed }
import ./helpers/samples { swedish }
import ./helpers/subsets { subsets }

// Each way to read the rest of a short list, after the addresses in `named`. A lone bracket may be
// an item, or a sibling of the address before it.
fn short_readings(list: [Str], named: [Text], all: [Text]) -> List<List<Text>> {
  written = list.first() else return [named]
  (start, end) = written.cut_text("–")
  var firsts: List<Text> = ["1{start}"]
  if start.count("(") == 1 and named.last() is some(before) {
    firsts.push_unique(in_full(start, before))
  }

  firsts.flat_map(first => {
    more = spanned(first, in_full(end else first, first), all)
    if more.is_empty() { [] } else { short_readings(list[1..], named + more, all) }
  })
}

// All that a reader could take a reference in clause 1 to name, if it stands after `here`.
fn readings(reference: Str, here: Str, all: [Text]) -> List<List<Text>> {
  text = (reference.cut(' ').1 else "").replace(" och ", ",").replace(" ", "")
  if not text.starts_with("(") { return [named_by(reference, all)] }
  list = text.split(',').list()
  var found = short_readings(list, [], all)

  // It may name only subitems of the item that it stands in.
  if here.has('(') {
    item = "{here.cut(')').0})"
    spans = list.map(written => {
      (start, end) = written.cut_text("–")
      spanned(item + start, item + (end else start), all)
    })

    if spans.all(span => not span.is_empty()) { found.push(spans.flat_map(span => span)) }
  }

  found
}

// One clause, with the items (a) to (x), and as many subitems in each as the counts say in turn.
fn clause_with(subitem_counts: [Int]) -> List<Text> {
  signs = "{numerals} vi vii viii ix x xi".words().map(word => "{word}")
  var all: List<Text> = ["1"]
  for at, letter in letters.words().list() {
    all.push("1({letter})")
    for sign in signs[..subitem_counts[at % subitem_counts.size]] {
      all.push("1({letter})({sign})")
    }
  }

  all
}

fn expect_one_reading(lists: [List<Text>], here: Int, all: [Text]) {
  lines = all.map(address => line_for(address))
  references = lists.map(cited => "[[{cited.map(address => label_for(address)).join(", ")}]]\n")
  output = printed(lines[..here + 1] + references + lines[here + 1..], swedish(), is_short: true)
  expect not output.has_mistake
  written = output.text.lines()[here + 1..]
  for at, cited in lists {
    expect (all[here], written[at], readings(written[at], all[here], all))
      == (all[here], written[at], [all.filter(address => cited.has(address))])
  }
}

type SubitemCount = Int where 0 <= it <= 11
type SubitemCounts = List<SubitemCount> where it.size > 0

test "a short reference can be read in just one way" (
  counts: SubitemCounts,
  here: Size,
  steps: List<u8>,
) {
  all = clause_with(counts.map(count => count))
  var lists = List<List<Text>>()
  for first in 0..all.size {
    var at = first, cited: List<Text> = [all[at]]
    for step in steps.first_items(first % 4) {
      at = (at + Int(step % 8)) % all.size
      cited.push(all[at])
    }

    lists.push(cited)
  }

  expect_one_reading(lists, here % all.size, all)
}

test "so it can in every list of brackets that look alike, wherever it stands" {
  all = clause_with([0, 0, 0, 0, 0, 0, 4, 10, 1, 0, 0, 0])
  here = each("1", "1(a)", "1(g)", "1(h)", "1(h)(ii)", "1(i)", "1(i)(i)", "1(j)", "1(t)", "1(x)")
  choices = "1(g)(i) 1(h)(i) 1(h)(iv) 1(h)(v) 1(h)(x) 1(i) 1(v) 1(w) 1(x)"
  lists = subsets(choices.words().map(word => "{word}"))
    + [spanned("1(h)(i)", "1(h)(v)", all), spanned("1(i)", "1(v)", all)]
  expect_one_reading(lists, all.find(here) else panic("it's in the clause"), all)
}
