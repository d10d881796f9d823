import ./brackets { item_text, subitem_text }
import ./helpers/driver { printed_in_batches }
import ./helpers/samples { swedish }

// Words a short reference in a clause whose items have these numbers of subitems. Labels are like h
// and h.iv, and the reference stands straight after the one called `here`, which is 1 for the
// clause.
fn worded(labels: Str, here: Str, subitem_totals: [Int]) -> Text {
  var headings: List<(Text, Text)> = [("#", "1")]
  for at, total in subitem_totals {
    item = item_text(at + 1).trim_chars(parentheses)
    headings.push(("#item", item))
    for subitem in 1..=total {
      headings.push(("#subitem", "{item}.{subitem_text(subitem).trim_chars(parentheses)}"))
    }
  }

  var lines = headings.map(((start, label)) => "{start} \{#{label}}\n")
  at = (headings.find_where(((_, label)) => label == here) else panic("it's in the clause")) + 1
  lines.insert(at, "[[{labels}]]\n")

  // The whole clause is read before the reference is worded, and the input is still open.
  printed_in_batches([lines, []], swedish(), is_short: true)[0].text.lines()[at]
}

const parentheses = ascii_set("()")

// The items go from (a) to (x). Item (b) has two subitems, and (h) has six.
const long_clause: List<Int> = [0, 2, 0, 0, 0, 0, 0, 6] + List.filled(16, 0)

test "with --short, the ninth item and a first subitem don't both become (i)" {
  here = each("h", "h.i", "h.vi")
  expect worded("i", here, long_clause) == "punkt 1 (i)"
  expect worded("h.i", here, long_clause) == "punkt (h)(i)"
}

test "a short reference isn't a bare (i) if its lookalike may still come" {
  expect worded("a.i", "a.i", [1]) == "punkt (a)(i)"
  expect worded("i", "j", long_clause) == "punkt 1 (i)"
}

test "the ninth item is a bare (i) where there can't be a subitem (i)" {
  expect worded("i", each("1", "a", "g"), long_clause) == "punkt (i)"
  expect worded("v", "b", long_clause) == "punkt (v)"
}

test "one bracket that can't be mistaken settles a short list" {
  expect worded("h.i, h.ii", "h", long_clause) == "punkterna (i) och (ii)"
  expect worded("h.i, h.ii, h.iii", "h", long_clause) == "punkterna (i)–(iii)"
  expect worded("h, i", "h", long_clause) == "punkterna (h) och (i)"
  expect worded("i, j, k", "h", long_clause) == "punkterna (i)–(k)"
  expect worded("h.i, h.v, h.vi", "a", long_clause) == "punkterna (h)(i), (v) och (vi)"
  expect worded("h.i, h.ii, h.iii, h.iv, h.v", "h", long_clause) == "punkterna (h)(i)–(v)"
}

test "a bracket after a subitem isn't left to be either its sibling or an item" {
  here = each("1", "a", "x")
  expect worded("h.iv, h.v", here, long_clause) == "punkterna 1 (h)(iv) och (v)"
  expect worded("h.iv, v", here, long_clause) == "punkterna 1 (h)(iv) och 1 (v)"
  expect worded("h.iv, i, j", here, long_clause) == "punkterna 1 (h)(iv), 1 (i) och (j)"
  expect worded("h.iv, x", here, long_clause) == "punkterna (h)(iv) och (x)"
  expect worded("b.ii, c", here, long_clause) == "punkterna (b)(ii) och (c)"
}

test "(c) and (ii) are only in doubt once the subitems or the items have got that far" {
  expect worded("c", "d.xcix", [0, 0, 0, 99]) == "punkt (c)"
  expect worded("c", "d.c", [0, 0, 0, 100]) == "punkt 1 (c)"
  expect worded("c", "a", [100, 0, 0]) == "punkt 1 (c)"
  expect worded("d.c", "d.c", [0, 0, 0, 100]) == "punkt (d)(c)"
  expect worded("ih.ii", "ih", List.filled(242, 2)) == "punkt (ii)"
  expect worded("ii.ii", "ii", List.filled(243, 2)) == "punkt (ii)(ii)"
  expect worded("ii", "a", List.filled(243, 2)) == "punkt 1 (ii)"
}
