// Puts headings' numbers and references into words.

part phrasing_spec, proofs/phrasing

import unicode
import ./brackets { bracket_words, item_text, item_words, subitem_text, subitem_words }
import ./nearby { LeftOut }
import ./outline { Place, address_of, counts_of, heading_of, is_appendix, shown_numbers }
import ./proofs/text { contains_sides, join_contains }
import ./ranges { Run, first_place, last_place }
import ./wording { Phrase, Wording }

pub data Citation {
  runs: List<Run>,
  left_out: LeftOut = :nothing,
  is_from_appendix: Bool = false,
  is_capitalized: Bool = false,
}

// A citation is worded in groups, one for each stretch of runs that have the same scope.
type Scope = main_clauses | appendix_clauses(Int) | whole_appendices

fn scope_of(run: Run) -> Scope {
  appendix = run.parent.first() else return :whole_appendices
  if appendix == 0 { :main_clauses } else { :appendix_clauses(appendix) }
}

// Headings and references both get their digits here, so that they can't differ.
fn number_text(place: [Int]) -> Text {
  claim result == digits(place)

  shown_numbers(place).map(number => "{number}").join(".")
}

// What a heading or an item shows of its place. An item shows only its last bracket.
fn own_text(place: [Int]) -> Text {
  claim result == own_words(place)

  address = address_of(place)
  if address.subitem is some(subitem) { return subitem_text(subitem) }
  if address.item is some(item) { item_text(item) } else { number_text(place) }
}

// A clause's number, with all the brackets of an item or a subitem, less what's left out.
fn address_text(place: [Int], left_out: LeftOut, wording: Wording) -> Text {
  claim result == address_words(place, left_out, wording)

  if left_out is :clause_and_item { return own_text(place) }
  address = address_of(place)
  item = address.item else return number_text(place)
  var brackets = item_text(item)
  if address.subitem is some(subitem) { brackets.add(subitem_text(subitem)) }
  if left_out is :clause { return brackets }

  // An item that has no clause is cited under 0, and not under its appendix's number.
  clause = if address.has_clause() { number_text(address.heading) } else { "0" }
  wording.fill(:item, [clause, brackets])
}

pub fn heading_text(place: Place, wording: Wording) -> Text {
  claim result == heading_words(place, wording)
  claim result.contains(own_words(place))

  number = own_text(place)
  proof wording.shows_value(:appendix_heading, [number], 0)
  if is_appendix(place) { wording.fill(:appendix_heading, [number]) } else { number }
}

// Returns an empty text if nothing is cited.
pub fn citation_text(citation: Citation, wording: Wording) -> Text {
  claim result == reference_words(citation, wording)

  // A bare number always means the main agreement. It's only left bare where no appendix is in
  // sight, since a reader could take it for that appendix's clause.
  names_main =
    citation.is_from_appendix or citation.runs.any(run => scope_of(run) is not :main_clauses)

  groups = citation.runs.chunks_by(scope_of)
    .map(runs => group_text(runs, names_main, citation.left_out, wording))
  text = list_text(groups, :last_group, wording)
  if citation.is_capitalized { capitalized(text) } else { text }
}

fn group_text(runs: [Run], names_main: Bool, left_out: LeftOut, wording: Wording) -> Text {
  require not runs.is_empty()

  claim result == group_words(runs, names_main, left_out, wording)

  var entries = List<Text>()
  for at, run in runs {
    invariant entries == group_entries(runs[..at], left_out, wording)

    follows_sibling = at > 0 and runs[at - 1].parent == run.parent
    entries.append(run_entries(run, follows_sibling, left_out, wording))
  }

  numbers = list_text(entries, :last_number, wording)
  is_single = runs.size == 1 and runs[0].first == runs[0].last
  clauses = wording.fill(if is_single { :clause } else { :clauses }, [numbers])
  if left_out is not :nothing { return clauses }
  match scope_of(runs[0]) {
    :main_clauses => if names_main { wording.fill(:in_main, [clauses]) } else { clauses }
    :appendix_clauses(appendix) => wording.fill(:in_appendix, [clauses, number_text([appendix])])
    :whole_appendices => wording.fill(if is_single { :appendix } else { :appendices }, [numbers])
  }
}

// It takes three neighbors to make a range. After a sibling, an item's last bracket is enough.
fn run_entries(run: Run, follows_sibling: Bool, left_out: LeftOut, wording: Wording) -> List<Text> {
  claim result == run_words(run, follows_sibling, left_out, wording)

  start = run.parent + [run.first]
  first = if follows_sibling { own_text(start) } else { address_text(start, left_out, wording) }
  last = own_text(run.parent + [run.last])
  match run.last - run.first {
    0 => [first]
    1 => [first, last]
    else => [wording.fill(:range, [first, last])]
  }
}

fn list_text(entries: [Text], ending: Phrase, wording: Wording) -> Text {
  claim result == listed(entries, ending, wording)

  if entries.size < 2 { return entries.join("") }
  wording.fill(ending, [entries[..entries.size - 1].join(", "), entries[entries.size - 1]])
}

fn capitalized(text: Str) -> Text {
  claim result == with_capital(text)

  (first, size) = text.decode_char(0) else return ""
  prove utf8_whole(text, 0) and size == utf8_width(text[0])
  prove "{unicode.title_char(first)}" == utf8_of(unicode.title_char_spec(Int(first)))
  prove Int(first) == utf8_point(text, 0)
  "{unicode.title_char(first)}{text[size..]}"
}
