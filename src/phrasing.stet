// Puts headings' numbers and references into words.

import unicode
import ./outline { Place }
import ./ranges { Run }
import ./wording { Phrase, Wording }

pub data Citation { runs: List<Run>, is_from_appendix: Bool = false, is_capitalized: Bool = false }

// A citation is worded in groups, one for each stretch of runs that have the same scope.
type Scope = main_clauses | appendix_clauses(Int) | whole_appendices

fn scope_of(run: Run) -> Scope {
  appendix = run.parent.first() else return :whole_appendices
  if appendix == 0 { :main_clauses } else { :appendix_clauses(appendix) }
}

// What's printed as a place's number: 4.2 for a clause, wherever it is, and 1 for appendix 1.
pub spec fn digits(place: [Int]) -> [u8] {
  claim result == place[if place.size <= 1 { 0 } else { 1 }..].map(n => signed_decimal(n)).join(".")

  last = place.last() else return []
  if place.size <= 2 { return signed_decimal(last) }
  digits(place[..place.size - 1]) + "." + signed_decimal(last)
}

// Within one part of the contract, a printed number can only mean one clause.
pub proof fn digits_differ(a: [Int], b: [Int]) {
  require a.size >= 2, b.size >= 2, a[0] == b[0]

  claim if a != b { digits(a) != digits(b) }
}

pub spec fn heading_words(place: [Int], wording: Wording) -> [u8] {
  if place.size == 1 { wording.filled(:appendix_heading, [digits(place)]) } else { digits(place) }
}

// Headings and references both get their digits here, so that they can't differ.
fn number_text(place: [Int]) -> Text {
  claim result == digits(place)

  shown = if place.size == 1 { place } else { place[1..] }
  shown.map(number => "{number}").join(".")
}

pub fn heading_text(place: Place, wording: Wording) -> Text {
  claim result == heading_words(place, wording)
  claim result.contains(digits(place))

  number = number_text(place)
  proof wording.shows_value(:appendix_heading, [number], 0)
  if place.size == 1 { wording.fill(:appendix_heading, [number]) } else { number }
}

// Returns an empty text if nothing is cited.
pub fn citation_text(citation: Citation, wording: Wording) -> Text {
  // A bare number always means the main agreement. It's only left bare where no appendix is in
  // sight, since a reader could take it for that appendix's clause.
  names_main =
    citation.is_from_appendix or citation.runs.any(run => scope_of(run) is not :main_clauses)

  groups = citation.runs.chunks_by(scope_of).map(runs => group_text(runs, names_main, wording))
  text = list_text(groups, :last_group, wording)
  if citation.is_capitalized { capitalized(text) } else { text }
}

fn group_text(runs: [Run], names_main: Bool, wording: Wording) -> Text {
  numbers = list_text(runs.flat_map(run => run_items(run, wording)), :last_number, wording)
  is_single = runs.size == 1 and runs[0].first == runs[0].last
  clauses = wording.fill(if is_single { :clause } else { :clauses }, [numbers])
  match scope_of(runs[0]) {
    :main_clauses => if names_main { wording.fill(:in_main, [clauses]) } else { clauses }
    :appendix_clauses(appendix) => wording.fill(:in_appendix, [clauses, number_text([appendix])])
    :whole_appendices => wording.fill(if is_single { :appendix } else { :appendices }, [numbers])
  }
}

// It takes three neighbors to make a range.
fn run_items(run: Run, wording: Wording) -> List<Text> {
  first = number_text(run.parent + [run.first])
  last = number_text(run.parent + [run.last])
  match run.last - run.first {
    0 => [first]
    1 => [first, last]
    else => [wording.fill(:range, [first, last])]
  }
}

fn list_text(items: [Text], ending: Phrase, wording: Wording) -> Text {
  if items.size < 2 { return items.join("") }
  wording.fill(ending, [items[..items.size - 1].join(", "), items[items.size - 1]])
}

fn capitalized(text: Str) -> Text {
  (first, size) = text.decode_char(0) else return ""
  "{unicode.title_char(first)}{text[size..]}"
}
