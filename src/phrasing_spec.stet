// What headings and references have to say. Only claims use this, and it has to stay apart from the
// code that it checks.

part of phrasing

// What's printed as a place's number: 4.2 for a clause, wherever it is, and 1 for appendix 1.
pub spec fn digits(place: [Int]) -> [u8] {
  claim result == place[if place.size <= 1 { 0 } else { 1 }..].map(n => signed_decimal(n)).join(".")

  last = place.last() else return []
  if place.size <= 2 { return signed_decimal(last) }
  digits(place[..place.size - 1]) + "." + signed_decimal(last)
}

// Within one part of the contract, a printed number can only mean one clause.
pub proof fn digits_differ(a: [Int], b: [Int]) {
  require a.size >= 2, b.size >= 2, a[0] == b[0]

  claim if a != b { digits(a) != digits(b) }
}

// What's printed on a heading or an item itself: 4.2, (b) or (ii).
spec fn own_words(place: [Int]) -> [u8] {
  counts = counts_of(place)
  if counts.size == 0 { return digits(place) }
  if counts.size == 1 { item_words(counts[0]) } else { subitem_words(counts[1]) }
}

// The number that an item is cited under, which is 0 if it has no clause.
pub spec fn clause_digits(heading: [Int]) -> [u8] {
  if heading.size < 2 { "0" } else { digits(heading) }
}

spec fn address_words(place: [Int], left_out: LeftOut, wording: Wording) -> [u8] {
  if counts_of(place).size == 0 { return digits(place) }
  brackets = bracket_words(counts_of(place))
  match left_out {
    :nothing => wording.filled(:item, [clause_digits(heading_of(place)), brackets])
    :clause => brackets
    :clause_and_item => own_words(place)
  }
}

pub spec fn heading_words(place: [Int], wording: Wording) -> [u8] {
  number = own_words(place)
  if place.size == 1 { wording.filled(:appendix_heading, [number]) } else { number }
}

// All that a reference says.
pub spec fn reference_words(citation: Citation, wording: Wording) -> [u8] {
  words = citation_words(citation, wording)
  if citation.is_capitalized { with_capital(words) } else { words }
}

spec fn with_capital(words: [u8]) -> [u8] {
  if words.size == 0 or not utf8_whole(words, 0) { return words }
  utf8_of(unicode.title_char_spec(utf8_point(words, 0))) + words[utf8_width(words[0])..]
}

// A table may start a phrase with its number. Nothing calls this, but README.md's "References"
// rests on it for a reference that starts a sentence, since `reference_shows_run` leaves out the
// capital.
pub proof fn capital_keeps_digits(words: [u8]) {
  claim if words.first() is some('0'..='9') { with_capital(words) == words }
}

spec fn citation_words(citation: Citation, wording: Wording) -> [u8] {
  groups = citation.runs.chunks_by(scope_of)
  names_main = could_be_mistaken(citation)
  entries = groups.map(group => group_words(group, names_main, citation.left_out, wording))
  listed(entries, :last_group, wording)
}

// Whether a bare number could be taken for an appendix's clause.
spec fn could_be_mistaken(citation: Citation) -> Bool {
  citation.is_from_appendix or any run in citation.runs { run.parent.first() != 0 }
}

spec fn group_words(
  group: [Run],
  names_main: Bool,
  left_out: LeftOut,
  wording: Wording,
) -> List<u8> {
  run = group.first() else return []
  numbers = group_numbers(group, left_out, wording)
  is_plural = group.size > 1 or run.first < run.last
  clauses = wording.filled(if is_plural { :clauses } else { :clause }, [numbers])
  if left_out is not :nothing { return clauses }
  appendix = run.parent.first()
    else return wording.filled(if is_plural { :appendices } else { :appendix }, [numbers])
  if appendix != 0 {
    return wording.filled(:in_appendix, [clauses, digits([appendix])])
  }

  if names_main { wording.filled(:in_main, [clauses]) } else { clauses }
}

spec fn group_numbers(group: [Run], left_out: LeftOut, wording: Wording) -> List<u8> {
  listed(group_entries(group, left_out, wording), :last_number, wording)
}

spec fn group_entries(group: [Run], left_out: LeftOut, wording: Wording) -> List<List<u8>> {
  run = group.last() else return []
  earlier = group[..group.size - 1]
  follows_sibling = earlier.last() is some(before) and before.parent == run.parent
  group_entries(earlier, left_out, wording) + run_words(run, follows_sibling, left_out, wording)
}

spec fn start_words(run: Run, follows_sibling: Bool, left_out: LeftOut, wording: Wording) -> [u8] {
  if follows_sibling {
    own_words(first_place(run))
  } else {
    address_words(first_place(run), left_out, wording)
  }
}

spec fn run_words(
  run: Run,
  follows_sibling: Bool,
  left_out: LeftOut,
  wording: Wording,
) -> List<List<u8>> {
  ends: List<List<u8>> = [
    start_words(run, follows_sibling, left_out, wording),
    own_words(last_place(run)),
  ]
  count = run.last - run.first + 1
  if count >= 3 { [wording.filled(:range, ends)] } else { ends[..count] }
}

spec fn listed(entries: [[u8]], ending: Phrase, wording: Wording) -> List<u8> {
  last = entries.last() else return []
  if entries.size == 1 { return last }
  wording.filled(ending, [entries[..entries.size - 1].join(", "), last])
}

// What a reader has to find in a reference, whatever the table's words are.

spec data Words { bytes: List<u8> }

// Both ends of the run are there, and as a range if any clause lies between them. An item's range
// may start with its whole address.
spec fn shows_numbers(words: [u8], run: Run, left_out: LeftOut, wording: Wording) -> Bool {
  first = own_words(first_place(run))
  last = own_words(last_place(run))
  words.contains(first)
    and words.contains(last)
    and if run.first + 1 < run.last {
      words.contains(wording.filled(:range, [first, last]))
        or words.contains(wording.filled(:range, [
          address_words(first_place(run), left_out, wording),
          last,
        ]))
    }
}

// The numbers are inside the phrase that says which part of the contract the run is in.
spec fn says_where(words: [u8], numbers: [u8], run: Run, wording: Wording) -> Bool {
  match run.parent.first() {
    none => words.contains(wording.filled(:appendix, [numbers]))
      or words.contains(wording.filled(:appendices, [numbers]))
    some(0) => words.contains(wording.filled(:in_main, [numbers]))
    some(appendix) =>
      words.contains(wording.filled(:in_appendix, [numbers, signed_decimal(appendix)]))
  }
}

// A reference shows both ends of each run, and says which part of the contract the run is in
// wherever that could be mistaken. Nothing calls this, but README.md's "References" and "Lists"
// rest on it.
pub proof fn reference_shows_run(citation: Citation, wording: Wording, run: Run) {
  require citation.runs.has(run)

  spec words = citation_words(citation, wording)
  spec left_out = citation.left_out
  claim shows_numbers(words, run, left_out, wording)
  claim if left_out is :nothing and could_be_mistaken(citation) {
    any numbers: Words {
      shows_numbers(numbers.bytes, run, left_out, wording)
        and says_where(words, numbers.bytes, run, wording)
    }
  }

  names_main = could_be_mistaken(citation)
  groups = citation.runs.chunks_by(scope_of)
  run_is_in_group(citation.runs, run)
  if groups.find_where(group => is_in_group(run, group)) is some(at) {
    entries = groups.map(group => group_words(group, names_main, left_out, wording))
    list_contains(entries, :last_group, wording, at)
    group_shows_run(words, groups[at], names_main, left_out, wording, run)
  }
}
