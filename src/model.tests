// Compares the filter with a plain model, which reads the whole contract before it prints anything.
// The model is written from README.md and NOTES.md, and calls none of the program's code.

import ./helpers/driver { printed_by_line }
import ./helpers/samples { english, swedish }
import ./helpers/subsets { subsets }

// The nth heading's own label is hn, so a reference to a heading that isn't there is to an omitted
// one.
type Target = Int where 0 <= it < 10
type Targets = List<Target> where it.size > 0
data Cite { targets: Targets, is_capitalized: Bool = false }
type Kind = appendix | clause | subclause | subsubclause | item | subitem | prose
type Label = own | own_at_end | unlabeled | borrowed(Target)
data Line { kind: Kind, label: Label = :own, cites: List<Cite> = [] }

table Language | heading: Str | clause: Str | clauses: Str | appendix: Str | appendices: Str {
  sv           | "Bilaga"     | "punkt"     | "punkterna"  | "bilaga"      | "bilagorna"
  en           | "Appendix"   | "clause"    | "clauses"    | "Appendix"    | "Appendices"
}

// An appendix's own heading has the count of appendices as its number.
data Entry {
  line: Int,
  label: Int?,
  is_appendix: Bool,
  appendix: Int,
  clause: Text,  // the number of the latest clause, or 0
  item: Text,    // the bracket of the latest item, or (0)
  prefix: Text,
  count: Int,
  last: Text,  // the end of its number, or its last bracket
  is_item: Bool,
  printed: Text,
}

fn Entry.number(self) -> Text { "{@prefix}{@last}" }

// The letters turn over like an odometer's wheels.
fn letter(count: Int) -> Text {
  var wheels = List<u8>()
  for _ in 0..count {
    at = wheels.find_last_where(wheel => wheel != 'z')
    if at is some(turning) { wheels[turning] += 1 } else { wheels.push('a') }
    for later in (at else -1) + 1..wheels.size { wheels[later] = 'a' }
  }

  if count == 0 { "0" } else { wheels.utf8_lossy() }
}

fn numeral(count: Int) -> Text {
  values = [1000, 900, 500, 400, 100, 90, 50, 40, 10, 9, 5, 4, 1]
  signs = "m cm d cd c xc l xl x ix v iv i".words().list()
  var text = "", left = count
  for at, value in values {
    text.add(signs[at].repeat(left / value))
    left %= value
  }

  text
}

fn label_of(line: Line, earlier_headings: Int) -> Int? {
  match line.label {
    :own | :own_at_end => earlier_headings
    :unlabeled => none
    :borrowed(target) => target
  }
}

fn entry_named(label: Int, entries: [Entry]) -> Entry? {
  entries.first_where(entry => entry.label == label)
}

fn source_lines(lines: [Line]) -> List<Text> {
  var source = List<Text>(), headings = 0
  for line in lines {
    start = match line.kind {
      :appendix => "#appendix Rubrik"
      :clause => "# Rubrik"
      :subclause => "## Rubrik"
      :subsubclause => "### Rubrik"
      :item => "#item Rubrik"
      :subitem => "#subitem Rubrik"
      :prose => "Text"
    }

    var cites = "", label = ""
    for cite in line.cites {
      labels = cite.targets.map(target => "h{target}").join(", ")
      cites.add(" se [[{if cite.is_capitalized { "^" } else { "" }}{labels}]]")
    }

    if line.kind is not :prose {
      if label_of(line, headings) is some(name) { label = " \{#h{name}}" }
      headings += 1
    }

    is_at_end = line.label is :own_at_end
    source.push(if is_at_end { "{start}{cites}{label}\n" } else { "{start}{label}{cites}\n" })
  }

  source
}

fn entries_of(lines: [Line], language: Language) -> List<Entry> {
  var entries = List<Entry>(), appendix = 0, a = 0, b = 0, c = 0, depth = 0
  var clause = "0", item = 0, subitem = 0
  space = if language is :sv { " " } else { "" }
  for at, line in lines {
    var prefix = "", count = 0, level = 0, bracket = ""
    match line.kind {
      :appendix => {
        appendix += 1
        a = 0
        b = 0
        c = 0
        count = appendix
      }
      :clause => {
        a += 1
        b = 0
        c = 0
        count = a
        level = 1
      }
      :subclause => {
        b += 1
        c = 0
        prefix = "{a}."
        count = b
        level = 2
      }
      :subsubclause => {
        c += 1
        prefix = "{a}.{b}."
        count = c
        level = 3
      }
      :item => {
        item += 1
        subitem = 0
        prefix = "{clause}{space}"
        count = item
        bracket = "({letter(item)})"
      }
      :subitem => {
        subitem += 1
        prefix = "{clause}{space}({letter(item)})"
        count = subitem
        bracket = "({numeral(subitem)})"
      }
      :prose => continue
    }

    is_item = line.kind is :item | :subitem
    is_appendix = line.kind is :appendix
    last = if is_item { bracket } else { "{count}" }
    var printed = if is_appendix {
      "{language.heading} {count}"
    } else if is_item {
      last
    } else {
      prefix + last
    }

    is_skipped = match line.kind {
      :item => depth == 0
      :subitem => item == 0
      else => level > depth + 1
    }

    if is_skipped { printed.add(" [!!! SKIPPED LEVEL !!!]") }
    if not is_item {
      depth = level
      clause = if is_appendix { "0" } else { prefix + last }
      item = 0
      subitem = 0
    }

    label = label_of(line, entries.size)
    if label is some(name) and entry_named(name, entries) is not none {
      printed.add(" [!!! DUPLICATE LABEL: h{name} !!!]")
    }

    entries.push(Entry {
      line: at,
      label,
      is_appendix,
      appendix,
      clause,
      item: "({letter(item)})",
      prefix,
      count,
      last,
      is_item,
      printed,
    })
  }

  entries
}

fn joined(phrases: [Text], before_last: Str) -> Text {
  var text = ""
  for at, phrase in phrases {
    if at > 0 {
      text.add(if at == phrases.size - 1 { before_last } else { ", " })
    }

    text.add(phrase)
  }

  text
}

// In English, the items of clause 1 have the prefix "1", and its subclauses have "1.".
fn are_siblings(a: Entry, b: Entry) -> Bool { a.prefix == b.prefix }

fn numbers_of(group: [Entry], language: Language) -> Text {
  var phrases = List<Text>(), at = 0
  while at < group.size {
    var size = 1
    while group.get(at + size) is some(next)
        and are_siblings(group[at], next)
        and next.count == group[at].count + size {
      size += 1
    }

    if size < 3 { size = 1 }
    (start, end) = (group[at], group[at + size - 1])
    is_short = start.is_item and at > 0 and are_siblings(group[at - 1], start)
    first = if is_short { start.last } else { start.number() }
    last = if end.is_item { end.last } else { end.number() }
    phrases.push(if size == 1 { first } else { "{first}–{last}" })
    at += size
  }

  joined(phrases, if language is :sv { " och " } else { " and " })
}

fn group_text(group: [Entry], is_bare: Bool, language: Language) -> Text {
  numbers = numbers_of(group, language)
  if group[0].is_appendix {
    return "{if group.size == 1 { language.appendix } else { language.appendices }} {numbers}"
  }

  clauses = "{if group.size == 1 { language.clause } else { language.clauses }} {numbers}"
  if is_bare { return clauses }
  match (language, group[0].appendix) {
    (:sv, 0) => "{clauses} i huvudavtalet"
    (:en, 0) => "{clauses} of the main agreement"
    (:sv, appendix) => "{clauses} i bilaga {appendix}"
    (:en, appendix) => "{clauses} of Appendix {appendix}"
  }
}

fn Entry.is_subitem(self) -> Bool { @prefix.ends_with(")") }

fn Entry.is_under_clause_of(self, other: Entry) -> Bool {
  @is_item and @clause != "0" and @clause == other.clause and @appendix == other.appendix
}

// The brackets of a clause that a reader has to reckon with. `known` has its items and subitems.
fn item_brackets(known: [Entry]) -> List<Text> {
  known.filter(entry => not entry.is_subitem()).map(entry => entry.last)
    + List.filled_by(26, at => "({letter(at + 1)})")
}

fn subitem_brackets(item: Str, known: [Entry]) -> List<Text> {
  come = known.filter(entry => entry.is_subitem() and entry.item == item).map(entry => entry.last)
  is_open = known[known.size - 1].item == item
  come + List.filled_by(if is_open { 26 } else { 0 }, at => "({numeral(at + 1)})")
}

fn could_be_misread(short: [Entry], here: Entry, known: [Entry]) -> Bool {
  var before: Entry? = none, fits_all = here.item != "(0)"
  list = numbers_of(short, :sv).replace(" och", ",").split_text(", ").map(words => "{words}")
  var left = copy short
  for words in list {
    // The entry that these words end with, and the one that follows in the list.
    size = (left.find_where(entry => words.ends_with(entry.last)) else panic("it was cited")) + 1
    (entry, next) = (left[size - 1], left.get(size))
    fits_item = fits_both(words, before?.item else "", known)
    is_settled = entry.is_subitem() and next is some(later) and are_siblings(entry, later)
    if before is some(earlier) and earlier.is_subitem() and fits_item and not is_settled {
      return true
    }

    fits_all = fits_all and fits_both(words, here.item, known)
    before = entry
    left.remove_range(0, size)
  }

  fits_all
}

fn fits_both(words: Str, item: Str, known: [Entry]) -> Bool {
  words.split_text("–").all(bracket => {
    item_brackets(known).has(bracket) and subitem_brackets(item, known).has(bracket)
  })
}

// The entries with what --short leaves of their addresses, or none if they're cited as usual.
fn shortened(cited: [Entry], line: Int, entries: [Entry]) -> List<Entry>? {
  here = try entries.last_where(entry => entry.line <= line)
  if not cited.all(entry => entry.is_under_clause_of(here)) { return none }
  end = max(line, try cited.last()?.line)
  known = entries.filter(entry => entry.is_under_clause_of(here) and entry.line <= end)

  bare = cited.map(entry => Entry { ..entry, prefix: "" })
  is_in_item = cited.all(entry => entry.is_subitem() and entry.item == here.item)
  if is_in_item and here.item != "(0)" and not could_be_misread(bare, here, known) { return bare }

  lettered =
    cited.map(entry => Entry { ..entry, prefix: if entry.is_subitem() { entry.item } else { "" } })

  if could_be_misread(lettered, here, known) { none } else { lettered }
}

// `short_on` is the reference's line, if it may be shortened.
fn reference_text(
  cite: Cite,
  entries: [Entry],
  is_in_appendix: Bool,
  short_on: Int?,
  language: Language,
) -> Text {
  cited = entries.filter(entry => cite.targets.any(target => entry_named(target, entries) == entry))
  short = if short_on is some(line) { shortened(cited, line, entries) } else { none }
  is_bare = short is not none or (not is_in_appendix and cited.all(entry => entry.appendix == 0))
  groups = (short else cited)
    .chunks_by(entry => if entry.is_appendix { -1 } else { entry.appendix })
    .map(group => group_text(group, is_bare, language))

  var words = List<Text>()
  if not cited.is_empty() {
    text = joined(groups, if language is :sv { " samt " } else { ", and " })
    words.push(if cite.is_capitalized { text[..1].upper_ascii() + text[1..] } else { text })
  }

  for target in cite.targets {
    if entry_named(target, entries) is none {
      words.push_unique("[!!! MISSING CLAUSE: h{target} !!!]")
    }
  }

  words.join(" ")
}

// All that should be out once `read_count` lines have been read. One more means the end of input.
fn expected_output(lines: [Line], read_count: Int, is_short: Bool, language: Language) -> Text {
  entries = entries_of(lines, language)
  var text = ""
  for at, line in lines.first_items(read_count) {
    heading = entries.first_where(entry => entry.line == at)
    text.add(if heading is some(entry) { "{entry.printed} Rubrik" } else { "Text" })
    is_in_appendix = lines[..at + 1].any(earlier => earlier.kind is :appendix)
    for cite in line.cites {
      text.add(" se ")
      have_come = cite.targets.all(
        target => entry_named(target, entries) is some(entry) and entry.line < read_count
      )
      if not have_come and read_count <= lines.size { return text }
      short_on = if is_short { some(at) } else { none }
      text.add(reference_text(cite, entries, is_in_appendix, short_on, language))
    }

    text.add("\n")
  }

  text
}

fn expect_same_as_model(lines: [Line], language: Language) {
  for is_short in [false, true] { expect_same_run(lines, is_short, language) }
}

fn expect_same_run(lines: [Line], is_short: Bool, language: Language) {
  wording = if language is :sv { swedish() } else { english() }
  var printed = ""
  for at, step in printed_by_line(source_lines(lines), wording, is_short) {
    printed.add(step)
    expect printed == expected_output(lines, at + 1, is_short, language)
  }
}

test "after every line, just what the model says has come out" (
  lines: List<Line>,
  language: Language,
) {
  expect_same_as_model(lines, language)
}

// Most random contracts cite an omitted clause early on, and then hold all the rest.
test "a contract in which every cited clause exists matches the model after every line" (
  lines: List<Line>,
  language: Language,
) {
  labels = entries_of(lines, language).filter_map(entry => Target.of(try entry.label))
  var whole = copy lines
  for edit line in whole {
    if labels.is_empty() { line.cites.clear() }
    for edit cite in line.cites {
      cite.targets = cite.targets.map(target => labels[target % labels.size])
    }
  }

  expect_same_as_model(whole, language)
}

// Random references seldom cite three neighbors, so this tries every choice of clauses.
test "every list of clauses from one contract matches the model" {
  language = each(Language.all)
  kinds: [Kind] = [
    :clause,
    :clause,
    :subclause,
    :subclause,
    :subclause,
    :clause,
    :appendix,
    :clause,
    :appendix,
    :appendix,
  ]

  expect_every_list_as_model(kinds, language)
}

test "every list of items from one contract matches the model" {
  kinds: [Kind] = each(
    [:clause, :item, :item, :subitem, :subitem, :subitem, :item, :item, :item, :subclause],
    [:item, :clause, :subitem, :item, :subclause, :item, :appendix, :item, :clause, :item],
  )

  expect_every_list_as_model(kinds, each(Language.all))
}

test "a clause with over a hundred items or subitems matches the model" {
  kind = each(Kind.item, Kind.subitem)
  expect_same_as_model(List.filled(110, Line { kind }), :sv)
}

// Random contracts seldom get as far as a ninth item. Here, only the places in `labeled` have
// labels.
test "every short list of brackets that look alike matches the model" {
  kinds = [Kind.clause]
    + List.filled(8, Kind.item)
    + List.filled(6, Kind.subitem)
    + List.filled(16, Kind.item)
  labeled = [8, 9, 12, 13, 14, 15, 16, 28, 30]  // h, its i, iv, v and vi, and then i, j, v and x
  var lines = List<Line>()
  for at, kind in kinds {
    label: Label = if labeled.find(at) is some(target) { :borrowed(target) } else { :unlabeled }
    lines.push(Line { kind, label })
  }

  here = each(0, 1, 8, 10, 15, 30)
  for targets in subsets(first_targets(labeled.size)) {
    lines[here].cites = [Cite { targets }]
    expect_same_run(lines, true, :sv)
  }
}

fn first_targets(count: Size) -> List<Target> { List.filled_by(count, at => Target(at)) }

fn expect_every_list_as_model(kinds: [Kind], language: Language) {
  headings = kinds.map(kind => Line { kind })
  for targets in subsets(first_targets(10).reversed()) {
    citing = Line { kind: :prose, cites: [Cite { targets }] }
    expect_same_as_model([citing] + headings + [citing], language)
  }
}
