// Reads one language's phrases from the firm's wording table.

import csv
import ./proofs/text { flat_map_contains }
import ./seams

pub type Phrase =
  | clause
  | clauses
  | appendix
  | appendices
  | appendix_heading
  | in_main
  | in_appendix
  | range
  | last_number
  | last_group
  | item

// The placeholders that a phrase has, in the order that `fill` takes their values.
fn Phrase.slots(self) -> List<Text> {
  match self {
    :clause | :appendix | :appendix_heading => ["number"]
    :clauses | :appendices => ["numbers"]
    :in_main => ["clauses"]
    :in_appendix => ["clauses", "number"]
    :range => ["first", "last"]
    :last_number | :last_group => ["others", "last"]
    :item => ["number", "item"]
  }
}

// How a phrase's row is checked.
data RowRules {
  default_cell: Text? = none,  // what a table without the row gets, if it may be left out
  is_order_fixed: Bool = false,
  may_slots_touch: Bool = false,
}

// Only the row `item` is special. Older tables don't have it. Its brackets come after the number,
// since a list may go on with more of them, and a bracket can't run into a digit.
fn Phrase.row_rules(self) -> RowRules {
  if self is not :item { return RowRules {} }
  RowRules { default_cell: "\{number} \{item}", is_order_fixed: true, may_slots_touch: true }
}

type Part = words(Text) | slot(Size)

pub type Wording { templates: Map<Phrase, List<Part>> }
  // No phrase can lose a number that it's given, or show it twice.
  claim every phrase: Phrase {
    @templates.get(phrase) is some(parts) and has_each_slot_once(parts, phrase.slots().size)
  }

spec fn has_each_slot_once(parts: [Part], slot_count: Int) -> Bool {
  (every slot in 0..slot_count { parts.count(part => part is :slot(at) and at == slot) == 1 })
    and every part in parts {
      if part is :slot(at) { at < slot_count }
    }
}

pub type TableError { pub message: Text }

fn invalid(message: Str) -> TableError { TableError { message } }

pub fn Wording.parse(text: Str, language: Str) -> Wording {
  rows = csv.rows(text, csv.guess_separator(text)) catch e { fail invalid("{e}") }
  header = rows.first() else fail invalid("the table is empty")
  column = language_column(header, language)

  var templates = Map<Phrase, List<Part>>()
  for row in rows[1..] {
    invariant every phrase, parts in templates { has_each_slot_once(parts, phrase.slots().size) }

    if row.all(cell => cell.is_blank()) { continue }
    phrase = row_phrase(row, header, templates)
    templates[phrase] = read_cell(row[column], phrase, language)
  }

  for at, phrase in Phrase.all {
    invariant every done in Phrase.all[..at] { templates.has(done) }
    invariant every done, parts in templates { has_each_slot_once(parts, done.slots().size) }

    if not templates.has(phrase) { templates[phrase] = default_template(phrase, language) }
  }

  Wording { templates }
}

fn language_column(header: [Text], language: Str) -> Int {
  names = header.map(name => name.trim())
  if names.count(name => name == language) == 1 and names.find(language) is some(at) { return at }
  fail invalid("the header must have one column called \"{language}\"")
}

// Returns the phrase that the row is for, unless it's a repeat or doesn't fit the header.
fn row_phrase(row: [Text], header: [Text], earlier: Map<Phrase, List<Part>>) -> Phrase {
  name = row[0].trim()
  phrase = Phrase.from_name(name) else fail invalid("there is no phrase called \"{name}\"")
  if earlier.has(phrase) { fail invalid("{name} has two rows") }
  if row.size != header.size {
    fail invalid("{name} has {row.size} cells, and the header has {header.size}")
  }

  phrase
}

fn default_template(phrase: Phrase, language: Str) -> List<Part> {
  cell = phrase.row_rules().default_cell else fail invalid("{phrase.name} has no row")
  read_cell(cell, phrase, language)
}

fn read_cell(cell: Str, phrase: Phrase, language: Str) -> List<Part> {
  (rules, name) = (phrase.row_rules(), "{phrase.name} in {language}")
  placeholders = phrase.slots().map(slot => "\{{slot}}")
  parts = parse_template(cell.trim(), phrase.slots()) else fail invalid(
    "{name} must have {placeholders.join(" once and ")} once, and no other braces"
  )
  if rules.is_order_fixed and not are_slots_in_order(parts) {
    fail invalid("{name} must have {placeholders.join(" before ")}")
  }

  if joins_numbers(parts, rules.may_slots_touch) {
    fail invalid("{name} would join two numbers into one")
  }

  parts
}

// Returns none unless each slot is there just once, so that a table can't drop a number.
fn parse_template(cell: Str, slots: [Text]) -> List<Part>? {
  claim if result is some(parts) { has_each_slot_once(parts, slots.size) }

  var parts = List<Part>(), rest = cell
  loop {
    (words, opened) = rest.cut('{')
    if words.has('}') { return none }
    parts.push(:words(words))
    inside = opened else break
    (name, after) = inside.cut('}')
    parts.push(:slot(try slots.find_where(slot => slot == name)))
    rest = try after
  }

  for slot in 0..slots.size {
    if parts.count(part => part == :slot(slot)) != 1 { return none }
  }

  parts
}

fn are_slots_in_order(parts: [Part]) -> Bool {
  parts.filter_map(part => if part is :slot(at) { some(at) } else { none }).is_sorted()
}

// Any value may begin or end with a digit. There are words, which may be empty, on both sides of
// each slot.
fn joins_numbers(parts: [Part], may_slots_touch: Bool) -> Bool {
  for at, part in parts {
    :words(words) = part else continue
    follows_slot = at > 0
    precedes_slot = at < parts.size - 1
    if follows_slot and seams.joins_number_before(words) { return true }
    if precedes_slot and seams.joins_number_after(words) { return true }
    if follows_slot and precedes_slot and not may_slots_touch and seams.joins_both(words) {
      return true
    }
  }

  false
}

// The table's words for the phrase, with each value in its placeholder.
pub spec fn Wording.filled(self, phrase: Phrase, values: [[u8]]) -> [u8] {
  (@templates.get(phrase) else []).flat_map(part => part_words(part, values))
}

spec fn part_words(part: Part, values: [[u8]]) -> List<u8> {
  match part {
    :words(words) => words
    :slot(at) => values.get(at) else []
  }
}

pub proof fn Wording.shows_value(self, phrase: Phrase, values: [[u8]], slot: Int) {
  require values.size == phrase.slots().size, 0 <= slot < values.size

  claim @filled(phrase, values).contains(values[slot])

  parts = @templates.get(phrase) else []
  if parts.find_where(part => part is :slot(at) and at == slot) is some(found) {
    flat_map_contains(parts, part => part_words(part, values), found)
  }
}

pub fn Wording.fill(self, phrase: Phrase, values: [Text]) -> Text {
  require values.size == phrase.slots().size

  claim result == @filled(phrase, values)

  parts = @templates.get(phrase) else panic("parse checks that every phrase has a row")
  var text = ""
  for part in parts {
    match part {
      :words(words) => text.add(words)
      :slot(at) => text.add(values[at])
    }
  }

  text
}
