// Takes a contract a line at a time, and gives each part back as soon as its numbers are known.

import ./markup { Piece, Reference }
import ./mistakes { Mistake }
import ./outline { Outline, Place }
import ./phrasing { Citation }
import ./ranges
import ./wording { Wording }

pub type Content = text(Text) | number(Place) | citation(Citation)
pub data Output { line: Size, content: Content, mistakes: List<Mistake> = [] }

data Pending { line: Size, reference: Reference, is_from_appendix: Bool }
type Held = ready(Output) | pending(Pending)

pub type Filter {
  outline: Outline = Outline.new(),
  held: Deque<Held> = Deque(),
  line: Size = 0,
  has_ended: Bool = false,

  // How many of the first held reference's labels have been found. Without it, a long list would
  // be searched from its start after every line.
  found: Size = 0,
}

pub fn Filter.new() -> Filter { Filter {} }

// The line includes its line ending, if it has one.
pub fn Filter.add_line(edit self, bytes: [u8]) {
  require not @has_ended

  @line += 1
  for piece in take markup.parse_line(bytes) { @add_piece(piece) }
}

fn Filter.add_piece(edit self, take piece: Piece) {
  line = @line
  held: Held = match take piece {
    :text(text) => :ready(Output { line, content: :text(text) })
    :mistake(mistake) => :ready(Output { line, content: :text(""), mistakes: [mistake] })
    :heading(heading) => :ready(number_heading(edit @outline, heading, line))
    :reference(reference) =>
      :pending(Pending { line, reference, is_from_appendix: @outline.latest[0] != 0 })
  }

  @held.push_back(held)
}

fn number_heading(edit outline: Outline, heading: markup.Heading, line: Size) -> Output {
  var mistakes = List<Mistake>()
  if outline.would_skip(heading.level) { mistakes.push(:skipped_level) }
  if heading.label is some(label) and outline.places.has(label) {
    mistakes.push(:duplicate_label(label))
  }

  Output { line, content: :number(outline.add_heading(heading.level, heading.label)), mistakes }
}

// Says that there are no more lines, so a clause that hasn't come was omitted.
pub fn Filter.end(edit self) { @has_ended = true }

// Returns the next part of the contract, or none if that takes more input.
pub fn Filter.release(edit self) -> Output? {
  if not @has_ended and @held.first() is some(:pending(pending)) {
    labels = pending.reference.labels
    while @found < labels.size {
      if not @outline.places.has(labels[@found]) { return none }
      @found += 1
    }
  }

  @found = 0
  match try @held.pop_front() {
    :ready(output) => output
    :pending(pending) => resolve(pending, @outline.places)
  }
}

fn resolve(pending: Pending, places: Map<Text, Place>) -> Output {
  var cited = List<Place>(), mistakes = List<Mistake>()
  for label in pending.reference.labels {
    match places.get(label) {
      some(place) => cited.push(place)
      none => mistakes.push(:missing_clause(label))
    }
  }

  citation = Citation {
    runs: ranges.shorten(cited),
    is_from_appendix: pending.is_from_appendix,
    is_capitalized: pending.reference.is_capitalized,
  }

  Output { line: pending.line, content: :citation(citation), mistakes }
}

// The words to print, followed by a marker for each mistake.
pub fn Output.text(self, wording: Wording) -> Text {
  var text = match @content {
    :text(text) => text
    :number(place) => phrasing.heading_text(place, wording)
    :citation(citation) => phrasing.citation_text(citation, wording)
  }

  for mistake in @mistakes {
    if not text.is_empty() { text.add(" ") }
    text.add(mistake.marker())
  }

  text
}
