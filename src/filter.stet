// Takes a contract a line at a time, and gives each part back as soon as its numbers are known.

part filter_spec, proofs/filter

import ./brackets { are_counts, bracket_words, brackets_differ }
import ./lookalikes { SubitemTotals }
import ./markup { Piece, Reference }
import ./mistakes { Mistake }
import ./nearby
import ./outline { Level, Outline, Place, counts_of, heading_of, place_of }
import ./phrasing { Citation }
import ./ranges
import ./wording { Wording }

pub type Content = text(Text) | number(Place) | citation(Citation)
pub data Output { line: Size, content: Content, mistakes: List<Mistake> = [] }

data Pending {
  line: Size,
  reference: Reference,
  is_from_appendix: Bool,

  // Where it stands, if it may be shortened. Stored inline, this would make every held part larger.
  here: Frozen<Place>?,
}

type Held = ready(Output) | pending(Pending)

pub type Filter {
  pub readonly is_short: Bool,
  outline: Outline = Outline.new(),
  subitem_totals: SubitemTotals = SubitemTotals.new(),  // only kept for short references
  held: Deque<Held> = Deque(),
  line: Size = 0,
  has_ended: Bool = false,

  // How many of the first held reference's labels have been found. Without it, a long list would
  // be searched from its start after every line.
  found: Size = 0,

  // Every piece that has come in, and every part that has gone out.
  pub readonly pieces: ProofOnly<List<Piece>> = proof_only([]),
  pub readonly parts: ProofOnly<List<Output>> = proof_only([]),
}
  // Each piece has either gone out as the right part, or is waiting in the queue.
  claim @parts.size + @held.size == @pieces.size
  claim every at in 0..@parts.size { is_part_for(@parts[at], @pieces, at) }
  claim every at in 0..@held.size { is_held_for(@held[at], @pieces[..@parts.size + at + 1]) }
  claim is_outline_of(@outline, @pieces)

  // References are only shortened if that was asked for.
  claim every method { @is_short == old @is_short }
  claim @is_short or every at in 0..@held.size {
    if @held[at] is :pending(pending) { pending.here is none }
  }

  // No clause is called missing while it may still come.
  claim @has_ended or every at in 0..@parts.size { has_targets(@pieces[at], @pieces) }

  claim match @held.first() {
    some(:pending(pending)) => @found <= pending.reference.labels.size
      and every at in 0..@found { @outline.places.has(pending.reference.labels[at]) }
    else => @found == 0
  }

  // Numbering never goes back, and no number that a reference has shown changes later.
  claim every method { (old @outline).latest() <= @outline.latest() }
  claim every method {
    every label, place in old @outline.places { @outline.places.get(label) == place }
  }

pub fn Filter.new(is_short: Bool = false) -> Filter { Filter { is_short } }

// The line includes its line ending, if it has one.
pub fn Filter.add_line(edit self, bytes: [u8]) {
  require not @has_ended

  claim @pieces == old @pieces + markup.parse_line(bytes) and @parts == old @parts

  @line += 1
  pieces = markup.parse_line(bytes)
  spec earlier = @pieces
  spec added = pieces
  for at, piece in take pieces {
    invariant @pieces == earlier + added[..at] and not @has_ended

    @add_piece(piece)
  }
}

fn Filter.add_piece(edit self, take piece: Piece) {
  proved require not @has_ended

  claim @pieces == old @pieces + [piece] and @parts == old @parts and not @has_ended

  line = @line
  spec earlier = @pieces
  spec added = piece
  @pieces = proof_only(@pieces + [piece])
  prove @pieces[..earlier.size] == earlier
  held: Held = match take piece {
    :text(text) => :ready(Output { line, content: :text(text) })
    :mistake(mistake) => :ready(Output { line, content: :text(""), mistakes: [mistake] })
    :heading(heading) => {
      output = number_heading(edit @outline, heading, line)
      if @is_short { @subitem_totals.record(@outline.address()) }
      :ready(output)
    }
    :reference(reference) => :pending(Pending {
      line,
      reference,
      is_from_appendix: @outline.address().is_in_appendix(),
      here: if @is_short { Frozen.of(@outline.place()) } else { none },
    })
  }

  prove is_outline_of(@outline, @pieces)
  prove is_held_for(held, @pieces)
  prove every at in 0..@parts.size {
    is_part_for(@parts[at], @pieces, at) and has_targets(@pieces[at], @pieces)
  } by {
    part_stays_right(@parts[at], earlier, at, added)
  }

  prove every at in 0..=earlier.size { @pieces[..at] == earlier[..at] }
  @held.push_back(held)
}

fn number_heading(edit outline: Outline, heading: markup.Heading, line: Size) -> Output {
  var mistakes = List<Mistake>()
  if outline.would_skip(heading.level) { mistakes.push(:skipped_level) }
  if heading.label is some(label) and outline.places.has(label) {
    mistakes.push(:duplicate_label(label))
  }

  Output { line, content: :number(outline.add_heading(heading.level, heading.label)), mistakes }
}

// Says that there are no more lines, so a clause that hasn't come was omitted.
pub fn Filter.end(edit self) { @has_ended = true }

// Returns the next part of the contract, or none if that takes more input.
pub fn Filter.release(edit self) -> Output? {
  // Output waits only for a clause that may still come, and it always waits for that.
  claim (result is none)
    == ((old @parts).size == @pieces.size
      or (not @has_ended and is_blocked((old @parts).size, @pieces)))

  claim if result is some(output) { @is_short or is_in_full(output) }

  // Parts leave in the order that they came, and none is lost. Filter's claims say what each is.
  claim @pieces == old @pieces
  claim @parts == old @parts + if result is some(output) { [output] } else { [] }

  // What's held doesn't change, down to its line number, which `is_part_for` leaves out.
  claim @held.into_list() == (old @held).into_list()[if result is none { 0 } else { 1 }..]
  claim if (old @held).first() is some(:ready(ready)) { result == ready }

  if not @has_ended and @held.first() is some(:pending(pending)) {
    labels = pending.reference.labels
    while @found < labels.size {
      if not @outline.places.has(labels[@found]) { return none }
      @found += 1
    }
  }

  @found = 0
  output = match try @held.pop_front() {
    :ready(output) => output
    :pending(pending) => resolve(pending, @outline.places, @subitem_totals)
  }

  prove is_part_for(output, @pieces, @parts.size)
  @parts = proof_only(@parts + [output])
  output
}

// What `cites_targets` and `marks_missing` say, but of the outline's labels.
spec fn resolves(output: Output, labels: [Text], places: Map<Text, Place>) -> Bool {
  output.content is :citation(citation)
    and (every place: Place {
      ranges.any_includes(citation.runs, place)
        == any label in labels { places.get(label) == place }
    })
    and (every label in labels {
      places.has(label) != output.mistakes.has(:missing_clause(label))
    })
    and every mistake in output.mistakes { mistake is :missing_clause(label) and labels.has(label) }
}

fn resolve(pending: Pending, places: Map<Text, Place>, totals: SubitemTotals) -> Output {
  // These claims promise nothing that Filter's don't. They're steps that `release` needs for its
  // proof of `is_part_for`, which says the same of the contract's pieces.
  claim resolves(result, pending.reference.labels, places)
  claim if pending.here is some(here) {
    result.content is :citation(citation)
      and nearby.may_leave_out(citation.left_out, citation.runs, here)
  } else {
    is_in_full(result)
  }

  var cited = List<Place>(), mistakes = List<Mistake>()
  labels = pending.reference.labels
  for at, label in labels {
    invariant every place: Place {
      cited.has(place) == any done in labels[..at] { places.get(done) == place }
    }

    match places.get(label) {
      some(place) => cited.push(place)
      none => mistakes.push(:missing_clause(label))
    }
  }

  runs = ranges.shorten(cited)
  citation = Citation {
    left_out: if pending.here is some(here) {
      nearby.left_out(runs, here, totals)
    } else {
      :nothing
    },
    runs,
    is_from_appendix: pending.is_from_appendix,
    is_capitalized: pending.reference.is_capitalized,
  }

  Output { line: pending.line, content: :citation(citation), mistakes }
}

// The words to print, followed by a marker for each mistake.
pub fn Output.text(self, wording: Wording) -> Text {
  claim result == words_for(self, wording)
  claim every mistake in @mistakes { result.contains(mistake.marker()) }

  var text = match @content {
    :text(text) => text
    :number(place) => phrasing.heading_text(place, wording)
    :citation(citation) => phrasing.citation_text(citation, wording)
  }

  for at, mistake in @mistakes {
    // Markers only ever go after the words, so they can't disturb a number or each other.
    invariant text == with_markers(content_words(@content, wording), @mistakes[..at])
    invariant every done in @mistakes[..at] { text.contains(done.marker()) }

    if not text.is_empty() { text.add(" ") }
    text.add(mistake.marker())
  }

  text
}
