// What has to come out for a contract. Only claims use this, and it has to stay apart from the code
// that it checks.

part of filter

// The place of the last heading or item among the pieces.
spec fn latest_place(pieces: [Piece]) -> [Int] {
  place_of(latest_heading(pieces), latest_counts(pieces))
}

// Items make no difference to a heading's number.
spec fn latest_heading(pieces: [Piece]) -> [Int] {
  claim result.size >= 1 and every number in result { number >= 0 }
  claim result.size == 1 or result[result.size - 1] > 0

  last = pieces.last() else return [0]
  before = latest_heading(pieces[..pieces.size - 1])
  if last is :heading(heading) and heading.level is :depth(depth) {
    next_place(before, depth)
  } else {
    before
  }
}

// The counts of the last item or subitem, unless a heading has come since.
spec fn latest_counts(pieces: [Piece]) -> [Int] {
  claim are_counts(result)

  last = pieces.last() else return []
  before = latest_counts(pieces[..pieces.size - 1])
  :heading(heading) = last else return before
  match heading.level {
    :depth(_) => []
    :item => [(before.get(0) else 0) + 1]
    :subitem => [before.get(0) else 0, (before.get(1) else 0) + 1]
  }
}

// A heading keeps the numbers above its level, and counts on by one at its own.
spec fn next_place(before: [Int], level: Size) -> [Int] {
  range_list(0, level + 1).map(at => (before.get(at) else 0) + if at == level { 1 } else { 0 })
}

// The place of the first heading that has the label.
spec fn target(pieces: [Piece], label: [u8]) -> [Int]? {
  claim (result is not none)
    == any piece in pieces { piece is :heading(heading) and heading.label == label }

  last = pieces.last() else return none
  if target(pieces[..pieces.size - 1], label) is some(place) { return place }
  if last is :heading(heading) and heading.label == label { latest_place(pieces) } else { none }
}

spec fn has_targets(piece: Piece, pieces: [Piece]) -> Bool {
  if piece is :reference(reference) {
    every label in reference.labels { target(pieces, label) is not none }
  }
}

// Whether pieces[at] refers to a clause that hasn't come.
pub spec fn is_blocked(at: Int, pieces: [Piece]) -> Bool {
  pieces.get(at) is some(piece) and not has_targets(piece, pieces)
}

// Each piece has its part, in the same order.
pub spec fn are_parts_for(parts: [Output], pieces: [Piece]) -> Bool {
  parts.size == pieces.size and every at in 0..parts.size { is_part_for(parts[at], pieces, at) }
}

// Whether the part is what has to come out for pieces[at].
spec fn is_part_for(part: Output, pieces: [Piece], at: Int) -> Bool {
  if not (0 <= at < pieces.size) { return false }
  :reference(reference) = pieces[at] else return is_ready_for(part, pieces[..at + 1])
  part.content is :citation(citation)
    and cites_targets(citation.runs, reference.labels, pieces)
    and ranges.are_in_order(citation.runs)
    and ranges.are_joined(citation.runs)
    and nearby.may_leave_out(citation.left_out, citation.runs, latest_place(pieces[..at]))
    and citation.is_from_appendix == (latest_heading(pieces[..at])[0] != 0)
    and citation.is_capitalized == reference.is_capitalized
    and marks_missing(part.mistakes, reference.labels, pieces)
}

spec fn cites_targets(runs: [ranges.Run], labels: [Text], pieces: [Piece]) -> Bool {
  every place: Place {
    ranges.any_includes(runs, place) == any label in labels { target(pieces, label) == place }
  }
}

spec fn marks_missing(mistakes: [Mistake], labels: [Text], pieces: [Piece]) -> Bool {
  (every label in labels {
    mistakes.has(:missing_clause(label)) == (target(pieces, label) is none)
  }) and every mistake in mistakes { mistake is :missing_clause(label) and labels.has(label) }
}

// Whether the part is what has to come out for the last piece, if that needs no later ones.
spec fn is_ready_for(part: Output, pieces: [Piece]) -> Bool {
  last = pieces.last() else return false
  earlier = pieces[..pieces.size - 1]
  match last {
    :text(text) => part.content == :text(text) and part.mistakes.is_empty()
    :mistake(mistake) => part.content == :text("") and part.mistakes == [mistake]
    :heading(heading) => part.content is :number(place)
      and place == latest_place(pieces)
      and part.mistakes == heading_mistakes(
        heading,
        lacks_parent(heading.level, earlier),
        heading.label is some(label) and target(earlier, label) is not none,
      )
    :reference(_) => false
  }
}

spec fn lacks_parent(level: Level, earlier: [Piece]) -> Bool {
  match level {
    :depth(depth) => depth > latest_heading(earlier).size
    :item => latest_heading(earlier).size < 2
    :subitem => (latest_counts(earlier).first() else 0) == 0
  }
}

spec fn heading_mistakes(heading: markup.Heading, is_orphan: Bool, is_taken: Bool) -> [Mistake] {
  skipped: List<Mistake> = if is_orphan { [:skipped_level] } else { [] }
  if is_taken and heading.label is some(label) {
    skipped + [:duplicate_label(label)]
  } else {
    skipped
  }
}

// Whether this is what the queue holds for the last piece.
spec fn is_held_for(held: Held, pieces: [Piece]) -> Bool {
  last = pieces.last() else return false
  match held {
    :ready(part) => is_ready_for(part, pieces)
    :pending(pending) => last == :reference(pending.reference)
      and pending.is_from_appendix == (latest_heading(pieces[..pieces.size - 1])[0] != 0)
      and if pending.here is some(here) { here == latest_place(pieces[..pieces.size - 1]) }
  }
}

spec fn is_outline_of(outline: Outline, pieces: [Piece]) -> Bool {
  outline.heading == latest_heading(pieces)
    and outline.counts == latest_counts(pieces)
    and every label: Text { outline.places.get(label) == target(pieces, label) }
}

pub spec fn is_in_full(output: Output) -> Bool {
  if output.content is :citation(citation) { citation.left_out is :nothing }
}

// All that's printed for one part.
spec fn words_for(output: Output, wording: Wording) -> [u8] {
  with_markers(content_words(output.content, wording), output.mistakes)
}

spec fn content_words(content: Content, wording: Wording) -> [u8] {
  match content {
    :text(text) => text
    :number(place) => phrasing.heading_words(place, wording)
    :citation(citation) => phrasing.reference_words(citation, wording)
  }
}

spec fn with_markers(words: [u8], mistakes: [Mistake]) -> [u8] {
  last = mistakes.last() else return words
  before = with_markers(words, mistakes[..mistakes.size - 1])
  if before.size == 0 { last.marker() } else { before + " " + last.marker() }
}

// All of the markup was read, and every label that's cited is on a heading.
pub spec fn is_sound(pieces: [Piece]) -> Bool {
  every piece in pieces {
    match piece {
      :text(_) | :heading(_) => true
      :mistake(_) => false
      :reference(reference) => every label in reference.labels {
        any other in pieces { other is :heading(heading) and heading.label == label }
      }
    }
  }
}

pub proof fn unmarked_is_sound(parts: [Output], pieces: [Piece]) {
  require are_parts_for(parts, pieces), every part in parts { part.mistakes.is_empty() }

  claim is_sound(pieces)
}

// An item is cited under the heading that it follows, and with its own counts.
pub proof fn address_is_latest(pieces: [Piece]) {
  claim heading_of(latest_place(pieces)) == latest_heading(pieces)
  claim counts_of(latest_place(pieces)) == latest_counts(pieces)
}

// Two appendices never print the same digits. Nor do two clauses, items or subitems in the same
// part of the contract have the same digits and brackets in their addresses.
// Nothing calls this, but README.md's "Numbers" and "Items" rest on it for numbers being unique.
pub proof fn headings_differ(pieces: [Piece], first: Int, second: Int) {
  require 0 <= first < second < pieces.size, pieces[second] is :heading(_)

  spec a = latest_place(pieces[..first + 1])
  spec b = latest_place(pieces[..second + 1])
  claim a < b
  claim if a.size == 1 and b.size == 1 { phrasing.digits(a) != phrasing.digits(b) }
  claim if a.size > 1 and b.size > 1 and a[0] == b[0] {
    phrasing.clause_digits(heading_of(a)) != phrasing.clause_digits(heading_of(b))
      or bracket_words(counts_of(a)) != bracket_words(counts_of(b))
  }

  places_rise(pieces[..second + 1], first + 1)

  // Each place is a heading and some counts, so two places differ in one or the other.
  address_is_latest(pieces[..first + 1])
  address_is_latest(pieces[..second + 1])
  brackets_differ(counts_of(a), counts_of(b))
  if a[0] == b[0] { clause_digits_differ(heading_of(a), heading_of(b)) }
}
