part of filter

// A later piece changes nothing about a part whose clauses had all come.
proof fn part_stays_right(part: Output, pieces: [Piece], at: Int, added: Piece) {
  require 0 <= at < pieces.size, is_part_for(part, pieces, at), has_targets(pieces[at], pieces)

  claim is_part_for(part, pieces + [added], at) and has_targets(pieces[at], pieces + [added])

  longer = pieces + [added]
  prove longer[..pieces.size] == pieces
  prove longer[..at] == pieces[..at] and longer[..at + 1] == pieces[..at + 1]
  prove if pieces[at] is :reference(reference) {
    every label in reference.labels { target(longer, label) == target(pieces, label) }
  }
}
