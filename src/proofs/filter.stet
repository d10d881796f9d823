part of filter

// A later piece changes nothing about a part whose clauses had all come.
proof fn part_stays_right(part: Output, pieces: [Piece], at: Int, added: Piece) {
  require 0 <= at < pieces.size, is_part_for(part, pieces, at), has_targets(pieces[at], pieces)

  claim is_part_for(part, pieces + [added], at) and has_targets(pieces[at], pieces + [added])
}

proof fn places_rise(pieces: [Piece], count: Int) {
  require 0 <= count < pieces.size
  decreases pieces.size

  claim latest_place(pieces[..count]) <= latest_place(pieces)
  claim if pieces.last() is some(:heading(_)) {
    latest_place(pieces[..count]) < latest_place(pieces)
  }

  earlier = pieces[..pieces.size - 1]
  if count < earlier.size { places_rise(earlier, count) }
  if pieces.last() is some(:heading(heading)) and heading.level is :depth(depth) {
    next_place_is_later(latest_heading(earlier), depth)
  }
}

proof fn next_place_is_later(before: [Int], level: Size) {
  claim before < next_place(before, level)
}
