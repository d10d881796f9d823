part of filter

// A later piece changes nothing about a part whose clauses had all come.
proof fn part_stays_right(part: Output, pieces: [Piece], at: Int, added: Piece) {
  require 0 <= at < pieces.size, is_part_for(part, pieces, at), has_targets(pieces[at], pieces)

  claim is_part_for(part, pieces + [added], at) and has_targets(pieces[at], pieces + [added])
}

proof fn places_rise(pieces: [Piece], count: Int) {
  require 0 <= count < pieces.size
  decreases pieces.size

  claim latest_place(pieces[..count]) <= latest_place(pieces)
  claim if pieces.last() is some(:heading(_)) {
    latest_place(pieces[..count]) < latest_place(pieces)
  }

  earlier = pieces[..pieces.size - 1]
  if count < earlier.size { places_rise(earlier, count) }
  last_place_is_later(pieces)
}

proof fn last_place_is_later(pieces: [Piece]) {
  require pieces.size > 0

  spec earlier = pieces[..pieces.size - 1]
  claim if pieces.last() is some(:heading(_)) {
    latest_place(earlier) < latest_place(pieces)
  } else {
    latest_place(earlier) == latest_place(pieces)
  }
}

// No clause is numbered 0, so none can be taken for the one that an item lacks.
proof fn clause_digits_differ(a: [Int], b: [Int]) {
  require a.size >= 1, b.size >= 1, a[0] == b[0]
  require a.size == 1 or a[a.size - 1] > 0, b.size == 1 or b[b.size - 1] > 0

  claim if a != b { phrasing.clause_digits(a) != phrasing.clause_digits(b) }

  if a != b {
    phrasing.digits_differ(
      if a.size == 1 { a + [0] } else { a },
      if b.size == 1 { b + [0] } else { b },
    )
  }
}
