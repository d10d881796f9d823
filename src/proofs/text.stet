// Facts about one text that's inside another, for the proofs about printed words.

pub proof fn contains_sides(left: [u8], right: [u8]) {
  claim (left + right).contains(left) and (left + right).contains(right)

  prove appears_at(left + right, left, 0)
  prove appears_at(left + right, right, left.size)
}

pub proof fn contains_through(outer: [u8], middle: [u8], inner: [u8]) {
  require outer.contains(middle), middle.contains(inner)

  claim outer.contains(inner)

  prove every i in 0..=outer.size {
    every j in 0..=middle.size {
      if appears_at(outer, middle, i) and appears_at(middle, inner, j) {
        appears_at(outer, inner, i + j)
      }
    }
  }
}

pub proof fn flat_map_contains<T: Exact>(items: [T], words: fn(T) -> List<u8>, at: Int) {
  require 0 <= at < items.size
  decreases items.size

  claim items.flat_map(words).contains(words(items[at]))

  earlier = items[..items.size - 1]
  contains_sides(earlier.flat_map(words), words(items[items.size - 1]))
  if at < earlier.size {
    flat_map_contains(earlier, words, at)
    contains_through(items.flat_map(words), earlier.flat_map(words), words(items[at]))
  }
}

pub proof fn join_contains(items: [[u8]], separator: [u8], at: Int) {
  require 0 <= at < items.size
  decreases items.size

  claim items.join(separator).contains(items[at])

  contains_sides(items[0], [])
  earlier = items[..items.size - 1].join(separator)
  last = items[items.size - 1]
  contains_sides(earlier + separator, last)
  if at < items.size - 1 {
    join_contains(items[..items.size - 1], separator, at)
    contains_sides(earlier, separator + last)
    contains_through(items.join(separator), earlier, items[at])
  }
}
