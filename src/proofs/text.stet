// Facts about one text that's inside another, for the proofs about printed words.

pub proof fn contains_sides(left: [u8], right: [u8]) {
  claim (left + right).contains(left) and (left + right).contains(right)
}

pub proof fn flat_map_contains<T: Exact>(items: [T], words: fn(T) -> List<u8>, at: Int) {
  require 0 <= at < items.size
  decreases items.size

  claim items.flat_map(words).contains(words(items[at]))

  earlier = items[..items.size - 1]
  contains_sides(earlier.flat_map(words), words(items[items.size - 1]))
  if at < earlier.size { flat_map_contains(earlier, words, at) }
}

pub proof fn join_contains(items: [[u8]], separator: [u8], at: Int) {
  require 0 <= at < items.size
  decreases items.size

  claim items.join(separator).contains(items[at])

  if at < items.size - 1 { join_contains(items[..items.size - 1], separator, at) }
}
