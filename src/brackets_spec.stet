// What a bracket has to say. Only claims use this, and it has to stay apart from the code that it
// checks.

part of brackets

pub spec fn item_words(count: Int) -> [u8] {
  "(" + (if count == 0 { "0" } else { letter_words(count) }) + ")"
}

pub spec fn subitem_words(count: Int) -> [u8] { "(" + numeral_words(count) + ")" }

// The letters are digits in base 26, from 1 for a to 26 for z.
spec fn letter_words(count: Int) -> [u8] {
  claim every byte in result { byte is 'a'..='z' }
  claim (result.size == 0) == (count <= 0)

  if count <= 0 { return [] }
  letter_words((count - 1) / 26) + [u8(97 + (count - 1) % 26)]
}

spec fn numeral_words(count: Int) -> [u8] {
  "m".repeat(count / 1000)
    + roman_digit(count / 100 % 10, 'c', 'd', 'm')
    + roman_digit(count / 10 % 10, 'x', 'l', 'c')
    + roman_digit(count % 10, 'i', 'v', 'x')
}

spec fn roman_digit(digit: Int, one: u8, five: u8, ten: u8) -> [u8] {
  match digit {
    1 => [one]
    2 => [one, one]
    3 => [one, one, one]
    4 => [one, five]
    5 => [five]
    6 => [five, one]
    7 => [five, one, one]
    8 => [five, one, one, one]
    9 => [one, ten]
    else => []
  }
}

// All the brackets of an address.
pub spec fn bracket_words(counts: [Int]) -> [u8] {
  item = counts.first() else return []
  if counts.size == 1 { item_words(item) } else { item_words(item) + subitem_words(counts[1]) }
}

// A heading has no counts, an item has one and a subitem has two.
pub spec fn are_counts(counts: [Int]) -> Bool {
  counts.size <= 2 and every count in counts { count >= 0 }
}

// An address's brackets can only mean one item or subitem, however many there are.
pub proof fn brackets_differ(a: [Int], b: [Int]) {
  require are_counts(a), are_counts(b)

  claim if a != b { bracket_words(a) != bracket_words(b) }

  if a.size > 0 and b.size > 0 {
    letters_differ(a[0], b[0])
    item_ends(
      a[0],
      b[0],
      bracket_words(a)[item_words(a[0]).size..],
      bracket_words(b)[item_words(b[0]).size..],
    )
  }

  if a.size == 2 and b.size == 2 { numerals_differ(a[1], b[1]) }
}
