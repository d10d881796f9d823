// The lemmas behind `brackets_differ`.

part of brackets

proof fn letters_differ(a: Int, b: Int) {
  require a >= 0, b >= 0
  decreases a

  claim if letter_words(a) == letter_words(b) { a == b }

  if a > 0 and b > 0 { letters_differ((a - 1) / 26, (b - 1) / 26) }
}

proof fn item_ends(a: Int, b: Int, after_a: [u8], after_b: [u8]) {
  claim if item_words(a) + after_a == item_words(b) + after_b { item_words(a) == item_words(b) }
}

proof fn numerals_differ(a: Int, b: Int) {
  require a >= 0, b >= 0

  claim if numeral_words(a) == numeral_words(b) { a == b }
}
