// What may stand before a heading's # on its line.
pub table Indent  | written: Str {
  nothing         | ""
  blanks          | " \t"
  byte_order_mark | "\u{feff}"
  zero_width      | "\u{200b}"
  soft_hyphen     | "\u{ad}"
  direction_mark  | "\u{200e} "
}
