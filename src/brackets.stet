// Writes an item's count as letters, and a subitem's as a Roman numeral.

part brackets_spec, proofs/brackets

// An item that was skipped is counted as 0.
pub fn item_text(count: Int) -> Text {
  claim result == item_words(count)

  if count == 0 { "(0)" } else { "({letters(count)})" }
}

pub fn subitem_text(count: Int) -> Text {
  claim result == subitem_words(count)

  "({numeral(count)})"
}

// After z come aa, ab and so on.
fn letters(count: Int) -> Text {
  claim result == letter_words(count)

  if count <= 0 { return "" }
  var text = letters((count - 1) / 26)
  text.push('a' + u8((count - 1) % 26))
  text
}

const hundreds: List<Text> = ["", "c", "cc", "ccc", "cd", "d", "dc", "dcc", "dccc", "cm"]
const tens: List<Text> = ["", "x", "xx", "xxx", "xl", "l", "lx", "lxx", "lxxx", "xc"]
const ones: List<Text> = ["", "i", "ii", "iii", "iv", "v", "vi", "vii", "viii", "ix"]

fn numeral(count: Int) -> Text {
  claim result == numeral_words(count)

  "m".repeat(count / 1000) + hundreds[count / 100 % 10] + tens[count / 10 % 10] + ones[count % 10]
}

// Whether one of the first `item_count` items has the same bracket as the subitem.
pub fn has_item_like(subitem: Int, item_count: Int) -> Bool {
  (written, last) = (numeral(subitem), letters(item_count))
  (written.size, written[..]) <= (last.size, last[..])
}

// Whether one of the first `subitem_count` subitems has the same bracket as the item.
pub fn has_subitem_like(item: Int, subitem_count: Int) -> Bool {
  read_numeral(letters(item)) is some(subitem) and subitem <= subitem_count
}

table sign_value(sign: u8) -> Int? {
  'i'  => 1
  'v'  => 5
  'x'  => 10
  'l'  => 50
  'c'  => 100
  'd'  => 500
  'm'  => 1000
  else => none
}

// Returns none unless a subitem is written just so, which rules out "il" and "vv".
fn read_numeral(written: Str) -> Int? {
  var count = 0, highest = 0
  for sign in reverse written.bytes {
    value = try sign_value(sign)
    count += if value < highest { -value } else { value }
    highest = max(highest, value)
  }

  if count > 0 and numeral(count) == written { count } else { none }
}
