// Writes an item's count as letters, and a subitem's as a Roman numeral.

part brackets_spec, proofs/brackets

// An item that was skipped is counted as 0.
pub fn item_text(count: Int) -> Text {
  claim result == item_words(count)

  if count == 0 { "(0)" } else { "({letters(count)})" }
}

pub fn subitem_text(count: Int) -> Text {
  claim result == subitem_words(count)

  "({numeral(count)})"
}

// After z come aa, ab and so on.
fn letters(count: Int) -> Text {
  claim result == letter_words(count)

  if count <= 0 { return "" }
  var text = letters((count - 1) / 26)
  text.push('a' + u8((count - 1) % 26))
  text
}

const hundreds: List<Text> = ["", "c", "cc", "ccc", "cd", "d", "dc", "dcc", "dccc", "cm"]
const tens: List<Text> = ["", "x", "xx", "xxx", "xl", "l", "lx", "lxx", "lxxx", "xc"]
const ones: List<Text> = ["", "i", "ii", "iii", "iv", "v", "vi", "vii", "viii", "ix"]

fn numeral(count: Int) -> Text {
  claim result == numeral_words(count)

  "m".repeat(count / 1000) + hundreds[count / 100 % 10] + tens[count / 10 % 10] + ones[count % 10]
}
