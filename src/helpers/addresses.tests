// Builds a contract from addresses such as "1(h)(i)", and reads them back out of a reference.

pub const letters = "a b c d e f g h i j k l m n o p q r s t u v w x"
pub const numerals = "i ii iii iv v"

pub fn label_for(address: Str) -> Text { address.replace("(", ":").replace(")", "") }

pub fn line_for(address: Str) -> Text {
  start = match address.count("(") {
    0 => "#".repeat(address.count(".") + 1)
    1 => "#item"
    else => "#subitem"
  }

  "{start} \{#{label_for(address)}}\n"
}

// A reader takes a bracket that stands alone to replace the last one of the address before it.
pub fn in_full(written: Str, before: Str) -> Text {
  if written.starts_with("(") { before.cut_last('(').0 + written } else { written }
}

// The addresses from first to last, or an empty list if there's no such range.
pub fn spanned(first: Str, last: Str, all: [Text]) -> List<Text> {
  (some(from), some(to)) = (all.find(first), all.find(last)) else return []
  if from > to { return [] }
  all[from..to + 1].filter(address => address.count("(") == first.count("("))
}

// The addresses that a reader takes a reference to name.
pub fn named_by(reference: Str, all: [Text]) -> List<Text> {
  list = (reference.cut(' ').1 else "").replace(" och ", ",").replace(" and ", ",").replace(" ", "")
  var named = List<Text>()
  for written in list.split(',') {
    (start, end) = written.cut_text("–")
    first = in_full(start, named.last() else "")
    more = spanned(first, in_full(end else first, first), all)
    if more.is_empty() { return [] }
    named.append(more)
  }

  named
}
