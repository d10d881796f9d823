test "letters go from a to z, and then double up" {
  expect [1, 2, 9, 26, 27, 28, 52, 53, 702, 703].map(count => item_text(count)).join("")
    == "(a)(b)(i)(z)(aa)(ab)(az)(ba)(zz)(aaa)"
}

test "an item that was skipped is 0" { expect item_text(0) == "(0)" }

test "numerals have an m for each thousand" {
  expect [1, 2, 3, 4, 9, 14, 49, 1994, 4000, 12_001].map(count => subitem_text(count)).join("")
    == "(i)(ii)(iii)(iv)(ix)(xiv)(xlix)(mcmxciv)(mmmm)(mmmmmmmmmmmmi)"
}

test "letters come in the order of a dictionary, with shorter words first" {
  alphabet = "abcdefghijklmnopqrstuvwxyz".char_list()
  var words: List<Text> = [""], count = 0
  for _ in 0..3 {
    words = words.flat_map(word => alphabet.map(letter => "{word}{letter}"))
    for word in words {
      count += 1
      expect letters(count) == word
    }
  }
}

test "a numeral is a tally that has been shortened as far as it can be" {
  sums = [("iiiii", "v"), ("vv", "x"), ("xxxxx", "l"), ("ll", "c"), ("ccccc", "d"), ("dd", "m")]
  nines = [("viiii", "ix"), ("lxxxx", "xc"), ("dcccc", "cm")]
  fours = [("iiii", "iv"), ("xxxx", "xl"), ("cccc", "cd")]
  for count in 1..=5000 {
    var tally = "i".repeat(count)
    for (long, short) in sums[..] + nines + fours { tally = tally.replace(long, short) }
    expect numeral(count) == tally
  }
}

test "an item and a subitem are alike just if they print the same bracket" {
  // These are all of the items with up to three letters, and all of the subitems that they look
  // like.
  items = Map.of(List.filled_by(18_278, at => at + 1), item => (item_text(item), item))
  var subitems = Map<Text, Int>()
  for subitem in 1..=3000 {
    subitems[subitem_text(subitem)] = subitem
    if items.get(subitem_text(subitem)) is some(item) {
      expect has_item_like(subitem, item) and not has_item_like(subitem, item - 1)
    } else {
      expect not has_item_like(subitem, items.size)
    }
  }

  for bracket, item in items {
    if subitems.get(bracket) is some(subitem) {
      expect has_subitem_like(item, subitem) and not has_subitem_like(item, subitem - 1)
    } else {
      expect not has_subitem_like(item, 1_000_000)
    }
  }
}
