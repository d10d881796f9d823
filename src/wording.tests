import ./helpers/samples { edited_table, english, refusal, swedish, table_text }

test "each language has its column" {
  expect swedish().fill(:in_appendix, ["punkt 2", "1"]) == "punkt 2 i bilaga 1"
  expect english().fill(:in_appendix, ["clause 2", "1"]) == "clause 2 of Appendix 1"
}

test "a table chooses the order of the words" {
  table = edited_table("\{clauses} i bilaga \{number}", "\"bilaga \{number}, \{clauses}\"")
  expect Wording.parse(table, "sv").fill(:in_appendix, ["punkt 2", "1"]) == "bilaga 1, punkt 2"
}

test "a table may be saved by a Swedish Excel" {
  table = "\u{feff}" + edited_table(",", ";").replace("\n", "\r\n") + ";;\r\n\r\n"
  expect Wording.parse(table, "en").fill(:clause, ["4"]) == "clause 4"
}

test "a comma needs no quotes in a table that has semicolons" {
  table = edited_table(",", ";").replace("\"\{others}; and \{last}\"", "\{others}, and \{last}")
  expect Wording.parse(table, "en").fill(:last_group, ["a", "b"]) == "a, and b"
}

test "a phrase can't lose, repeat or invent a number" {
  cell = each("", "punkt", "\{number} \{number}", "\{number} \{x}", "\{number", "\{number}}")
  expect refusal(edited_table("punkt \{number}", cell))
    == "clause in sv must have \{number} once, and no other braces"
}

test "a table that has lost its dashes is refused" {
  expect refusal(edited_table("–", "")) == "range in sv would join two numbers into one"
}

test "a table needs one row for each phrase, and one column for the language" {
  expect refusal("") == "the table is empty"
  expect refusal("phrase,sv\n") == "clause has no row"
  expect refusal(edited_table("clauses,punkterna", "clause,punkterna")) == "clause has two rows"
  expect refusal(edited_table("range,", "span,")) == "there is no phrase called \"span\""
  expect refusal(edited_table(" samt ", ", samt "))
    == "last_group has 4 cells, and the header has 3"
  expect refusal(table_text(), "de") == "the header must have one column called \"de\""
  expect refusal(edited_table("sv,en", "sv,sv")) == "the header must have one column called \"sv\""
  expect refusal(edited_table("punkt ", "\"punkt ")) is not none
}

const item_row = "item,\{number} \{item},\{number}\{item}\n"

fn with_item(cell: Str) -> Text { edited_table(item_row, "item,{cell},\{number}\{item}\n") }

test "the supplied table puts a space before an item in Swedish, and none in English" {
  expect swedish().fill(:item, ["1.1", "(b)"]) == "1.1 (b)"
  expect english().fill(:item, ["1.1", "(b)"]) == "1.1(b)"
}

test "a table with no row for items puts a space there" {
  expect Wording.parse(edited_table(item_row, ""), each("sv", "en")).fill(:item, ["1", "(b)"])
    == "1 (b)"
}

test "the row for items may let an item touch its number, even across a full stop" {
  between = each("", ".", "\u{200b}", " led ")
  expect Wording.parse(with_item("\{number}{between}\{item}"), "sv").fill(:item, ["1", "(b)"])
    == "1{between}(b)"
}

test "the row for items has to put an item after its number" {
  expect refusal(with_item("\{item} i \{number}"))
    == "item in sv must have \{number} before \{item}"
  expect refusal(with_item("\{item} i \{number}"), "en") is none
}

test "the row for items can't lose a placeholder, touch a digit or come twice" {
  for cell in ["", "\{number}", "\{item}", "\{number}\{item}\{item}", "\{number}\{item}\{x}"] {
    expect refusal(with_item(cell))
      == "item in sv must have \{number} once and \{item} once, and no other braces"
  }

  for cell in [
    "5\{number}\{item}",
    "\{number}.5 \{item}",
    "\{number} 5\{item}",
    "\{number}\{item}5",
  ] {
    expect refusal(with_item(cell)) == "item in sv would join two numbers into one"
  }

  expect refusal(table_text() + item_row) == "item has two rows"
}

test "any text is read as a table or refused" (table: Text) { _ = refusal("phrase,sv\n{table}") }
