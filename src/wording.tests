import ./samples { english, swedish, table_text }

fn refusal(table: Str, language: Str = "sv") -> Text? {
  _ = Wording.parse(table, language) catch e { return e.message }
  none
}

fn edited(from: Str, to: Str) -> Text { table_text().replace(from, to) }

test "each language has its column" {
  expect swedish().fill(:in_appendix, ["punkt 2", "1"]) == "punkt 2 i bilaga 1"
  expect english().fill(:in_appendix, ["clause 2", "1"]) == "clause 2 of Appendix 1"
}

test "a table chooses the order of the words" {
  table = edited("\{clauses} i bilaga \{number}", "\"bilaga \{number}, \{clauses}\"")
  expect Wording.parse(table, "sv").fill(:in_appendix, ["punkt 2", "1"]) == "bilaga 1, punkt 2"
}

test "a table may be saved by a Swedish Excel" {
  table = "\u{feff}" + edited(",", ";").replace("\n", "\r\n") + ";;\r\n\r\n"
  expect Wording.parse(table, "en").fill(:clause, ["4"]) == "clause 4"
}

test "a phrase can't lose, repeat or invent a number" {
  cell = each("", "punkt", "\{number} \{number}", "\{number} \{x}", "\{number", "\{number}}")
  expect refusal(edited("punkt \{number}", cell))
    == "clause in sv must have \{number} once, and no other braces"
}

test "a table that has lost its dashes is refused" {
  expect refusal(edited("–", "")) == "range in sv would join two numbers into one"
}

test "a table needs one row for each phrase, and one column for the language" {
  expect refusal("") == "the table is empty"
  expect refusal("phrase,sv\n") == "clause has no row"
  expect refusal(edited("clauses,punkterna", "clause,punkterna")) == "clause has two rows"
  expect refusal(edited("range,", "span,")) == "there is no phrase called \"span\""
  expect refusal(edited(" samt ", ", samt ")) == "last_group has 4 cells, and the header has 3"
  expect refusal(table_text(), "de") == "the header must have one column called \"de\""
  expect refusal(edited("sv,en", "sv,sv")) == "the header must have one column called \"sv\""
  expect refusal(edited("punkt ", "\"punkt ")) is not none
}

test "any text is read or refused" (table: Text) { _ = refusal("phrase,sv\n{table}") }
