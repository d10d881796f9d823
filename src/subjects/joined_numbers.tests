// A number never runs into the one beside it, in a contract or in a table. For the characters that
// can't be seen between them, see hidden_characters.tests.

import server/scenarios { CommandResult, run_command, write_file }
import ../helpers/driver { printed }
import ../helpers/reader { headings, numbers_in }
import ../helpers/samples { edited_table, english, refusal, swedish, table_text }
import ../main { with_tool }
import ../wording { Wording }

test "a reference that touches a digit leaves a marker, and the run fails" with scenarios {
  with_tool(() => {
    for after in ["5", ".2"] {
      result = run_command("-w w.csv", input: "# Pris \{#pris}\nSe [[pris]]{after}\n")
      expect result.stdout == "1 Pris\nSe punkt 1[!!! JOINED NUMBERS !!!]{after}\n"
      expect result.exit_code == 1
    }
  })
}

test "a table with only a full stop between a range's ends is refused" with scenarios {
  with_tool(() => {
    write_file("dot.csv", edited_table("range,\{first}–\{last}", "range,\{first}.\{last}"))
    stderr = "clauses: dot.csv: range in sv would join two numbers into one\n"
    expect run_command("-w dot.csv", input: "# Pris\n") == CommandResult { exit_code: 2, stderr }
  })
}

test "whitespace keeps numbers apart, even if it's a control character" {
  space = each("\t", "\u{b}", "\u{c}", "\r", "\u{85}")
  expect not printed(["5{space}[[a]]{space}[[b]]{space}5\n"] + headings, swedish()).has_mistake
}

const heading_numbers: List<Text> = ["1", "2", "3", "1", "1", "2"]

// `shown` has the numbers that a reference has to show, and is empty for plain text.
table LinePart | written: Str   | shown: Str {
  digit        | "5"            | ""
  full_stop    | "."            | ""
  space        | " "            | ""
  zero_width   | "\u{200b}"     | ""
  letter       | "å"            | ""
  clause       | "[[b]]"        | "2"
  range        | "[[^a, b, c]]" | "1 3"
  appended     | "[[e]]"        | "1 1"
}

// Its references begin and end with a digit, so whatever can join a number does.
fn bare_wording() -> Wording {
  var table = table_text()
  for words in ["punkterna ", "punkt "] { table = table.replace(words, "") }
  Wording.parse(table, "sv")
}

fn expect_numbers_read_rightly(parts: [LinePart]) {
  line = parts.map(part => part.written).join("")
  meant = numbers_in(
    parts.map(part => if part.shown == "" { "{part.written}" } else { " {part.shown} " }).join("")
  )

  // A line is only refused if plain replacing would change its numbers.
  replaced = parts.map(part => if part.shown == "" { part.written } else { part.shown })
  would_mislead = numbers_in(replaced.join("")) != meant

  for wording in [swedish(), english(), bare_wording()] {
    output = printed([line + "\n"] + headings, wording)
    expect (line, numbers_in(output.text)) == (line, meant + heading_numbers)
    expect (line, output.has_mistake) == (line, would_mislead)
  }
}

test "a reader sees the numbers that were cited, whatever stands beside them" (
  parts: List<LinePart>,
) {
  expect_numbers_read_rightly(parts)
}

test "a reader sees the numbers that were cited, in every short line" {
  for a in LinePart.all {
    for b in LinePart.all {
      for c in LinePart.all {
        expect_numbers_read_rightly([a, b, c])
        expect_numbers_read_rightly([a, :zero_width, b, :zero_width, c])
      }
    }
  }
}

test "a table is accepted just if its words leave each number as it is" {
  fillers: [Str] = ["", ".", "..", "5", ".5", "5.", " 5 ", "–", "\u{200b}", "\u{200b}.\u{200b}5"]
  (row, first, last) = each(
    ("\{first}–\{last}", "\{first}", "\{last}"),
    ("\{others} och \{last}", "\{others}", "\{last}"),
    ("\{clauses} i bilaga \{number}", "\{number}", "\{clauses}"),
    ("punkt \{number}", "\{number}", ""),
  )

  for before in fillers {
    for between in fillers {
      for after in fillers {
        cell = "({before}{first}{between}{last}{after})"
        reading = numbers_in(cell.replace("\{", "7\{").replace("}", "}7"))
        meant = numbers_in(cell.replace("\{", " 7\{").replace("}", "}7 "))
        expect (cell, refusal(edited_table(row, cell)) is none) == (cell, reading == meant)
      }
    }
  }
}
