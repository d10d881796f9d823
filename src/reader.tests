// Reads the output as a person would, who sees only the finished text and not where one part of it
// ends and the next begins. The claims are about one part at a time, so they don't cover this.

import ./filter { Filter }
import ./samples { english, swedish, table_text }
import ./wording { Wording }

data Printed { text: Text = "", has_mistake: Bool = false }

fn printed(lines: [Text], wording: Wording) -> Printed {
  var filter = Filter.new(), all = Printed {}
  for line in lines { filter.add_line(line) }
  filter.end()
  while filter.release() is some(output) {
    all.text.add(output.text(wording))
    if not output.mistakes.is_empty() { all.has_mistake = true }
  }

  all
}

// Each number that a reader sees, such as 15 or 1.2.
fn numbers_in(text: Str) -> List<Text> {
  var spaced = ""
  for at, byte in text.bytes {
    is_inner_dot =
      byte == '.' and text.get(at - 1) is some('0'..='9') and text.get(at + 1) is some('0'..='9')
    spaced.push_char(if byte.is_digit() or is_inner_dot { Char(byte) } else { ' ' })
  }

  spaced.words().map(word => "{word}")
}

const headings: List<Text> = [
  "# \{#a}\n",
  "# \{#b}\n",
  "# \{#c}\n",
  "#appendix \{#d}\n",
  "# \{#e}\n",
  "#appendix \{#f}\n",
]

const heading_numbers: List<Text> = ["1", "2", "3", "1", "1", "2"]

// `shown` has the numbers that a reference has to show, and is empty for plain text.
table Scrap | written: Str   | shown: Str {
  digit     | "5"            | ""
  full_stop | "."            | ""
  space     | " "            | ""
  letter    | "å"            | ""
  clause    | "[[b]]"        | "2"
  range     | "[[^a, b, c]]" | "1 3"
  appended  | "[[e]]"        | "1 1"
}

// Its references begin and end with a digit, so whatever can join a number does.
fn bare_wording() -> Wording {
  var table = table_text()
  for words in ["punkterna ", "punkt "] { table = table.replace(words, "") }
  Wording.parse(table, "sv")
}

fn expect_read_rightly(scraps: [Scrap]) {
  line = scraps.map(scrap => scrap.written).join("")
  meant = numbers_in(
    scraps
      .map(scrap => if scrap.shown == "" { "{scrap.written}" } else { " {scrap.shown} " })
      .join("")
  )

  // A line is only refused if plain replacing would change its numbers.
  replaced = scraps.map(scrap => if scrap.shown == "" { scrap.written } else { scrap.shown })
  would_mislead = numbers_in(replaced.join("")) != meant

  for wording in [swedish(), english(), bare_wording()] {
    output = printed([line + "\n"] + headings, wording)
    expect (line, numbers_in(output.text)) == (line, meant + heading_numbers)
    expect (line, output.has_mistake) == (line, would_mislead)
  }
}

test "a reader sees the numbers that were cited, whatever stands beside them" (
  scraps: List<Scrap>,
) {
  expect_read_rightly(scraps)
}

test "so they do in every short line" {
  for a in Scrap.all {
    for b in Scrap.all {
      for c in Scrap.all { expect_read_rightly([a, b, c]) }
    }
  }
}

test "a table is accepted just if its words leave each number as it is" {
  fillers: [Str] = ["", ".", "..", "5", ".5", "5.", " 5 ", "–"]
  (row, first, last) = each(
    ("\{first}–\{last}", "\{first}", "\{last}"),
    ("\{others} och \{last}", "\{others}", "\{last}"),
    ("\{clauses} i bilaga \{number}", "\{number}", "\{clauses}"),
    ("punkt \{number}", "\{number}", ""),
  )

  for before in fillers {
    for between in fillers {
      for after in fillers {
        cell = "({before}{first}{between}{last}{after})"
        reading = numbers_in(cell.replace("\{", "7\{").replace("}", "}7"))
        meant = numbers_in(cell.replace("\{", " 7\{").replace("}", "}7 "))
        expect (cell, is_accepted(table_text().replace(row, cell))) == (cell, reading == meant)
      }
    }
  }
}

fn is_accepted(table: Str) -> Bool {
  _ = Wording.parse(table, "sv") catch _ { return false }
  true
}
