// A reader can tell which clauses and appendices a list names. For lists of items, see items.tests.

import server/scenarios { CommandResult, run_command, write_file }
import ../helpers/driver { printed }
import ../helpers/reader { headings, numbers_in }
import ../helpers/samples { edited_table, english, swedish }
import ../helpers/subsets { subsets }
import ../main { with_tool }

type Name = a | b | c | d | e | f | omitted | also_omitted
type Names = List<Name> where it.size > 0

test "citing labels again in a list changes nothing" (names: Names, picks: List<Size>) {
  once = names.map(name => name.name).join(", ")
  again = picks.map(pick => ", {names[pick % names.size].name}").join("")
  expect printed(["[[{once}{again}]]\n"] + headings, swedish())
    == printed(["[[{once}]]\n"] + headings, swedish())
}

test "three neighbors make a range, unless a subclause is cited between them" with scenarios {
  with_tool(() => {
    input = """
      [[^d, b, c]]
      [[a, b, b1, c]]
      [[a, b1, c]]
      [[z, x, y]] och [[x, z]]
      # A \{#a}
      # B \{#b}
      ## B1 \{#b1}
      # C \{#c}
      # D \{#d}
      #appendix X \{#x}
      #appendix Y \{#y}
      #appendix Z \{#z}
      [[^a, b, c]]

      """
    stdout = """
      Punkterna 2–4
      punkterna 1, 2, 2.1 och 3
      punkterna 1, 2.1 och 3
      bilagorna 1–3 och bilagorna 1 och 3
      1 A
      2 B
      2.1 B1
      3 C
      4 D
      Bilaga 1 X
      Bilaga 2 Y
      Bilaga 3 Z
      Punkterna 1–3 i huvudavtalet

      """
    expect run_command("-w w.csv", input: input) == CommandResult { stdout }
  })
}

test "a comma sets a whole appendix apart from another one's clause" with scenarios {
  with_tool(() => {
    input = """
      See [[rates, sla]].
      # Fees
      #appendix Prices
      # Rates \{#rates}
      #appendix Service levels \{#sla}
      # Uptime

      """
    stdout = """
      See clause 1 of Appendix 1, and Appendix 2.
      1 Fees
      Appendix 1 Prices
      1 Rates
      Appendix 2 Service levels
      1 Uptime

      """
    expect run_command("-w w.csv -l en", input: input) == CommandResult { stdout }

    // The comma comes from the table, so one without it reads as it's written.
    write_file("own.csv", edited_table("\"\{others}, and \{last}\"", "\{others} and \{last}"))
    expect run_command("-w own.csv -l en", input: input)
      == CommandResult { stdout: stdout.replace("1, and", "1 and") }
  })
}

// What a reader may take a reference to name, such as "2" for an appendix and "2:1" for its clause.
// The main agreement is 0. They carry "clause 1 of" on until a comma, "samt" or a new clause ends
// it.
fn parts_named_by(reference: Str) -> List<Text> {
  var named = List<Text>(), clauses = List<Int>(), is_at_clauses = false
  for word in reference.replace("huvudavtalet", "0").replace("main agreement", "0").words() {
    if word is "punkt" | "punkterna" | "clause" | "clauses" | "samt" { clauses.clear() }
    if word is "punkt" | "punkterna" | "clause" | "clauses" { is_at_clauses = true }
    if word is "i" | "of" { is_at_clauses = false }
    ends = numbers_in(word).filter_map(number => number.to_int())
    (some(first), some(last)) = (ends.first(), ends.last()) else continue
    for number in first..=last {
      if is_at_clauses {
        clauses.push(number)
      } else if clauses.is_empty() {
        named.push("{number}")
      } else {
        named.append(clauses.map(clause => "{number}:{clause}"))
      }
    }

    if word.ends_with(",") and not is_at_clauses { clauses.clear() }
  }

  named
}

test "a reader can tell a whole appendix from its clause, in every list" {
  wording = each(swedish(), english())
  all = "0:1 0:2 0:3 1 1:1 1:2 2 2:1 2:2 3 3:1 4".words().map(word => "{word}")
  lines = all.map(part => "{if part.has(':') { "#" } else { "#appendix" }} \{#{part}}\n")
  for cited in subsets(all) {
    reference = printed(lines + ["[[{cited.join(", ")}]]"], wording).text.lines()[all.size]
    expect (reference, parts_named_by(reference)) == (reference, cited)
  }
}
