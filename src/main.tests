// These tests run the real main on a simulated machine. They're about its options, its input and
// its output. The tests of a contract's rules are in src/subjects/.

import server/scenarios { CommandResult, becomes_true, run_command, start_command, write_file }
import ./helpers/messages { joined_numbers_on, missing_clause_on }
import ./helpers/samples { table_text }

const contract = "# Pris \{#pris}\nSe [[b, pris]].\n#appendix Lista\n# Varor \{#b}\n"

// Sets up a machine where `run_command` runs the program, and w.csv is the supplied table.
pub fn with_tool(scene: fn()) {
  table = table_text()
  files: [(Str, [u8])] = [
    ("w.csv", table),
    ("no_item_row.csv", table.cut_text("item,").0),
    ("header_only.csv", "phrase,sv\n"),
    ("in", contract),
  ]
  scenarios.run(main, autostart: false, files: files, scene)
}

// Options and files

test "a contract comes from a file or standard input, in either language" with scenarios {
  with_tool(() => {
    swedish = CommandResult {
      stdout: "1 Pris\nSe punkt 1 i huvudavtalet samt punkt 1 i bilaga 1.\nBilaga 1 Lista\n1 Varor\n",
    }

    expect run_command("-w w.csv in") == swedish
    expect run_command("-w w.csv", input: contract) == swedish
    expect run_command("-w w.csv -", input: contract) == swedish
    expect run_command("--wording w.csv --language en in") == CommandResult {
      stdout: "1 Pris\nSe clause 1 of the main agreement, and clause 1 of Appendix 1.\nAppendix 1 Lista\n1 Varor\n",
    }
  })
}

const example: [u8] = embed "../example/avtal.txt"

test "README.md's example prints what it shows, with and without the clause that it omits"
    with scenarios {
  with_tool(() => {
    input = example.utf8_lossy()
    stdout = """
      TJÄNSTEAVTAL

      1 Uppdraget
      Leverantören utför tjänsterna enligt bilaga 1.
      2 Ersättning
      2.1 Arvodet framgår av punkt 1 i bilaga 1.
      2.2 Betalning sker inom 30 dagar.
      2.3 Vid dröjsmål utgår ränta.
      3 Sekretess
      4 Avtalets upphörande
      Punkterna 2.1–2.3 och 3 gäller även därefter.

      Bilaga 1 Specifikation
      1 Timpris
      Priset omfattar allt arbete enligt punkt 1 i huvudavtalet.

      """
    expect run_command("-w w.csv", input: input) == CommandResult { stdout }

    omitted = run_command("-w w.csv", input: input.replace("# Sekretess \{#sekretess}\n", ""))
    expect omitted == CommandResult {
      exit_code: 1,
      stdout: stdout
        .replace("3 Sekretess\n4", "3")
        .replace("och 3", "[!!! MISSING CLAUSE: sekretess !!!]"),
      stderr: missing_clause_on(10, "sekretess"),
    }
  })
}

test "a table saved by Excel may add a language, and leave out the row for items" with scenarios {
  with_tool(() => {
    table = """
      phrase;sv;de
      clause;punkt \{number};Ziffer \{number}
      clauses;punkterna \{numbers};Ziffern \{numbers}
      appendix;bilaga \{number};Anlage \{number}
      appendices;bilagorna \{numbers};Anlagen \{numbers}
      appendix_heading;Bilaga \{number};Anlage \{number}
      in_main;\{clauses} i huvudavtalet;\{clauses} des Hauptvertrags
      in_appendix;\{clauses} i bilaga \{number};Anlage \{number}, \{clauses}
      range;\{first}–\{last};\{first} bis \{last}
      last_number;\{others} och \{last};\{others} und \{last}
      last_group;\{others} samt \{last};\{others} sowie \{last}
      ;;

      """
    input = """
      # Preis \{#a}
      #item fest \{#fest}
      # Frist \{#b}
      # Haftung \{#c}
      Siehe [[c, a, b]], [[fest]] und [[std, b]].
      #appendix Sätze
      # Stunde \{#std}
      """
    stdout = """
      1 Preis
      (a) fest
      2 Frist
      3 Haftung
      Siehe Ziffern 1 bis 3, Ziffer 1 (a) und Ziffer 2 des Hauptvertrags sowie Anlage 1, Ziffer 1.
      Anlage 1 Sätze
      1 Stunde
      """
    write_file("firma.csv", "\u{feff}" + table.replace("\n", "\r\n"))
    write_file("vertrag.txt", input.replace("\n", "\r\n"))
    expect run_command("--wording firma.csv --language de vertrag.txt")
      == CommandResult { stdout: stdout.replace("\n", "\r\n") }
  })
}

test "a language that the table lacks is refused" with scenarios {
  with_tool(() => {
    stderr = "clauses: w.csv: the header must have one column called \"fi\"\n"
    expect run_command("-w w.csv -l fi", input: "# Pris\n")
      == CommandResult { exit_code: 2, stderr }
  })
}

test "a run that can't start prints nothing" with scenarios {
  with_tool(() => {
    expect run_command("-w header_only.csv in")
      == CommandResult { exit_code: 2, stderr: "clauses: header_only.csv: clause has no row\n" }
    expect run_command("-w none in")
      == CommandResult { exit_code: 2, stderr: "clauses: none: no such file or folder\n" }
    expect run_command("-w w.csv none")
      == CommandResult { exit_code: 2, stderr: "clauses: none: no such file or folder\n" }
    expect run_command("in").exit_code == 2
  })
}

// Copying text

test "text without markup comes out byte for byte" with scenarios {
  with_tool(() => {
    for text in ["", "\n", "a", "\u{feff}å \r\n\r\n\tb\r", "a\n\n"] {
      expect run_command("-w w.csv", input: text) == CommandResult { stdout: text }
    }
  })
}

type Scrap = word | space | line_feed | carriage_return | byte_order_mark | long_word | reference

// The proofs start at the lines that were read, so this checks that those are the whole input.
test "text around references comes out byte for byte" (scraps: List<Scrap>) with scenarios {
  var input = "", expected = "", joined_lines = List<Int>()
  for scrap in scraps {
    if scrap is :reference and input.replace("\u{feff}", "").ends_with("]]") {
      expected.add("[!!! JOINED NUMBERS !!!]")
      joined_lines.push(input.count("\n") + 1)
    }

    text: Text = match scrap {
      :word => "år"
      :space => " "
      :line_feed => "\n"
      :carriage_return => "\r"
      :byte_order_mark => "\u{feff}"
      :long_word => "å".repeat(2047)  // The first read ends at 4,096 bytes.
      :reference => "[[a]]"
    }

    input.add(text)
    expected.add(if scrap is :reference { "punkt 1" } else { text })
  }

  with_tool(() => {
    expect run_command("-w w.csv", input: "# \{#a}\n{input}")
      == result_with_joins("1\n{expected}", joined_lines.map(line => line + 1))
    write_file("in", "{input}\n# \{#a}")
    expect run_command("-w w.csv in") == result_with_joins("{expected}\n1", joined_lines)
  })
}

fn result_with_joins(stdout: Str, lines: [Int]) -> CommandResult {
  stderr = lines.map(line => joined_numbers_on(line)).join("")
  CommandResult { exit_code: if lines.is_empty() { 0 } else { 1 }, stdout, stderr }
}

// Reading and writing

test "output flows while the input is still open" with scenarios {
  with_tool(() => {
    process = start_command("-w w.csv")
    process.type_text("# A\nSe [[b]].\n")
    expect becomes_true(1s, () => process.stdout() == "1 A\nSe ")
    process.type_text("# B \{#b}\n")
    expect becomes_true(1s, () => process.stdout() == "1 A\nSe punkt 2.\n2 B\n")
    process.close_input()
    expect process.wait_for_exit(1s) == 0
  })
}

test "a read or a write that fails isn't taken for the end of the contract" with scenarios {
  ending = each("", "\n")
  with_tool(() => {
    filler = "{"Text. ".repeat(1000)}\n".repeat(3)  // This takes several reads.
    whole = "1 A\nSe punkt 2.\n{filler}2 B{ending}"
    write_file("in", "# A\nSe [[b]].\n{filler}# B \{#b}{ending}")
    result = simulate(only: [:error], () => run_command("-w w.csv in"))
    if result.stderr.is_empty() {
      expect result == CommandResult { stdout: whole }
    } else {
      // Without its line ending, the last heading takes every read, so if one fails its reference
      // stays held. A write may fail too, and cut the output anywhere.
      is_held = ending == "" and not result.stderr.starts_with("clauses: standard output: ")
      released = if is_held { "1 A\nSe " } else { whole }
      expect result.exit_code == 2 and released.starts_with(result.stdout)
    }
  })
}
