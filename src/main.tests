// These tests run the real main on a simulated machine.
import server/scenarios { CommandResult, becomes_true, run_command, start_command, write_file }
import ./samples { table_text }

const contract = "# Pris \{#pris}\nSe [[b, pris]].\n#appendix Lista\n# Varor \{#b}\n"

fn with_tool(scene: fn()) {
  table = table_text()
  files: [(Str, [u8])] = [("w.csv", table), ("short.csv", "phrase,sv\n"), ("in", contract)]
  scenarios.run(main, autostart: false, files: files, scene)
}

test "a contract comes from a file or standard input, in either language" with scenarios {
  with_tool(() => {
    swedish = CommandResult {
      stdout: "1 Pris\nSe punkt 1 i huvudavtalet samt punkt 1 i bilaga 1.\nBilaga 1 Lista\n1 Varor\n",
    }

    expect run_command("-w w.csv in") == swedish
    expect run_command("-w w.csv", input: contract) == swedish
    expect run_command("-w w.csv -", input: contract) == swedish
    expect run_command("--wording w.csv --language en in") == CommandResult {
      stdout: "1 Pris\nSe clause 1 of the main agreement and clause 1 of Appendix 1.\nAppendix 1 Lista\n1 Varor\n",
    }
  })
}

test "text without markup comes out byte for byte" with scenarios {
  with_tool(() => {
    for text in ["", "\n", "a", "\u{feff}å \r\n\r\n\tb\r", "a\n\n"] {
      expect run_command("-w w.csv", input: text) == CommandResult { stdout: text }
    }
  })
}

type Scrap = word | space | line_feed | carriage_return | byte_order_mark | long_word | reference

// The proofs start at the lines that were read, so this checks that those are the whole input.
test "text around references comes out byte for byte" (scraps: List<Scrap>) with scenarios {
  var input = "", expected = "", joined_lines = List<Int>()
  for scrap in scraps {
    if scrap is :reference and input.replace("\u{feff}", "").ends_with("]]") {
      expected.add("[!!! JOINED NUMBERS !!!]")
      joined_lines.push(input.count("\n") + 1)
    }

    text: Text = match scrap {
      :word => "år"
      :space => " "
      :line_feed => "\n"
      :carriage_return => "\r"
      :byte_order_mark => "\u{feff}"
      :long_word => "å".repeat(2047)  // The first read ends at 4,096 bytes.
      :reference => "[[a]]"
    }

    input.add(text)
    expected.add(if scrap is :reference { "punkt 1" } else { text })
  }

  with_tool(() => {
    expect run_command("-w w.csv", input: "# \{#a}\n{input}")
      == result_with_joins("1\n{expected}", joined_lines.map(line => line + 1))
    write_file("in", "{input}\n# \{#a}")
    expect run_command("-w w.csv in") == result_with_joins("{expected}\n1", joined_lines)
  })
}

fn result_with_joins(stdout: Str, lines: [Int]) -> CommandResult {
  message = "expected a space between a reference and a number or another reference"
  stderr = lines.map(line => "clauses: line {line}: {message}\n").join("")
  CommandResult { exit_code: if lines.is_empty() { 0 } else { 1 }, stdout, stderr }
}

test "an omitted clause leaves a marker, and the run fails" with scenarios {
  with_tool(() => {
    expect run_command("-w w.csv", input: "# A\nSe [[vite]].\n# B\n") == CommandResult {
      exit_code: 1,
      stdout: "1 A\nSe [!!! MISSING CLAUSE: vite !!!].\n2 B\n",
      stderr: "clauses: line 2: no clause has the label vite\n",
    }
  })
}

test "every other mistake leaves a marker, and the run fails" with scenarios {
  with_tool(() => {
    inputs: [[u8]] = ["# \{#a}\n# \{#a}", "## A", "#A", "# \{#}", "\{#a}", "[[a", [0xe5]]
    for input in inputs {
      result = run_command("-w w.csv", input: input)
      expect result.exit_code == 1 and result.stdout.count("[!!! ") == 1
      expect result.stderr.starts_with("clauses: line ") and result.stderr.count("\n") == 1
    }
  })
}

test "a reference that touches a digit leaves a marker, and the run fails" with scenarios {
  with_tool(() => {
    for after in ["5", ".2"] {
      result = run_command("-w w.csv", input: "# Pris \{#pris}\nSe [[pris]]{after}\n")
      expect result.stdout == "1 Pris\nSe punkt 1[!!! JOINED NUMBERS !!!]{after}\n"
      expect result.exit_code == 1
    }
  })
}

const misplaced = "[!!! MISPLACED HEADING !!!]"

fn misplaced_on(line: Int) -> Text {
  remedies = "start a new line (LF or CR LF) for a heading, or write \\# for plain text"
  "clauses: line {line}: a # in the middle of a line: {remedies}\n"
}

test "a heading in the middle of a line leaves a marker, and the run fails" with scenarios {
  with_tool(() => {
    expect run_command(
      "-w w.csv",
      input: "# Ersättning\nBetalning sker inom 30 dagar.# Sekretess\n## Tystnadsplikt \{#tystnad}\nSe [[tystnad]].\n",
    )
      == CommandResult {
        exit_code: 1,
        stdout: "1 Ersättning\nBetalning sker inom 30 dagar.{misplaced}# Sekretess\n1.1 Tystnadsplikt\nSe punkt 1.1.\n",
        stderr: misplaced_on(2),
      }

    expect run_command(
      "-w w.csv",
      input: "# Pris\nSe [[timpris]].\nUnderskrifter#appendix Prislista\n# Timpris \{#timpris}\n",
    )
      == CommandResult {
        exit_code: 1,
        stdout: "1 Pris\nSe punkt 2.\nUnderskrifter{misplaced}#appendix Prislista\n2 Timpris\n",
        stderr: misplaced_on(3),
      }
  })
}

test "so does one after a label or a reference, and its own label is misplaced" with scenarios {
  with_tool(() => {
    input = "# Fees \{#fees}## Interest\n## Invoices \{#invoices}\nSee [[fees, invoices]].### Late \{#late}\n"
    label_message =
      "clauses: line 3: a heading has only one label, on its line and before any other #\n"
    expect run_command("-w w.csv -l en", input: input) == CommandResult {
      exit_code: 1,
      stdout: "1 Fees {misplaced}## Interest\n1.1 Invoices\nSee clauses 1 and 1.1.{misplaced}### Late [!!! MISPLACED LABEL !!!]\{#late}\n",
      stderr: misplaced_on(1) + misplaced_on(3) + label_message,
    }
  })
}

test "so does one after a byte order mark or a lone CR, once" with scenarios {
  with_tool(() => {
    input = "# Pris\r\nSlut.\u{feff}## Ränta\r\nSlut.\r## Moms\r\n# Tvist\r\n"
    expect run_command("-w w.csv", input: input) == CommandResult {
      exit_code: 1,
      stdout: "1 Pris\r\nSlut.\u{feff}{misplaced}## Ränta\r\nSlut.\r{misplaced}## Moms\r\n2 Tvist\r\n",
      stderr: misplaced_on(2) + misplaced_on(3),
    }
  })
}

test "so does any # before whitespace or the end of the input" with scenarios {
  with_tool(() => {
    input = "# Uppdraget\nKoden skrivs i C# enligt order # 5 och i F#"
    expect run_command("-w w.csv", input: input) == CommandResult {
      exit_code: 1,
      stdout: "1 Uppdraget\nKoden skrivs i C{misplaced}# enligt order {misplaced}# 5 och i F{misplaced}#",
      stderr: misplaced_on(2).repeat(3),
    }
  })
}

test "any other # in the middle of a line is plain text" with scenarios {
  with_tool(() => {
    text = "Order #5 avser C#, se villkor.html#pris, #appendixet och"
    expect run_command("-w w.csv", input: "# Språk \{#språk}\n{text} [[språk]].\n")
      == CommandResult { stdout: "1 Språk\n{text} punkt 1.\n" }
  })
}

test "a # after a backslash prints as itself" with scenarios {
  with_tool(() => {
    input = """
      # Utveckling i C\\# \{#cs}
      \\## Ingen rubrik
      Enligt [[cs]] gäller order \\# 5, \\#6, \\### och \\#appendix här.

      """
    stdout = """
      1 Utveckling i C#
      ## Ingen rubrik
      Enligt punkt 1 gäller order # 5, #6, ### och #appendix här.

      """
    expect run_command("-w w.csv", input: input) == CommandResult { stdout }
  })
}

test "held mistakes are reported in order, each with its own line" with scenarios {
  with_tool(() => {
    result = run_command("-w w.csv", input: "\n[[x, a, y]]\n## \{#a}\n\n# \{#a} [[x]]\n# B")
    expect result.exit_code == 1
    expect result.stderr.lines() == [
      "clauses: line 2: no clause has the label x",
      "clauses: line 2: no clause has the label y",
      "clauses: line 3: this heading has no parent at the level above it",
      "clauses: line 5: an earlier heading already has the label a",
      "clauses: line 5: no clause has the label x",
    ]
  })
}

test "a run that can't start prints nothing" with scenarios {
  with_tool(() => {
    expect run_command("-w short.csv in")
      == CommandResult { exit_code: 2, stderr: "clauses: short.csv: clause has no row\n" }
    expect run_command("-w none in")
      == CommandResult { exit_code: 2, stderr: "clauses: none: no such file or folder\n" }
    expect run_command("-w w.csv none")
      == CommandResult { exit_code: 2, stderr: "clauses: none: no such file or folder\n" }
    expect run_command("in").exit_code == 2
  })
}

test "output flows while the input is still open" with scenarios {
  with_tool(() => {
    process = start_command("-w w.csv")
    process.type_text("# A\nSe [[b]].\n")
    expect becomes_true(1s, () => process.stdout() == "1 A\nSe ")
    process.type_text("# B \{#b}\n")
    expect becomes_true(1s, () => process.stdout() == "1 A\nSe punkt 2.\n2 B\n")
    process.close_input()
    expect process.wait_for_exit(1s) == 0
  })
}

test "a read or a write that fails isn't taken for the end of the contract" with scenarios {
  ending = each("", "\n")
  with_tool(() => {
    filler = "{"Text. ".repeat(1000)}\n".repeat(3)  // This takes several reads.
    whole = "1 A\nSe punkt 2.\n{filler}2 B{ending}"
    write_file("in", "# A\nSe [[b]].\n{filler}# B \{#b}{ending}")
    result = simulate(only: [:error], () => run_command("-w w.csv in"))
    if result.stderr.is_empty() {
      expect result == CommandResult { stdout: whole }
    } else {
      // Without its line ending, the last heading takes every read, so if one fails its reference
      // stays held. A write may fail too, and cut the output anywhere.
      is_held = ending == "" and not result.stderr.starts_with("clauses: standard output: ")
      released = if is_held { "1 A\nSe " } else { whole }
      expect result.exit_code == 2 and released.starts_with(result.stdout)
    }
  })
}
