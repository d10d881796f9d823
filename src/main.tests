// These tests run the real main on a simulated machine.
import server/scenarios { CommandResult, becomes_true, run_command, start_command }
import ./samples { table_text }

const contract = "# Pris \{#pris}\nSe [[b, pris]].\n#appendix Lista\n# Varor \{#b}\n"

fn with_tool(scene: fn()) {
  table = table_text()
  files: [(Str, [u8])] = [("w.csv", table), ("short.csv", "phrase,sv\n"), ("in", contract)]
  scenarios.run(main, autostart: false, files: files, scene)
}

test "a contract comes from a file or standard input, in either language" with scenarios {
  with_tool(() => {
    swedish = CommandResult {
      stdout: "1 Pris\nSe punkt 1 i huvudavtalet samt punkt 1 i bilaga 1.\nBilaga 1 Lista\n1 Varor\n",
    }

    expect run_command("-w w.csv in") == swedish
    expect run_command("-w w.csv", input: contract) == swedish
    expect run_command("-w w.csv -", input: contract) == swedish
    expect run_command("--wording w.csv --language en in") == CommandResult {
      stdout: "1 Pris\nSe clause 1 of the main agreement and clause 1 of Appendix 1.\nAppendix 1 Lista\n1 Varor\n",
    }
  })
}

test "text without markup comes out byte for byte" with scenarios {
  with_tool(() => {
    for text in ["", "\n", "a", "\u{feff}å \r\n\r\n\tb\r", "a\n\n"] {
      expect run_command("-w w.csv", input: text) == CommandResult { stdout: text }
    }
  })
}

test "an omitted clause leaves a marker, and the run fails" with scenarios {
  with_tool(() => {
    expect run_command("-w w.csv", input: "# A\nSe [[vite]].\n# B\n") == CommandResult {
      exit_code: 1,
      stdout: "1 A\nSe [!!! MISSING CLAUSE: vite !!!].\n2 B\n",
      stderr: "clauses: line 2: no clause has the label vite\n",
    }
  })
}

test "every other mistake leaves a marker, and the run fails" with scenarios {
  with_tool(() => {
    inputs: [[u8]] = ["# \{#a}\n# \{#a}", "## A", "#A", "# \{#}", "\{#a}", "[[a", [0xe5]]
    for input in inputs {
      result = run_command("-w w.csv", input: input)
      expect result.exit_code == 1 and result.stdout.count("[!!! ") == 1
      expect result.stderr.starts_with("clauses: line ") and result.stderr.count("\n") == 1
    }
  })
}

test "a run that can't start prints nothing" with scenarios {
  with_tool(() => {
    expect run_command("-w short.csv in")
      == CommandResult { exit_code: 2, stderr: "clauses: short.csv: clause has no row\n" }
    expect run_command("-w none in")
      == CommandResult { exit_code: 2, stderr: "clauses: none: no such file or folder\n" }
    expect run_command("-w w.csv none")
      == CommandResult { exit_code: 2, stderr: "clauses: none: no such file or folder\n" }
    expect run_command("in").exit_code == 2
  })
}

test "output flows while the input is still open" with scenarios {
  with_tool(() => {
    process = start_command("-w w.csv")
    process.type_text("# A\nSe [[b]].\n")
    expect becomes_true(1s, () => process.stdout() == "1 A\nSe ")
    process.type_text("# B \{#b}\n")
    expect becomes_true(1s, () => process.stdout() == "1 A\nSe punkt 2.\n2 B\n")
    process.close_input()
    expect process.wait_for_exit(1s) == 0
  })
}
