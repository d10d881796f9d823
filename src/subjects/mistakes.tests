// Each mistake leaves a marker and a message, and fails the run.

import server/scenarios { CommandResult, run_command }
import ../helpers/messages {
  bad_heading_on, bad_label_on, bad_reference_on, duplicate_label_on, misplaced_label_on,
  missing_clause_on, skipped_level_on,
}
import ../main { with_tool }

test "an omitted clause leaves a marker, and the run fails" with scenarios {
  with_tool(() => {
    expect run_command("-w w.csv", input: "# A\nSe [[vite]].\n# B\n") == CommandResult {
      exit_code: 1,
      stdout: "1 A\nSe [!!! MISSING CLAUSE: vite !!!].\n2 B\n",
      stderr: missing_clause_on(2, "vite"),
    }
  })
}

test "a bad label, level, heading, reference or byte leaves one marker, and the run fails"
    with scenarios {
  with_tool(() => {
    inputs: [[u8]] = ["# \{#a}\n# \{#a}", "## A", "#A", "# \{#}", "\{#a}", "[[a", [0xe5]]
    for input in inputs {
      result = run_command("-w w.csv", input: input)
      expect result.exit_code == 1 and result.stdout.count("[!!! ") == 1
      expect result.stderr.starts_with("clauses: line ") and result.stderr.count("\n") == 1
    }
  })
}

test "a contract with many mistakes comes out whole, with a marker for each" with scenarios {
  with_tool(() => {
    input = """
      # År \{#år}
      ### Djup \{#djup}
      # Igen \{#a\u{30a}r}
      Se [[a\u{30a}r, djup]], [[år,]] och [[djup
      #5 dagar
      # Två \{#x} \{#y}
      # Fel \{#a b}

      """
    stdout = """
      1 År
      1.0.1 [!!! SKIPPED LEVEL !!!] Djup
      2 [!!! DUPLICATE LABEL: år !!!] Igen
      Se punkterna 1 och 1.0.1, [!!! BAD REFERENCE !!!][[år,]] och [!!! BAD REFERENCE !!!][[djup
      [!!! BAD HEADING !!!]#5 dagar
      3 Två [!!! MISPLACED LABEL !!!]\{#y}
      4 Fel [!!! BAD LABEL !!!]\{#a b}

      """
    stderr = skipped_level_on(2)
      + duplicate_label_on(3, "år")
      + bad_reference_on(4).repeat(2)
      + bad_heading_on(5)
      + misplaced_label_on(6)
      + bad_label_on(7)
    expect run_command("-w w.csv", input: input) == CommandResult { exit_code: 1, stdout, stderr }
  })
}

test "held mistakes are reported in order, each with its own line" with scenarios {
  with_tool(() => {
    result = run_command("-w w.csv", input: "\n[[x, a, y]]\n## \{#a}\n\n# \{#a} [[x]]\n# B")
    expect result.exit_code == 1
    expect result.stderr
      == missing_clause_on(2, "x")
        + missing_clause_on(2, "y")
        + skipped_level_on(3)
        + duplicate_label_on(5, "a")
        + missing_clause_on(5, "x")
  })
}

// README.md gives these among the limits.
test "a disguised heading, a comment, and a letter or a dash beside a reference aren't mistakes"
    with scenarios {
  with_tool(() => {
    input = """
      # Pris \{#pris}
      # appendix\u{200b} Prislista
      Slut.#\u{200b} Vite
      <!--
      # Gammal \{#gammal}
      -->
      Se [[gammal]], [[pris]]a, [[pris]]:2, [[pris]]–[[gammal]] och \\\\#.

      """
    stdout = """
      1 Pris
      2 appendix\u{200b} Prislista
      Slut.#\u{200b} Vite
      <!--
      3 Gammal
      -->
      Se punkt 3, punkt 1a, punkt 1:2, punkt 1–punkt 3 och \\#.

      """
    expect run_command("-w w.csv", input: input) == CommandResult { stdout }
  })
}
