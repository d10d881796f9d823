// Each mistake leaves a marker and a message, and fails the run.

import server/scenarios { CommandResult, run_command }
import ../helpers/messages { duplicate_label_on, missing_clause_on, skipped_level_on }
import ../main { with_tool }

test "an omitted clause leaves a marker, and the run fails" with scenarios {
  with_tool(() => {
    expect run_command("-w w.csv", input: "# A\nSe [[vite]].\n# B\n") == CommandResult {
      exit_code: 1,
      stdout: "1 A\nSe [!!! MISSING CLAUSE: vite !!!].\n2 B\n",
      stderr: missing_clause_on(2, "vite"),
    }
  })
}

test "a bad label, level, heading, reference or byte leaves one marker, and the run fails"
    with scenarios {
  with_tool(() => {
    inputs: [[u8]] = ["# \{#a}\n# \{#a}", "## A", "#A", "# \{#}", "\{#a}", "[[a", [0xe5]]
    for input in inputs {
      result = run_command("-w w.csv", input: input)
      expect result.exit_code == 1 and result.stdout.count("[!!! ") == 1
      expect result.stderr.starts_with("clauses: line ") and result.stderr.count("\n") == 1
    }
  })
}

test "held mistakes are reported in order, each with its own line" with scenarios {
  with_tool(() => {
    result = run_command("-w w.csv", input: "\n[[x, a, y]]\n## \{#a}\n\n# \{#a} [[x]]\n# B")
    expect result.exit_code == 1
    expect result.stderr
      == missing_clause_on(2, "x")
        + missing_clause_on(2, "y")
        + skipped_level_on(3)
        + duplicate_label_on(5, "a")
        + missing_clause_on(5, "x")
  })
}
