// Any # can be written so that it prints as itself, and only a backslash straight before its own
// two brackets makes a reference plain text.

import server/scenarios { CommandResult, run_command }
import ../helpers/driver { Printed, lines_of, printed }
import ../helpers/messages { missing_clause_on }
import ../helpers/samples { swedish }
import ../main { with_tool }
import ../wording { Wording }

// Escaping a #

test "a # after a backslash prints as itself" with scenarios {
  with_tool(() => {
    input = """
      # Utveckling i C\\# \{#cs}
      \\## Ingen rubrik
      Enligt [[cs]] gäller order \\# 5, \\#6, \\### och \\#appendix här.

      """
    stdout = """
      1 Utveckling i C#
      ## Ingen rubrik
      Enligt punkt 1 gäller order # 5, #6, ### och #appendix här.

      """
    expect run_command("-w w.csv", input: input) == CommandResult { stdout }
  })
}

// Whatever could change the meaning of a # beside it.
table BesideHash  | written: Str {
  hash            | "#"
  appendix        | "appendix"
  item            | "item"
  subitem         | "subitem"
  backslash       | "\\"
  brace           | "\{"
  label_end       | "a}"
  space           | " "
  cr              | "\r"
  lf              | "\n"
  byte_order_mark | "\u{feff}"
}

fn expect_escapable(neighbors: [BesideHash], wording: Wording) {
  text = neighbors.map(neighbor => neighbor.written).join("")
  each_escaped = text.replace("#", "\\#")
  runs_escaped = each_escaped.replace("#\\#", "##").replace("#\\#", "##")
  for written in [each_escaped, runs_escaped] {
    expect (written, printed(lines_of(written), wording)) == (written, Printed { text })
    if not text.has('\n') {
      // A title can only start with one of the words if its label comes first.
      is_word_first = "{text}.".words().first() is some("appendix" | "item" | "subitem")
      heading = if is_word_first { "# \{#a} {written}.\n" } else { "# {written}. \{#a}\n" }
      expect (written, printed([heading, "[[a]]"], wording))
        == (written, Printed { text: "1 {text}.\npunkt 1" })
    }
  }
}

test "any # can be written so that it prints as itself" (neighbors: List<BesideHash>) {
  expect_escapable(neighbors, swedish())
}

test "a # can be written so that it prints as itself, in every short text" {
  wording = swedish()
  for a in BesideHash.all {
    for b in BesideHash.all {
      for c in BesideHash.all {
        expect_escapable([a, b, :hash, c], wording)
        expect_escapable([a, :hash, b, c], wording)
      }
    }
  }
}

// Square brackets and backslashes around a reference

test "an omitted clause inside Markdown's escaped brackets leaves a marker" with scenarios {
  with_tool(() => {
    input = "# Pris\nDröjsmål regleras i \\[[[vite]]\\].\n"
    expect run_command("-w w.csv", input: input) == CommandResult {
      exit_code: 1,
      stdout: "1 Pris\nDröjsmål regleras i \\[[!!! MISSING CLAUSE: vite !!!]\\].\n",
      stderr: missing_clause_on(2, "vite"),
    }
  })
}

test "the last two brackets of a run open a reference" with scenarios {
  with_tool(() => {
    input = """
      # Pris \{#pris}
      Se \\[[[vite]]\\], [[[pris]]] och [\u{200b}[[pris]]].
      Skriv \\[[pris]] eller [\\[[pris]]], inte [ [pris]].
      # Vite \{#vite}

      """
    stdout = """
      1 Pris
      Se \\[punkt 2\\], [punkt 1] och [\u{200b}punkt 1].
      Skriv [[pris]] eller [[[pris]]], inte [ [pris]].
      2 Vite

      """
    expect run_command("-w w.csv", input: input) == CommandResult { stdout }
  })
}

// Whatever may stand around a reference.
table BesideReference | written: Str {
  open                | "["
  close               | "]"
  escaped_open        | "\\["
  backslash           | "\\"
  space               | " "
  zero_width          | "\u{200b}"
}

fn expect_reference_noticed(before: [BesideReference], after: [BesideReference], wording: Wording) {
  (start, end) = (before.map(part => part.written), after.map(part => part.written))
  line = "{start.join("")}[[vite]]{end.join("")}\n"
  (omitted, present) = (printed([line], wording), printed([line, "# \{#vite}"], wording))
  if before.last() is some(:backslash) {
    expect (line, omitted.text.contains("[[vite]]")) == (line, true)
  } else {
    expect (line, omitted.text.count("[!!! MISSING CLAUSE: vite !!!]")) == (line, 1)
    expect omitted.has_mistake and present.text.count("punkt 1") == 1
  }
}

test "only a backslash straight before it hides a reference, whatever brackets stand around it" (
  before: List<BesideReference>,
  after: List<BesideReference>,
) {
  expect_reference_noticed(before, after, swedish())
}

test "only a backslash straight before it hides a reference, after every short run of brackets" {
  wording = swedish()
  for a in BesideReference.all {
    for b in BesideReference.all {
      for c in BesideReference.all {
        for d in BesideReference.all { expect_reference_noticed([a, b, c], [d], wording) }
      }
    }
  }
}
