// A character that can't be seen is copied like any other, and never lets a reference, a label or
// joined numbers pass unnoticed.

import unicode
import server/scenarios { CommandResult, run_command }
import ../helpers/driver { Printed, printed }
import ../helpers/messages { joined_numbers_on, misplaced_label_on, missing_clause_on, split_on }
import ../helpers/reader { headings }
import ../helpers/samples { edited_table, refusal, swedish }
import ../main { with_tool }
import ../wording { Wording }

// Every control character that isn't whitespace, and all that Unicode says isn't normally drawn.
fn hidden_chars() -> List<Char> {
  var all = List<Char>()
  for code in 0..=0x10ffff {
    c = Char.of(u32(code)) else continue
    is_control = unicode.category(c) is :control and not c.is_space()
    if is_control or unicode.is_default_ignorable(c) { all.push(c) }
  }

  all
}

// Joined numbers and indentation

test "a reference with only a control character between it and a number fails the run"
    with scenarios {
  with_tool(() => {
    joined = "[!!! JOINED NUMBERS !!!]"
    input =
      "# Pris \{#pris}\nSe [[pris]]\u{1f}5.\nÅr 2027\u{7f}[[pris]] och [[pris]]\u{1}[[pris]].\n"
    stdout = """
      1 Pris
      Se punkt 1{joined}\u{1f}5.
      År 2027\u{7f}{joined}punkt 1 och punkt 1\u{1}{joined}punkt 1.

      """
    stderr = joined_numbers_on(2) + joined_numbers_on(3).repeat(2)
    expect run_command("-w w.csv", input: input) == CommandResult { exit_code: 1, stdout, stderr }
  })
}

test "a control character is copied, and may indent a heading" with scenarios {
  with_tool(() => {
    input = """
      # Pris \{#pris}
      Ersätt\u{1f}ning enligt [[pris]]\t5 dagar.
      \u{1a}# Tvist \{#tvist}
      Se [[tvist]]\u{1f} ovan.

      """
    stdout = """
      1 Pris
      Ersätt\u{1f}ning enligt punkt 1\t5 dagar.
      \u{1a}2 Tvist
      Se punkt 2\u{1f} ovan.

      """
    expect run_command("-w w.csv", input: input) == CommandResult { stdout }
  })
}

// Whether a reader sees the same, and the run ends the same way, with the character at each "|".
fn changes_nothing(c: Char, line: Str, wording: Wording) -> Bool {
  output = printed([line.replace("|", "{c}")] + headings, wording)
  Printed { ..output, text: output.text.replace("{c}", "") }
      == printed([line.replace("|", "")] + headings, wording)
    and output.text.count("{c}") == line.count("|")
}

test "no character that can't be seen keeps numbers apart, or a heading from its number" {
  wording = swedish()
  line = each("[[b]]|5", "[[b]]|.|5", "5|[[b]]", "5|.|[[b]]", "[[a]]|[[b]]", "| |# A", "A\r|#5")
  for c in hidden_chars() {
    expect (line, c, changes_nothing(c, line, wording)) == (line, c, true)
  }
}

test "no character that can't be seen keeps numbers apart in a table" {
  cell = each("\{first}|\{last}", "5|\{first}–\{last}", "\{first}–\{last}|.|5")
  for c in hidden_chars() {
    table = edited_table("\{first}–\{last}", cell.replace("|", "{c}"))
    expect (cell, c, refusal(table) is not none) == (cell, c, true)
  }
}

// References and labels

test "a hidden character in [[ or \{# leaves a marker, and the run fails" with scenarios {
  with_tool(() => {
    input = "# Pris \{\u{200b}#pris}\nSe [\u{200b}[vite]] och [\u{ad}\u{1f}[vite]].\n# Tvist\n"
    stdout = """
      1 Pris [!!! BAD LABEL !!!]\{\u{200b}#pris}
      Se [!!! BAD REFERENCE !!!][\u{200b}[vite]] och [!!! BAD REFERENCE !!!][\u{ad}\u{1f}[vite]].
      2 Tvist

      """
    stderr = split_on(1, "\{#") + split_on(2, "[[").repeat(2)
    expect run_command("-w w.csv", input: input) == CommandResult { exit_code: 1, stdout, stderr }
  })
}

test "a split [[ inside escaped brackets doesn't pass for an escape" with scenarios {
  with_tool(() => {
    expect run_command("-w w.csv", input: "Se \\[[\u{200b}[vite]]\\].\n") == CommandResult {
      exit_code: 1,
      stdout: "Se \\[[!!! BAD REFERENCE !!!][\u{200b}[vite]]\\].\n",
      stderr: split_on(1, "[["),
    }
  })
}

test "hidden characters fail the run where they change the markup, and not before a whole reference"
    with scenarios {
  with_tool(() => {
    input = """
      # Pris \{#pris}
      \\[[\u{200b}[pris]]\\] och [[\u{200b}[[pris]]
      # Tid#\u{200b} Vite \{#vite}
      Se [[vite]].

      """
    stdout = """
      1 Pris
      \\[[!!! BAD REFERENCE !!!][\u{200b}[pris]]\\] och [[\u{200b}punkt 1
      2 Tid#\u{200b} Vite [!!! MISPLACED LABEL !!!]\{#vite}
      Se [!!! MISSING CLAUSE: vite !!!].

      """
    stderr = split_on(2, "[[") + misplaced_label_on(3) + missing_clause_on(4, "vite")
    expect run_command("-w w.csv", input: input) == CommandResult { exit_code: 1, stdout, stderr }
  })
}

test "no character that can't be seen hides a reference or a label" {
  wording = swedish()
  line = each("[|[vite]]", "\\[[|[vite]]\\]", "# A \{|#x}", "[[vite|]]", "[[vite]|]")
  for c in hidden_chars() {
    expect (line, c, printed([line.replace("|", "{c}")], wording).has_mistake) == (line, c, true)
  }
}

// What a heading's line may have, for a character that can't be seen to be pasted into.
table TitlePart | written: Str {
  reference     | "[[a]]"
  omitted       | "[[vite]]"
  label         | "\{#x}"
  open          | "["
  escaped_open  | "\\["
  brace         | "\{"
  digit         | "5"
  full_stop     | "."
  space         | " "
}

// A hidden character may keep a label from taking the space before it, so spaces are left out.
fn as_seen(line: Str, wording: Wording) -> Printed {
  output = printed(["# A {line}\n"] + headings, wording)
  Printed { ..output, text: output.text.replace("\u{200b}", "").replace(" ", "") }
}

fn expect_read_as_seen(parts: [TitlePart], wording: Wording) {
  line = parts.map(part => part.written).join("")
  meant = as_seen(line, wording)

  // A backslash only escapes what comes straight after it.
  places = List.filled_by(line.size + 1, at => at).filter(at => not line[..at].ends_with("\\"))
  for first in places {
    for second in places.filter(at => first <= at <= first + 3) {
      pasted = "{line[..first]}\u{200b}{line[first..second]}\u{200b}{line[second..]}"
      output = as_seen(pasted, wording)
      if not output.has_mistake { expect (pasted, output) == (pasted, meant) }
    }
  }
}

test "wherever hidden characters stand, a line reads as it looks or the run fails" (
  parts: List<TitlePart>,
) {
  // A long line nearly always has a mistake somewhere, so each stretch is tried by itself.
  wording = swedish()
  for at in 0..parts.size { expect_read_as_seen(parts[at..].first_items(5), wording) }
}

test "every short line with hidden characters reads as it looks or fails the run" {
  wording = swedish()
  for a in TitlePart.all {
    for b in TitlePart.all {
      for c in TitlePart.all { expect_read_as_seen([a, b, c], wording) }
    }
  }
}

// The label of a joined heading

test "a hidden character can't give a joined heading's label to the one before it" with scenarios {
  with_tool(() => {
    expect run_command("-w w.csv", input: "# Pris#\u{200b} Vite \{#vite}\n") == CommandResult {
      exit_code: 1,
      stdout: "1 Pris#\u{200b} Vite [!!! MISPLACED LABEL !!!]\{#vite}\n",
      stderr: misplaced_label_on(1),
    }
  })
}

test "a joined heading's label never goes to another, wherever hidden characters stand" {
  wording = swedish()
  start = each("#", "###", "#appendix", "#item", "#subitem")
  (heading, pasted) = ("{start} B \{#b}", each("\u{200b}", "\u{ad}\u{1f}"))
  for first in 0..=heading.size {
    for second in first..=heading.size {
      line = "# A{heading[..first]}{pasted}{heading[first..second]}{pasted}{heading[second..]}\n"
      output = printed([line, "[[b]]"], wording)
      expect (line, output.text.ends_with("\n[!!! MISSING CLAUSE: b !!!]")) == (line, true)
    }
  }
}
