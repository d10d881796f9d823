// If a file that lacks its last newline is joined to the next, a heading lands in the middle of a
// line. Each heading is numbered, or the run fails.

import server/scenarios { CommandResult, run_command }
import ../helpers/driver { Printed, lines_of, printed }
import ../helpers/indents { Indent }
import ../helpers/messages { misplaced_heading_on, misplaced_label_on }
import ../helpers/reader { numbers_in }
import ../helpers/samples { swedish }
import ../main { with_tool }
import ../wording { Wording }

const misplaced = "[!!! MISPLACED HEADING !!!]"

test "a heading in the middle of a line leaves a marker, and the run fails" with scenarios {
  with_tool(() => {
    expect run_command(
      "-w w.csv",
      input: "# Ersättning\nBetalning sker inom 30 dagar.# Sekretess\n## Tystnadsplikt \{#tystnad}\nSe [[tystnad]].\n",
    )
      == CommandResult {
        exit_code: 1,
        stdout: "1 Ersättning\nBetalning sker inom 30 dagar.{misplaced}# Sekretess\n1.1 Tystnadsplikt\nSe punkt 1.1.\n",
        stderr: misplaced_heading_on(2),
      }

    expect run_command(
      "-w w.csv",
      input: "# Pris\nSe [[timpris]].\nUnderskrifter#appendix Prislista\n# Timpris \{#timpris}\n",
    )
      == CommandResult {
        exit_code: 1,
        stdout: "1 Pris\nSe punkt 2.\nUnderskrifter{misplaced}#appendix Prislista\n2 Timpris\n",
        stderr: misplaced_heading_on(3),
      }
  })
}

test "a heading after a label or a reference is misplaced, and so is its own label" with scenarios {
  with_tool(() => {
    input = "# Fees \{#fees}## Interest\n## Invoices \{#invoices}\nSee [[fees, invoices]].### Late \{#late}\n"
    expect run_command("-w w.csv -l en", input: input) == CommandResult {
      exit_code: 1,
      stdout: "1 Fees {misplaced}## Interest\n1.1 Invoices\nSee clauses 1 and 1.1.{misplaced}### Late [!!! MISPLACED LABEL !!!]\{#late}\n",
      stderr: misplaced_heading_on(1) + misplaced_heading_on(3) + misplaced_label_on(3),
    }
  })
}

test "a heading after a byte order mark or a lone CR is marked as misplaced, once" with scenarios {
  with_tool(() => {
    input = "# Pris\r\nSlut.\u{feff}## Ränta\r\nSlut.\r## Moms\r\n# Tvist\r\n"
    expect run_command("-w w.csv", input: input) == CommandResult {
      exit_code: 1,
      stdout: "1 Pris\r\nSlut.\u{feff}{misplaced}## Ränta\r\nSlut.\r{misplaced}## Moms\r\n2 Tvist\r\n",
      stderr: misplaced_heading_on(2) + misplaced_heading_on(3),
    }
  })
}

test "a # before whitespace or the end of the input is a misplaced heading" with scenarios {
  with_tool(() => {
    input = "# Uppdraget\nKoden skrivs i C# enligt order # 5 och i F#"
    expect run_command("-w w.csv", input: input) == CommandResult {
      exit_code: 1,
      stdout: "1 Uppdraget\nKoden skrivs i C{misplaced}# enligt order {misplaced}# 5 och i F{misplaced}#",
      stderr: misplaced_heading_on(2).repeat(3),
    }
  })
}

test "a # in the middle of a line is plain text if it doesn't look like a heading's"
    with scenarios {
  with_tool(() => {
    text = "Order #5 avser C#, se villkor.html#pris, #appendixet och"
    expect run_command("-w w.csv", input: "# Språk \{#språk}\n{text} [[språk]].\n")
      == CommandResult { stdout: "1 Språk\n{text} punkt 1.\n" }
  })
}

// One of the files that a contract is assembled from.
data ClauseFile {
  indent: Indent,
  is_appendix: Bool,
  label: LabelAt,
  has_body: Bool,
  separator: Separator,
}

type LabelAt = nowhere | before_title | after_title

// What comes between a file's text and the next file.
table Separator  | written: Str {
  lf             | "\n"
  cr_lf          | "\r\n"
  cr             | "\r"
  line_break     | "\u{b}"
  page_break     | "\u{c}"
  next_line      | "\u{85}"
  line_separator | "\u{2028}"
  paragraph      | "\u{2029}"
  space          | " "
  nothing        | ""
}

// The nth file's title is <n>, and a last line cites each label, as in "(n: punkt 1)".
fn assembled(files: [ClauseFile]) -> Printed {
  var text = "", citing = ""
  for at, file in files {
    text.add(file.indent.written)
    text.add(if file.is_appendix { "#appendix" } else { "#" })
    text.add(match file.label {
      :nowhere => " <{at}>"
      :before_title => " \{#k{at}} <{at}>"
      :after_title => " <{at}> \{#k{at}}"
    })

    if file.has_body { text.add("\nText.") }
    text.add(file.separator.written)
    if file.label is not :nowhere { citing.add("({at}: [[k{at}]])") }
  }

  printed("{text}\n{citing}".split('\n').map(line => "{line}\n"), swedish())
}

fn number_on(title: Int, text: Str) -> Text? {
  before = text.cut_text(" <{title}>").0
  if before.bytes.last() is some('0'..='9') { copy numbers_in(before).last() } else { none }
}

fn expect_assembled_rightly(files: [ClauseFile]) {
  output = assembled(files)
  if files.all(file => file.separator is :lf | :cr_lf) { expect not output.has_mistake }
  if output.has_mistake { return }

  for at, file in files {
    expect number_on(at, output.text) is not none
    if output.text.cut_text("({at}: ").1 is some(reference) {
      expect number_on(at, output.text) == numbers_in(reference)[0]
    } else {
      expect file.label is :nowhere
    }
  }
}

test "however files are joined, a run that succeeds numbers its headings and cites them rightly" (
  files: List<ClauseFile>,
) {
  // A long contract nearly always has a mistake somewhere, so each stretch is tried by itself too.
  expect_assembled_rightly(files)
  for at in 0..files.size { expect_assembled_rightly(files[at..].first_items(2)) }
}

// What a file may end with, whole or cut off.
table LastText    | written: Str {
  nothing         | ""
  word            | "Slut."
  space           | " "
  lf              | "\n"
  cr              | "\r"
  byte_order_mark | "\u{feff}"
  hash            | "#"
  appendix        | "#appendix"
  item            | "#item"
  subitem         | "#subitem"
  heading         | "# A"
  backslash       | "\\"
  brace           | "\{"
  label           | "\{#b}"
  brackets        | "[["
  reference       | "[[a]]"
}

fn expect_next_heading_noticed(endings: [LastText], wording: Wording) {
  first = "# \{#a}\n" + endings.map(ending => ending.written).join("")
  is_escaping = first.trim_end_chars("#").ends_with("\\") or first.ends_with("\\\{")
  if is_escaping { return }
  for heading in ["# <0>\n", "##\t<0>", "#appendix\u{a0}<0> \{#c}\n", "\u{feff}#appendix <0>"] {
    joined = first + heading
    output = printed(lines_of(joined), wording)
    number = number_on(0, output.text.replace("\t", " ").replace("\u{a0}", " "))
    expect (joined, output.has_mistake or number is not none) == (joined, true)
  }

  // The first file has an item, so that a subitem doesn't fail the run for the lack of one.
  for item in ["#item <0> \{#c}\n", "\u{feff} #item <0>", "#subitem <0>\n"] {
    joined = first.replace("\{#a}\n", "\{#a}\n#item\n") + item
    output = printed(lines_of(joined), wording)
    expect (joined, output.has_mistake or output.text.contains(") <0>")) == (joined, true)
  }
}

test "whatever a file ends with, the next one's heading is numbered or the run fails" (
  endings: List<LastText>,
) {
  // A long ending nearly always has a mistake of its own, so each of its tails is tried.
  wording = swedish()
  for at in 0..=endings.size { expect_next_heading_noticed(endings[at..], wording) }
}

test "after every short ending, the next file's heading is numbered or the run fails" {
  wording = swedish()
  for a in LastText.all {
    for b in LastText.all {
      for c in LastText.all { expect_next_heading_noticed([a, b, c], wording) }
    }
  }
}
