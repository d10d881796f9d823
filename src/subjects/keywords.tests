// A line that starts with #appendix, #item or #subitem comes out as one, or fails the run.

import server/scenarios { CommandResult, run_command }
import ../helpers/driver { printed }
import ../helpers/indents { Indent }
import ../helpers/messages {
  bad_heading_on, joined_numbers_on, misplaced_heading_on, misplaced_label_on, spaced_keyword_on,
}
import ../helpers/samples { swedish }
import ../main { with_tool }
import ../wording { Wording }

test "an item that's misplaced or mistyped leaves a marker, and the run fails" with scenarios {
  with_tool(() => {
    stderr = misplaced_heading_on(2)
      + misplaced_label_on(2)
      + bad_heading_on(3)
      + joined_numbers_on(6)
      + misplaced_heading_on(6)
    input = """
      # Pris
      #item arvode,#item utlägg \{#utlägg}
      #items och #itemized
      \\#item och \\#subitem skrivs så.
      #item ränta \{#ränta}
      Se [[ränta]]5.#subitem
      """
    stdout = """
      1 Pris
      (a) arvode,[!!! MISPLACED HEADING !!!]#item utlägg [!!! MISPLACED LABEL !!!]\{#utlägg}
      [!!! BAD HEADING !!!]#items och #itemized
      #item och #subitem skrivs så.
      (b) ränta
      Se punkt 1 (b)[!!! JOINED NUMBERS !!!]5.[!!! MISPLACED HEADING !!!]#subitem
      """
    expect run_command("-w no_item_row.csv", input: input)
      == CommandResult { exit_code: 1, stdout, stderr }
  })
}

test "a space between # and appendix, item or subitem leaves a marker, and the run fails"
    with scenarios {
  with_tool(() => {
    stderr =
      spaced_keyword_on(2) + spaced_keyword_on(4) + misplaced_label_on(4) + spaced_keyword_on(5)
    input = """
      # Pris \{#pris}
      # appendix Prislista
      ## Timpris
      # item konsult \{#k}
        ##\tsubitem
      #item resor
      # Tvist
      Se [[pris]].

      """
    stdout = """
      1 Pris
      [!!! BAD HEADING !!!]# appendix Prislista
      1.1 Timpris
      [!!! BAD HEADING !!!]# item konsult [!!! MISPLACED LABEL !!!]\{#k}
        [!!! BAD HEADING !!!]##\tsubitem
      (a) resor
      2 Tvist
      Se punkt 1.

      """
    expect run_command("-w w.csv", input: input) == CommandResult { exit_code: 1, stdout, stderr }
  })
}

test "a title may start with a keyword in a longer word, with a capital or after its label"
    with scenarios {
  with_tool(() => {
    input = """
      # Appendix overview
      ## items supplied
      ## \{#x} item prices
      #item item by item, under [[x]]
      #appendix item list

      """
    stdout = """
      1 Appendix overview
      1.1 items supplied
      1.2 item prices
      (a) item by item, under clause 1.2
      Appendix 1 item list

      """
    expect run_command("-w w.csv -l en", input: input) == CommandResult { stdout }
  })
}

// What may stand between a line's # and its first word.
table Gap        | written: Str {
  space          | " "
  tab            | "\t"
  no_break_space | "\u{a0}"
  em_space       | "\u{2003}"
  cr             | "\r"
  page_break     | "\u{c}"
}

// `meant` is what an author who writes the word wants to see, after clause 1.1's item (a).
table FirstWord | written: Str  | meant: Str {
  appendix      | "appendix"    | "Bilaga 1"
  item          | "item"        | "(b)"
  subitem       | "subitem"     | "(i)"
  capitalized   | "Appendix"    | ""
  longer        | "items"       | ""
  punctuated    | "subitem,"    | ""
  later         | "an appendix" | ""
}

fn expect_level_as_meant(indent: Str, hashes: Str, gap: Str, word: FirstWord, wording: Wording) {
  for end in ["", "\n", "\r\n", " A\n", "\u{a0}A", " \{#a}\n"] {
    line = "{indent}{hashes}{gap}{word.written}{end}"
    output = printed(["#\n", "##\n", "#item\n", line], wording)
    is_well_written = if word.meant == "" { gap != "" } else { hashes == "#" and gap == "" }
    expect (line, output.has_mistake) == (line, not is_well_written)
    if output.has_mistake { continue }

    clause = if hashes == "#" { "2" } else { "1.2" }
    start = if word.meant == "" { "{clause}{gap}{word.written}" } else { "{word.meant}" }
    expect output.text.starts_with("1\n1.1\n(a)\n{indent}{start}")
  }
}

test "however it's spaced, an appendix or an item comes out as one or fails the run" (
  gaps: List<Gap>,
  indent: Indent,
) {
  wording = swedish()
  for size in 0..=gaps.size {
    gap = gaps[..size].map(gap => gap.written).join("")
    for hashes in ["#", "##"] {
      for word in FirstWord.all {
        expect_level_as_meant(indent.written, hashes, gap, word, wording)
      }
    }
  }
}
