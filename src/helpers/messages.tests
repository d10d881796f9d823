// What standard error has to say for each mistake. The words are written out here, and not taken
// from src/mistakes.stet, so that a slip there fails a test.

fn on(line: Int, message: Str) -> Text { "clauses: line {line}: {message}\n" }

pub fn missing_clause_on(line: Int, label: Str) -> Text {
  on(line, "no clause has the label {label}")
}

pub fn duplicate_label_on(line: Int, label: Str) -> Text {
  on(line, "an earlier heading already has the label {label}")
}

pub fn skipped_level_on(line: Int) -> Text {
  on(line, "this heading has no parent at the level above it")
}

pub fn bad_heading_on(line: Int) -> Text {
  on(line, "expected a space after a heading's # (write \\# for plain text)")
}

pub fn spaced_keyword_on(line: Int) -> Text {
  remedies = "write #appendix (or #item, #subitem), or start the title with a capital"
  on(line, "a space between # and appendix, item or subitem: {remedies}")
}

pub fn misplaced_heading_on(line: Int) -> Text {
  remedies = "start a new line (LF or CR LF) for a heading, or write \\# for plain text"
  on(line, "a # in the middle of a line: {remedies}")
}

pub fn bad_label_on(line: Int) -> Text { on(line, "expected a label such as \{#fees}") }

pub fn misplaced_label_on(line: Int) -> Text {
  on(line, "a heading has only one label, on its line and before any other #")
}

pub fn bad_reference_on(line: Int) -> Text {
  on(line, "expected a reference such as [[fees]] or [[fees, term]], on one line")
}

pub fn split_on(line: Int, opening: Str) -> Text {
  on(line, "a hidden character splits this {opening}: delete it, or type the {opening} again")
}

pub fn joined_numbers_on(line: Int) -> Text {
  on(line, "expected a space between a reference and a number or another reference")
}
