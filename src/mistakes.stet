// What can be wrong with a contract. Each mistake leaves a marker in the output and fails the run.

pub type Mistake =
  | missing_clause(Text)
  | duplicate_label(Text)
  | skipped_level
  | bad_heading
  | spaced_keyword
  | misplaced_heading
  | bad_label
  | split_label
  | misplaced_label
  | bad_reference
  | split_reference
  | joined_numbers
  | not_utf8

// Markers don't come from the wording table, so that no table can tone them down.
pub fn Mistake.marker(self) -> Text {
  claim result.starts_with("[!!! ") and result.ends_with(" !!!]")
  claim if self is :missing_clause(label) { result.contains(label) }

  match self {
    :missing_clause(label) => "[!!! MISSING CLAUSE: {label} !!!]"
    :duplicate_label(label) => "[!!! DUPLICATE LABEL: {label} !!!]"
    :skipped_level => "[!!! SKIPPED LEVEL !!!]"
    :bad_heading | :spaced_keyword => "[!!! BAD HEADING !!!]"
    :misplaced_heading => "[!!! MISPLACED HEADING !!!]"
    :bad_label | :split_label => "[!!! BAD LABEL !!!]"
    :misplaced_label => "[!!! MISPLACED LABEL !!!]"
    :bad_reference | :split_reference => "[!!! BAD REFERENCE !!!]"
    :joined_numbers => "[!!! JOINED NUMBERS !!!]"
    :not_utf8 => "[!!! NOT UTF-8 !!!]"
  }
}

pub fn Mistake.explanation(self) -> Text {
  match self {
    :missing_clause(label) => "no clause has the label {label}"
    :duplicate_label(label) => "an earlier heading already has the label {label}"
    :skipped_level => "this heading has no parent at the level above it"
    :bad_heading => "expected a space after a heading's # (write \\# for plain text)"
    :spaced_keyword => "a space between # and appendix, item or subitem: write #appendix (or #item, #subitem), or start the title with a capital"
    :misplaced_heading => "a # in the middle of a line: start a new line (LF or CR LF) for a heading, or write \\# for plain text"
    :bad_label => "expected a label such as \{#fees}"
    :split_label => "a hidden character splits this \{#: delete it, or type the \{# again"
    :misplaced_label => "a heading has only one label, on its line and before any other #"
    :bad_reference => "expected a reference such as [[fees]] or [[fees, term]], on one line"
    :split_reference => "a hidden character splits this [[: delete it, or type the [[ again"
    :joined_numbers => "expected a space between a reference and a number or another reference"
    :not_utf8 => "the line isn't UTF-8"
  }
}
