// The wording table that comes with the program, and ways for tests to vary it.

import ../wording { Wording }

const table_bytes: [u8] = embed "../../wording.csv"

pub fn table_text() -> Text { table_bytes.utf8() else panic("wording.csv is UTF-8") }
pub fn swedish() -> Wording { Wording.parse(table_text(), "sv") }
pub fn english() -> Wording { Wording.parse(table_text(), "en") }

pub fn edited_table(from: Str, to: Str) -> Text { table_text().replace(from, to) }

// Why the table is refused, or none if it's accepted.
pub fn refusal(table: Str, language: Str = "sv") -> Text? {
  _ = Wording.parse(table, language) catch e { return e.message }
  none
}
