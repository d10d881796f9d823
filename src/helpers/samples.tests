// The wording table that comes with the program, for other tests to use.

import ../wording { Wording }

const table_bytes: [u8] = embed "../../wording.csv"

pub fn table_text() -> Text { table_bytes.utf8() else panic("wording.csv is UTF-8") }
pub fn swedish() -> Wording { Wording.parse(table_text(), "sv") }
pub fn english() -> Wording { Wording.parse(table_text(), "en") }
