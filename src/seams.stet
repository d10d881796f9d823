// Says whether text would be read as part of a number beside it, as "5" or ".2" would after "1".

import ./hidden

pub fn joins_number_before(text: Str) -> Bool {
  hidden.trim(hidden.trim(text).trim_prefix(".")).get(0) is some('0'..='9')
}

pub fn joins_number_after(text: Str) -> Bool {
  hidden.trim(hidden.trim(text).trim_suffix(".")).bytes.last() is some('0'..='9')
}

// Whether two numbers would be read as one, with just this text between them.
pub fn joins_both(text: Str) -> Bool { hidden.trim(text) is "" | "." }
