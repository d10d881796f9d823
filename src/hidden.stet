// Says which characters can't be seen. They're copied like any others, but keep nothing apart.

import unicode

// That's a zero-width space, a soft hyphen, a byte order mark or the like, and any control
// character that isn't whitespace.
pub fn is_hidden(c: Char) -> Bool {
  unicode.is_default_ignorable(c)
    or (c is '\u{0}'..='\u{1f}' | '\u{7f}'..='\u{9f}' and not c.is_space())
}

pub fn trim(text: Str) -> Str { unicode.trim_where(text, is_hidden) }
