// Says which characters can't be seen. They're copied like any others, but keep nothing apart.

import unicode

// That's a zero-width space, a soft hyphen, a byte order mark or the like, and any control
// character that isn't whitespace.
pub fn is_hidden(c: Char) -> Bool {
  unicode.is_default_ignorable(c)
    or (c is '\u{0}'..='\u{1f}' | '\u{7f}'..='\u{9f}' and not c.is_space())
}

pub fn trim(text: Str) -> Str { unicode.trim_where(text, is_hidden) }

// Unlike `trim`, this is written out, since `markup.parse_line`'s proof rests on its claim. That
// takes an invariant, which the loop in `unicode.split_prefix_where` can't be given.
pub fn trim_start(text: Str) -> Str {
  claim result == from_first_seen(text)

  var rest = text
  while rest.decode_char(0) is some((c, size)) and is_hidden(c) {
    invariant from_first_seen(rest) == from_first_seen(text)

    rest = rest[size..]
  }

  rest
}

pub spec fn from_first_seen(text: [u8]) -> [u8] {
  decreases text.size

  (c, size) = text.decode_char(0) else return text
  if is_hidden(c) { from_first_seen(text[size..]) } else { text }
}
