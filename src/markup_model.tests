// Parses jumbles of markup, and compares them with a plain model that goes a character at a time.
// The model is written from README.md and NOTES.md, and calls none of the program's code.

import ./markup { Heading, Piece, Reference, parse_line }
import ./mistakes { Mistake }

const fragments: List<Text> = [
  "#",
  "#appendix",
  " ",
  "[[",
  "]]",
  "[",
  "\{#",
  "}",
  "\\",
  "å",
  ",",
  "^",
  "\u{feff}",
  "# ",
  "\{#a}",
  "[[a]]",
  "]",
  "§",
  "5",
  "\t",
  "\r",
  "\u{c}",
  "\u{a0}",
  ".",
  "\u{200b}",
  "#item",
  "#subitem",
  "item",
  "\u{1f}",
  "\{\u{200b}",
]

type Fragment = Int where 0 <= it < 30

// These know only the characters that the fragments have.
fn is_space(c: Char) -> Bool { c is ' ' | '\t' | '\r' | '\n' | '\u{c}' | '\u{a0}' }
fn is_hidden(c: Char) -> Bool { c is '\u{feff}' | '\u{200b}' | '\u{1f}' }
fn is_space_or_hidden(c: Char) -> Bool { is_space(c) or is_hidden(c) }
fn is_in_label(c: Char) -> Bool { c is 'a'..='z' | 'å' | '5' | '.' }

fn text_of(chars: [Char]) -> Text { chars.map(c => "{c}").join("") }
fn seen(text: Str) -> Text { text_of(text.char_list().filter(c => not is_hidden(c))) }
fn ends_word(rest: Str) -> Bool { rest.char_list().first_items(1).all(is_space) }

fn trimmed(text: Str) -> Text {
  chars = text.char_list()
  first = chars.find_where(c => not is_space(c)) else return ""
  last = chars.find_last_where(c => not is_space(c)) else return ""
  text_of(chars[first..last + 1])
}

fn label_in(written: Str) -> Text? {
  label = trimmed(written)
  if label.is_empty() or not label.char_list().all(is_in_label) { none } else { label }
}

// Returns the reference that the text starts with, and what follows it.
fn reference_at(text: Str) -> (Reference, Str)? {
  (body, after) = (try text.strip_prefix("[[")).cut_text("]]")
  list = trimmed(body)
  var labels = List<Text>()
  for name in (list.strip_prefix("^") else list).split(',') {
    labels.push_unique(try label_in(name))
  }

  (Reference { labels, is_capitalized: list.starts_with("^") }, try after)
}

fn label_at(text: Str) -> (Text, Str)? {
  (body, after) = (try text.strip_prefix("\{#")).cut('}')
  (try label_in(body), try after)
}

fn heading_at(text: Str) -> (Heading, Str) {
  if text.strip_prefix("#appendix") is some(title) { return (Heading { level: :depth(0) }, title) }
  if text.strip_prefix("#item") is some(title) { return (Heading { level: :item }, title) }
  if text.strip_prefix("#subitem") is some(title) { return (Heading { level: :subitem }, title) }
  depth = text.bytes.find_where(byte => byte != '#') else text.size
  (Heading { level: :depth(depth) }, text[depth..])
}

fn is_spaced_keyword(line: Str) -> Bool {
  words = text_of(line.char_list().map(c => if is_space(c) { ' ' } else { c }))
  [hashes, "appendix" | "item" | "subitem", ..] = words.words().list() else return false
  hashes.bytes.all(byte => byte == '#')
}

// Moves one character from the line to the pieces.
fn copy_char(edit pieces: List<Piece>, rest: Str) -> Str {
  c = rest.char_list()[0]
  pieces.push(:text("{c}"))
  rest[c.utf8_size()..]
}

fn model_pieces(line: Str) -> List<Piece> {
  var pieces = List<Piece>(), rest = line
  while rest.char_list().first() is some(c) and is_space_or_hidden(c) {
    rest = copy_char(edit pieces, rest)
  }

  if rest.starts_with("#") {
    (heading, title) = heading_at(rest)
    is_spaced = is_spaced_keyword(rest)
    if ends_word(title) and not is_spaced {
      pieces.push(:heading(heading))
      rest = title
    } else {
      pieces.push(:mistake(if is_spaced { :spaced_keyword } else { :bad_heading }))
      while rest.starts_with("#") { rest = copy_char(edit pieces, rest) }
    }
  }

  var is_run_in = false  // whether something like a second heading has come
  while not rest.is_empty() {
    unlabeled = pieces.find_where(piece => piece is :heading(heading) and heading.label is none)
    if rest.starts_with("\\") and seen(rest).starts_with("\\[[[") {
      rest = copy_char(edit pieces, rest)
    } else if rest.starts_with("\\[[") or rest.starts_with("\\\{#") {
      pieces.push(:text(rest[1..3]))
      rest = rest[3..]
    } else if rest.starts_with("\\#") {
      rest = rest[1..]
      while rest.starts_with("#") { rest = copy_char(edit pieces, rest) }
    } else if reference_at(rest) is some((reference, after)) {
      pieces.push(:reference(reference))
      rest = after
    } else if label_at(rest) is some((label, after)) and unlabeled is some(at) and not is_run_in {
      if edit pieces[at] is :heading(heading) { heading.label = label }
      while ends_word(after) and pieces.last() is some(:text(" " | "\t")) { _ = pieces.pop() }
      rest = after
    } else if mistake_at(rest) is some(mistake) {
      pieces.push(:mistake(mistake))
      rest = copy_char(edit pieces, rest)
      while is_hidden(rest.char_list()[0]) { rest = copy_char(edit pieces, rest) }
      rest = copy_char(edit pieces, rest)
    } else if rest.starts_with("#") {
      if looks_like_heading(rest) or ends_with_break(pieces) {
        pieces.push(:mistake(:misplaced_heading))
      }

      if looks_like_heading(seen(rest)) { is_run_in = true }
      while rest.starts_with("#") { rest = copy_char(edit pieces, rest) }
    } else {
      rest = copy_char(edit pieces, rest)
    }
  }

  with_joins_marked(pieces)
    .chunks_by(piece => piece is :text(_))
    .flat_map(run => if run[0] is :text(_) { [Piece.text(plain_text(run))] } else { copy run })
}

fn looks_like_heading(text: Str) -> Bool {
  after = text.trim_start_chars("#")
  ["", "appendix", "item", "subitem"].any(
    word => after.strip_prefix(word) is some(end) and ends_word(end)
  )
}

fn ends_with_break(pieces: [Piece]) -> Bool {
  for piece in reverse pieces {
    :text(text) = piece else return false
    if text == "\r" or text == "\u{c}" { return true }
    if not text.char_list().all(is_space_or_hidden) { return false }
  }

  false
}

// Each piece of text is still one character, or two that aren't digits or full stops.
fn with_joins_marked(pieces: [Piece]) -> List<Piece> {
  shapes = pieces.map(piece => match piece {
    :reference(_) => "r"
    :text("5") => "5"
    :text(".") => "."
    :text("\u{feff}" | "\u{200b}" | "\u{1f}") => ""
    else => " "
  })

  var marked = List<Piece>()
  for at, piece in pieces {
    (before, after) = (shapes[..at].join(""), shapes[at..].join(""))
    if (shapes[at] == "r" and ["5", "5.", "r", "r."].any(end => before.ends_with(end)))
        or (shapes.get(at - 1) == "r" and ["5", ".5"].any(start => after.starts_with(start))) {
      marked.push(:mistake(:joined_numbers))
    }

    marked.push(piece)
  }

  marked
}

fn mistake_at(text: Str) -> Mistake? {
  if text.starts_with("[") and seen(text).starts_with("[[") and not seen(text).starts_with("[[[") {
    return if text.starts_with("[[") { :bad_reference } else { :split_reference }
  }

  if label_at(text) is not none { return :misplaced_label }
  if text.starts_with("\{#") { return :bad_label }
  if text.starts_with("\{") and seen(text).starts_with("\{#") { :split_label } else { none }
}

fn plain_text(pieces: [Piece]) -> Text {
  pieces.filter_map(piece => if piece is :text(text) { text } else { none }).join("")
}

fn is_subsequence(part: [u8], whole: [u8]) -> Bool {
  var found = 0
  for byte in whole {
    if part.get(found) == byte { found += 1 }
  }

  found == part.size
}

fn expect_parsed_well(line: Str) {
  pieces = parse_line(line)
  expect (line, pieces) == (line, model_pieces(line))

  // The rest doesn't depend on the model. No text is added or moved, and no markup can have a §.
  text = plain_text(pieces)
  expect is_subsequence(text, line) and text.count("§") == line.count("§")
  expect text.ends_with("\n") == line.ends_with("\n")
  expect pieces.count(piece => piece is :heading(_)) <= 1

  // A label only shows if it was escaped, or has a marker.
  marked = pieces.count(piece => piece is :mistake(:bad_label | :misplaced_label))
  expect text.count("\{#") == line.count("\\\{#") + marked
}

test "any jumble of markup keeps its text and hides its label" (picks: List<Fragment>) {
  jumble = picks.map(pick => fragments[pick]).join("")
  for line in [jumble, "{jumble}\n", "# {jumble}\r\n"] { expect_parsed_well(line) }
}

// Random jumbles seldom close their markup.
test "every short jumble keeps its text and hides its label, on a heading or inside markup" {
  (start, end) = each(("", ""), ("# ", "\n"), ("# \{#", "} A"), ("[[", "]]"))
  for a in fragments {
    for b in fragments {
      for c in fragments { expect_parsed_well("{start}{a}{b}{c}{end}") }
    }
  }
}
