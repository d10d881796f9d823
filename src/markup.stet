// Splits a line of a contract into its heading, its references and its plain text.

import unicode
import ./hidden
import ./mistakes { Mistake }
import ./outline { Level }
import ./seams

// An item or a subitem is read as a heading too, at a level of its own.
pub data Heading { level: Level, label: Text? = none }
pub data Reference { labels: List<Text>, is_capitalized: Bool = false }

pub type Piece = text(Text) | heading(Heading) | reference(Reference) | mistake(Mistake)

// The words that may follow a heading's #.
table Keyword | level: Level {
  appendix    | :depth(0)
  item        | :item
  subitem     | :subitem
}

// What comes straight after a run of #, up to whitespace or the end of the input. A heading has
// nothing or a keyword there, since a title that starts with a digit would run into the number.
type Word = nothing | keyword(Keyword) | other

// A [[ or a {#. One that hidden characters split has its size in bytes, with those included.
type Opening = whole | split(Int)

const markup_starts = ascii_set("\\[\{#")
const brackets = ascii_set("[]")
const braces = ascii_set("\{}")
const blanks = ascii_set(" \t")

// The line includes its line ending, if it has one.
pub fn parse_line(bytes: [u8]) -> List<Piece> {
  claim if not is_utf8(bytes) { result.has(:mistake(:not_utf8)) }

  // A line that can't have any markup is passed on whole.
  claim if is_utf8(bytes) and is_plain(bytes) { result is [:text(text)] and text == bytes }

  line = bytes.utf8() else return [Piece.mistake(:not_utf8)] + parse_text(bytes.utf8_lossy())
  parse_text(line)
}

// It has no #, and no two opening brackets that are seen side by side.
spec fn is_plain(line: [u8]) -> Bool {
  line.size > 0 and not line.has('#') and every at in 0..line.size {
    if line[at] == '[' { not hidden.from_first_seen(line[at + 1..]).starts_with("[") }
  }
}

fn parse_text(line: Str) -> List<Piece> {
  claim if is_plain(line) { result is [:text(text)] and text == line }

  var parser = Parser { rest: line }
  parser.read_start()
  while parser.rest.find_in(markup_starts) is some(at) {
    invariant if is_plain(line) {
      parser.pieces.is_empty() and parser.text + parser.rest == line
    }

    parser.keep(at)
    prove if is_plain(line) { is_plain(parser.rest) }

    parser.read_markup()
  }

  parser.keep(parser.rest.size)
  parser.end_text()
  take parser.pieces
}

type Parser {
  rest: Str,
  pieces: List<Piece> = [],
  text: Text = "",           // plain text that isn't in pieces yet
  heading_at: Size? = none,  // the heading in pieces, as long as it can take a label
}

fn Parser.skip(edit self, size: Int) { @rest = @rest[size..] }

fn Parser.keep(edit self, size: Int) {
  @text.add(@rest[..size])
  @skip(size)
}

// Whether a reference comes straight before the text that isn't in pieces yet.
fn Parser.follows_reference(self) -> Bool { @pieces.last() is some(:reference(_)) }

fn Parser.end_text(edit self) {
  if @follows_reference() and seams.joins_number_before(@text) {
    @pieces.push(:mistake(:joined_numbers))
  }

  if not @text.is_empty() { @pieces.push(:text(replace(edit @text, ""))) }
}

fn Parser.add(edit self, take piece: Piece) {
  @end_text()
  @pieces.push(piece)
}

// Leaves markup that can't be read in the text, after its marker.
fn Parser.reject(edit self, mistake: Mistake, size: Int) {
  @add(:mistake(mistake))
  @keep(size)
}

// Reads the indentation, and a heading's hashes if there are any. Hidden characters may indent it
// too, since each joined file may bring a byte order mark.
fn Parser.read_start(edit self) {
  (indent, _) = unicode.split_prefix_where(@rest, is_space_or_hidden)
  @keep(indent.size)
  hashes = @rest.skip(0, "#")
  if hashes == 0 { return }
  match word_at(@rest[hashes..]) {
    // "# appendix" may be meant as an appendix, or as a clause with that title.
    :nothing if word_after_spaces(@rest[hashes..]) is :keyword(_) =>
      @reject(:spaced_keyword, hashes)
    :nothing => @read_heading(:depth(hashes), hashes)
    :keyword(keyword) if hashes == 1 => @read_heading(keyword.level, hashes + keyword.name.size)
    :keyword(_) | :other => @reject(:bad_heading, hashes)
  }
}

fn Parser.read_heading(edit self, level: Level, size: Int) {
  @add(:heading(Heading { level }))
  @heading_at = @pieces.size - 1
  @skip(size)
}

fn Parser.read_markup(edit self) {
  claim if is_plain(old @rest) {
    @pieces == old @pieces and @text + @rest == old @text + old @rest
  }

  if (@rest.starts_with("\\[[") and reference_opening(@rest[1..]) is some(:whole))
      or @rest.starts_with("\\\{#") {
    @skip(1)
    @keep(2)
  } else if @rest.starts_with("\\#") {
    @skip(1)
    @keep(@rest.skip(0, "#"))
  } else if reference_opening(@rest) is some(opening) {
    match opening {
      :whole => @read_reference()
      :split(size) => @reject(:split_reference, size)
    }
  } else if label_opening(@rest) is some(opening) {
    match opening {
      :whole => @read_label()
      :split(size) => @reject(:split_label, size)
    }
  } else if @rest.starts_with("#") {
    @read_inner_hashes()
  } else {
    @keep(1)
  }
}

// If a file lacks its last newline, the next file's heading lands in the middle of a line. That
// can't be told from "C# och", so both are mistakes.
fn Parser.read_inner_hashes(edit self) {
  hashes = @rest.skip(0, "#")

  // Any number of # will do before a keyword, since the first may be the end of the earlier file.
  is_like_heading = word_at(@rest[hashes..]) is not :other
  (_, gap) = unicode.split_suffix_where(@text, is_space_or_hidden)
  if is_like_heading or gap.chars.any(is_shown_as_line_break) { @add(:mistake(:misplaced_heading)) }
  @keep(hashes)

  // A later label may be meant for that heading, so the line's own mustn't take it. Here, hidden
  // characters after the # are ignored, or a reference to that label would show the wrong number.
  if @heading_at is not none and word_as_seen(@rest) is not :other { @heading_at = none }
}

fn Parser.read_reference(edit self) {
  body = enclosed(@rest[2..], brackets, "]]") else return @reject(:bad_reference, 2)
  reference = parse_reference(body) else return @reject(:bad_reference, 2)

  // A table may put the number first or last, so both ends of a reference count as digits.
  if seams.joins_number_after(@text) or (@follows_reference() and seams.joins_both(@text)) {
    @add(:mistake(:joined_numbers))
  }

  @add(:reference(reference))
  @skip(body.size + 4)
}

fn Parser.read_label(edit self) {
  body = enclosed(@rest[2..], braces, "}") else return @reject(:bad_label, 2)
  label = parse_label(body) else return @reject(:bad_label, 2)
  at = @heading_at.take() else return @reject(:misplaced_label, 2)
  :heading(heading) = edit @pieces[at] else panic("heading_at is the index of a heading")
  heading.label = label
  @skip(body.size + 3)

  // The space before the label goes too, unless it's all that keeps two words apart.
  if is_at_word_end(@rest) { @text.truncate(@text.trim_end_chars(blanks).size) }
}

// If a reader sees the two characters at the start of the text, returns what follows them.
fn after_pair(text: Str, first: Str, second: Str) -> Str? {
  hidden.trim_start(try text.strip_prefix(first)).strip_prefix(second)
}

// The opening that takes up the text as far as `rest`. A whole one has just its two characters.
fn opening_before(rest: Str, text: Str) -> Opening {
  size = text.size - rest.size
  if size == 2 { :whole } else { :split(size) }
}

// Only the last two brackets of a run open a reference, and hidden characters don't end the run.
fn reference_opening(text: Str) -> Opening? {
  claim if result is not none {
    text.starts_with("[") and hidden.from_first_seen(text[1..]).starts_with("[")
  }

  rest = try after_pair(text, "[", "[")
  if hidden.trim_start(rest).starts_with("[") { none } else { opening_before(rest, text) }
}

fn label_opening(text: Str) -> Opening? {
  rest = try after_pair(text, "\{", "#")
  opening_before(rest, text)
}

fn word_at(text: Str) -> Word {
  if is_at_word_end(text) { return :nothing }
  keyword = Keyword.all.first_where(keyword => text.starts_with(keyword.name)) else return :other
  if is_at_word_end(text[keyword.name.size..]) { :keyword(keyword) } else { :other }
}

fn word_after_spaces(text: Str) -> Word {
  (_, rest) = unicode.split_prefix_where(text, c => c.is_space())
  word_at(rest)
}

// The word that a reader sees, without its hidden characters. Giving up at a character that no
// keyword has keeps a line that's full of # from being searched again for each one.
fn word_as_seen(text: Str) -> Word {
  (word, rest) = unicode.split_prefix_where(text, c => c is 'a'..='z' or hidden.is_hidden(c))
  if not is_at_word_end(rest) { return :other }
  word_at(unicode.split_where(word, hidden.is_hidden).join(""))
}

// Returns the text before `close`. Giving up at the first delimiter keeps a line that's full of
// unclosed markup from being searched again for each one.
fn enclosed(text: Str, delimiters: AsciiSet, close: Str) -> Str? {
  end = try text.find_in(delimiters)
  if text[end..].starts_with(close) { text[..end] } else { none }
}

fn is_space_or_hidden(c: Char) -> Bool { c.is_space() or hidden.is_hidden(c) }

fn is_shown_as_line_break(c: Char) -> Bool {
  c is '\r' | '\u{b}' | '\u{c}' | '\u{85}' | '\u{2028}' | '\u{2029}'
}

fn is_at_word_end(rest: Str) -> Bool {
  (next, _) = rest.decode_char(0) else return true
  next.is_space()
}

fn parse_reference(body: Str) -> Reference? {
  list = unicode.trim(body)
  var labels = Set<Text>()
  for name in list.trim_prefix("^").split(',') { labels.add(try parse_label(name)) }
  Reference { labels: labels.keys(), is_capitalized: list.starts_with("^") }
}

// Editors differ on whether å is one character or two, so labels are compared in one form.
fn parse_label(written: Str) -> Text? {
  label = unicode.nfc(unicode.trim(written))
  if label.is_empty() { return none }
  for c in label.chars {
    if not (unicode.is_letter(c) or c is '0'..='9' | '-' | '_' | '.' | ':') { return none }
  }

  label
}
