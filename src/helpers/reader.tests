// Reads the output as a person would, who sees only the finished text and not where one part of it
// ends and the next begins. The claims are about one part at a time, so they don't cover this.

// Each number that a reader sees, such as 15 or 1.2.
pub fn numbers_in(written: Str) -> List<Text> {
  text = written.replace("\u{200b}", "")
  var spaced = ""
  for at, byte in text.bytes {
    is_inner_dot =
      byte == '.' and text.get(at - 1) is some('0'..='9') and text.get(at + 1) is some('0'..='9')
    spaced.push_char(if byte.is_digit() or is_inner_dot { Char(byte) } else { ' ' })
  }

  spaced.words().map(word => "{word}")
}

// Clauses 1 to 3, appendix 1, its clause 1, and appendix 2.
pub const headings: List<Text> = [
  "# \{#a}\n",
  "# \{#b}\n",
  "# \{#c}\n",
  "#appendix \{#d}\n",
  "# \{#e}\n",
  "#appendix \{#f}\n",
]
