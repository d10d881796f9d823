// What has to come out for a contract. Only claims use this, and it has to stay apart from the code
// that it checks.

part of filter

// All that's printed for one part.
spec fn words_for(output: Output, wording: Wording) -> [u8] {
  with_markers(content_words(output.content, wording), output.mistakes)
}

spec fn content_words(content: Content, wording: Wording) -> [u8] {
  match content {
    :text(text) => text
    :number(place) => phrasing.heading_words(place, wording)
    :citation(citation) => phrasing.reference_words(citation, wording)
  }
}

spec fn with_markers(words: [u8], mistakes: [Mistake]) -> [u8] {
  last = mistakes.last() else return words
  before = with_markers(words, mistakes[..mistakes.size - 1])
  if before.size == 0 { last.marker() } else { before + " " + last.marker() }
}
