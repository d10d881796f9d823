fn heading(depth: Size, label: Text? = none) -> Piece {
  :heading(Heading { level: :depth(depth), label })
}

fn reference(labels: [Text]) -> Piece { :reference(Reference { labels }) }

const misplaced: Piece = :mistake(:misplaced_heading)

test "plain text is one piece" {
  line = each("\n", "  Se [1] och \{x}, #3, a\\b]].\r\n", "no line ending")
  expect parse_line(line) == [:text(line)]
}

test "a heading has a level, and its label is hidden" {
  expect parse_line("# Pris\n") == [heading(1), :text(" Pris\n")]
  expect parse_line("### Pris \{#pris}\r\n") == [heading(3, "pris"), :text(" Pris\r\n")]
  expect parse_line("## \{#a} Text") == [heading(2, "a"), :text(" Text")]
  expect parse_line("#appendix Priser \{#b}") == [heading(0, "b"), :text(" Priser")]
  expect parse_line("#") == [heading(1)]
}

test "a heading may be indented, or follow a page break or a byte order mark" {
  start = each("  ", "\t", "\u{feff}", "\u{a0}", "\u{2003}", "\u{c}")
  expect parse_line("{start}# A") == [:text(start), heading(1), :text(" A")]
}

test "an item or a subitem stands where a heading would, and takes a label as it does" {
  (written, level) = each(("#item", Level.item), ("#subitem", Level.subitem))
  expect parse_line(written) == [:heading(Heading { level })]
  expect parse_line(" \u{200b}{written}\tA \{#a}\n")
    == [:text(" \u{200b}"), :heading(Heading { level, label: "a" }), :text("\tA\n")]
  for bad in ["{written}s", "{written}5", "#{written} A", "{written}appendix A"] {
    expect parse_line(bad) == [:mistake(:bad_heading), :text(bad)]
  }
}

test "a label takes only spaces and tabs with it" {
  kept = each("\u{c}", "\r", "\u{a0}")
  expect parse_line("# A{kept} \t\{#a}\n") == [heading(1, "a"), :text(" A{kept}\n")]
}

test "a title never runs into its number" {
  expect parse_line("# \{#a}5 dagar") == [heading(1, "a"), :text(" 5 dagar")]
  expect parse_line("#5 dagar") == [:mistake(:bad_heading), :text("#5 dagar")]
  expect parse_line("#appendix2") == [:mistake(:bad_heading), :text("#appendix2")]
}

test "references list labels" {
  expect parse_line("Se [[a]], [[ b ,c]].")
    == [:text("Se "), reference(["a"]), :text(", "), reference(["b", "c"]), :text(".")]
  expect parse_line("[[^a]]") == [:reference(Reference { labels: ["a"], is_capitalized: true })]
  expect parse_line("[[[a]]]") == [:text("["), reference(["a"]), :text("]")]
  expect parse_line("# Om [[a]] \{#b}") == [heading(1, "b"), :text(" Om "), reference(["a"])]
}

test "both spellings of å are the same label" {
  expect parse_line("[[a\u{30a}r]]") == [reference(["\u{e5}r"])]
  expect parse_line("# \{#a\u{30a}r}") == [heading(1, "\u{e5}r")]
}

test "a backslash makes markup plain text" {
  expect parse_line("\u{c}\\# A") == [:text("\u{c}# A")]
  expect parse_line("\\# \\[[a]] \\\{#b}") == [:text("# [[a]] \{#b}")]
}

test "a backslash makes a whole run of # plain text, anywhere in a line" {
  expect parse_line("# C\\## \{#a}") == [heading(1, "a"), :text(" C##")]
  expect parse_line("a\r\\## b \\\\# \{\\#c}") == [:text("a\r## b \\# \{#c}")]
}

test "markup that can't be read is marked and kept" {
  bad = each("[[", "[[a", "[[a]", "[[]]", "[[^]]", "[[a,]]", "[[a b]]", "[[a,\n")
  expect parse_line(bad) == [:mistake(:bad_reference), :text(bad)]
  expect parse_line("# \{#a b}") == [heading(1), :text(" "), :mistake(:bad_label), :text("\{#a b}")]
  expect parse_line("[[a [[b]]") == [:mistake(:bad_reference), :text("[[a "), reference(["b"])]
}

test "an opening that hidden characters split gets one marker, straight before it" {
  (split, z) = (Piece.mistake(:split_reference), each("\u{200b}", "\u{ad}\u{0}"))
  expect parse_line("[{z}[a]]") == [split, :text("[{z}[a]]")]
  expect parse_line("\\[{z}[a]]") == [:text("\\"), split, :text("[{z}[a]]")]
  expect parse_line("a\{{z}# b}") == [:text("a"), :mistake(:split_label), :text("\{{z}# b}")]
  for before in ["[", "[{z}", "\\["] {
    expect parse_line("{before}[{z}[a]]") == [:text(before), split, :text("[{z}[a]]")]
  }
}

test "a whole reference may follow brackets and hidden characters" {
  before = each("[\u{200b}", "[[\u{200b}", "[\u{200b}[", "\\\u{200b}")
  expect parse_line("{before}[[a]]") == [:text(before), reference(["a"])]
}

test "brackets that a reader can see are apart are plain text" {
  line = each("[ [a]]", "[a]]", "[\u{200b} [a]]", "[\t[a]]", "[\u{85}[a]]", "\{ #a}")
  expect parse_line(line) == [:text(line)]
}

test "a label has to be a heading's only one" {
  expect parse_line("Slut.# B \{#b}")
    == [:text("Slut."), misplaced, :text("# B "), :mistake(:misplaced_label), :text("\{#b}")]
  expect parse_line("# \{#a} \{#b}")
    == [heading(1, "a"), :text(" "), :mistake(:misplaced_label), :text("\{#b}")]
}

test "a title may have a # of its own, unless it looks like a heading's" {
  expect parse_line("# Order #5 \{#a}") == [heading(1, "a"), :text(" Order #5")]
  expect parse_line("# \{#a} C# och F#")
    == [heading(1, "a"), :text(" C"), misplaced, :text("# och F"), misplaced, :text("#")]
  expect parse_line("# C# \{#a}")
    == [heading(1), :text(" C"), misplaced, :text("# "), :mistake(:misplaced_label), :text("\{#a}")]
}

test "a run of # in the middle of a line gets one marker, straight before it" {
  before = each("a", "  Se [1] och \{x}, ", "a\r", "a\u{2028}\u{200b}")
  run = each(
    "# 3, a\\b]].\r\n",
    "###\tB",
    "#\n",
    "##appendix\u{a0}B",
    "#appendix",
    "#item B",
    "##subitem",
  )
  expect parse_line(before + run) == [:text(before), misplaced, :text(run)]
}

test "after a line break that isn't LF, any run of # is a misplaced heading" {
  expect parse_line("a\r##5") == [:text("a\r"), misplaced, :text("##5")]
}

test "a longer word after a # in the middle of a line is plain text" {
  line = each("a#items B", "a#subitem, B", "a#appendixitem B", "a#sub B")
  expect parse_line(line) == [:text(line)]
}

test "a # that's part of other markup isn't a misplaced heading" {
  expect parse_line("# A \{# a } \\\{# b") == [heading(1, "a"), :text(" A \{# b")]
  expect parse_line("a\{# B") == [:text("a"), :mistake(:bad_label), :text("\{# B")]
  expect parse_line("\\\{## B") == [:text("\{#"), misplaced, :text("# B")]
}

test "a heading that isn't UTF-8 is marked, and still counts" {
  expect parse_line(['#', ' ', 0xe5]) == [:mistake(:not_utf8), heading(1), :text(" \u{fffd}")]
}
