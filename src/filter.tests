import ./helpers/driver { printed_by_line }
import ./helpers/samples { swedish }

fn flow(lines: [Text], is_short: Bool = false) -> List<Text> {
  printed_by_line(lines, swedish(), is_short)
}

test "a reference to an earlier clause, or to its own, doesn't wait" {
  expect flow(["# A \{#a}\n", "Se [[a]].\n", "# Om [[b]] \{#b}\n"])
    == ["1 A\n", "Se punkt 1.\n", "2 Om punkt 2\n", ""]
}

test "text flows up to a forward reference, and on when its clause comes" {
  expect flow(["Se [[b]].\n", "# A\n", "# B \{#b}\n", "Slut\n"])
    == ["Se ", "", "punkt 2.\n1 A\n2 B\n", "Slut\n", ""]
}

test "released text stops again at the next forward reference" {
  expect flow(["[[a]], [[b]]\n", "# \{#a}\n", "# \{#b}\n"])
    == ["", "punkt 1, ", "punkt 2\n1\n2\n", ""]
}

test "a list waits for all of its clauses" {
  expect flow(["[[a, c, b]] [[d, a]]\n", "# \{#a}\n", "# \{#b}\n", "# \{#c}\n", "# \{#d}\n"])
    == ["", "", "", "punkterna 1–3 ", "punkterna 1 och 4\n1\n2\n3\n4\n", ""]
}

test "a held reference is worded for where it stood" {
  expect flow(["[[a]]\n", "# \{#a} [[b]] [[a]]\n", "#appendix \{#b} [[a]]\n"]).join("")
    == "punkt 1\n1 bilaga 1 punkt 1\nBilaga 1 punkt 1 i huvudavtalet\n"
}

test "an omitted clause is marked at the end, and the rest still comes out" {
  expect flow(["Se [[x]].\n", "# A \{#a}\n", "[[a, y]]\n"])
    == ["Se ", "", "", "[!!! MISSING CLAUSE: x !!!].\n1 A\npunkt 1 [!!! MISSING CLAUSE: y !!!]\n"]
}

test "a label that's repeated in a list counts once" {
  expect flow(["[[x, y, x]]"]).join("") == "[!!! MISSING CLAUSE: x !!!] [!!! MISSING CLAUSE: y !!!]"
}

test "a heading that's run into the one before doesn't hand it its label" {
  ending = each("", "\r")
  expect flow(["# Betalning.{ending}# Sekretess \{#s}\n", "Se [[s]].\n"])
    .join("")
    .ends_with("Sekretess [!!! MISPLACED LABEL !!!]\{#s}\nSe [!!! MISSING CLAUSE: s !!!].\n")
}

test "a heading doesn't go unnumbered for a character that can't be seen" {
  expect flow(["# A\n", "\u{200b}# B\n", "## C\n"]).join("") == "1 A\n\u{200b}2 B\n2.1 C\n"
}

test "a heading after a line break that isn't LF is marked" {
  expect flow(["# A\r# B\r"]).join("") == "1 A\r[!!! MISPLACED HEADING !!!]# B\r"
}

test "a repeated label and a skipped level are marked" {
  expect flow(["# A \{#a}\n", "# B \{#a}\n", "### C\n", "[[a]]"]) == [
    "1 A\n",
    "2 [!!! DUPLICATE LABEL: a !!!] B\n",
    "2.0.1 [!!! SKIPPED LEVEL !!!] C\n",
    "punkt 1",
    "",
  ]
}

test "letters restart at each heading, and numerals at each item too" {
  lines: [Text] = [
    "# A\n", "#item\n", "#subitem\n", "Text\n", "#subitem\n", "#item\n", "#subitem\n", "## B\n",
    "#item",
  ]
  expect flow(lines).join("") == "1 A\n(a)\n(i)\nText\n(ii)\n(b)\n(i)\n1.1 B\n(a)"
}

test "a reference to an item waits for it, and gives its whole address" {
  expect flow(["[[^a]]\n", "#appendix\n", "#\n", "#item \{#a}\n", "#subitem \{#b} [[b]]"]) == [
    "",
    "",
    "",
    "Punkt 1 (a) i bilaga 1\nBilaga 1\n1\n(a)\n",
    "(i) punkt 1 (a)(i) i bilaga 1",
    "",
  ]
}

const skipped = "[!!! SKIPPED LEVEL !!!]"

test "an item doesn't stand in for the clause that a heading lacks" {
  expect flow(["#item \{#a}\n", "#subitem\n", "## \{#b}\n", "#item \{#c}\n", "[[c, b, a]]"])
      .join("")
    == "(a) {skipped}\n(i)\n0.1 {skipped}\n(a)\npunkterna 0 (a), 0.1 och 0.1 (a)"
}

test "each subitem that has no item is marked once" {
  expect flow(["#subitem\n", "#subitem \{#a}\n", "[[a]]"]).join("")
    == "(i) {skipped}\n(ii) {skipped}\npunkt 0 (0)(ii)"
}

test "a short reference is worded for where it stood, and waits only for its targets" {
  lines: [Text] = ["# [[b]] [[c]] [[b]]\n", "#item\n", "#item \{#b}\n", "#\n", "#item \{#c} [[c]]"]
  expect flow(lines, is_short: true)
    == ["1 ", "", "punkt (b) ", "", "punkt 2 (a) punkt (b)\n(a)\n(b)\n2\n(a) punkt (a)", ""]
}

test "a reference doesn't stand in a clause or an item that was skipped" {
  expect flow(["#item \{#a} [[a]]\n", "#\n", "#subitem \{#b} [[b]]"], is_short: true).join("")
    == "(a) {skipped} punkt 0 (a)\n1\n(i) {skipped} punkt (0)(i)"
}
