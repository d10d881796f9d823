import ./outline { items_mark }
import ./ranges { shorten }
import ./helpers/samples { english, swedish }

fn in_swedish(places: [Place], is_from_appendix: Bool = false) -> Text {
  citation_text(Citation { runs: shorten(places), is_from_appendix }, swedish())
}

test "headings show their numbers" {
  expect heading_text([0, 4, 12], swedish()) == "4.12"
  expect heading_text([2, 1], swedish()) == "1"
  expect heading_text([2], swedish()) == "Bilaga 2"
  expect heading_text([2], english()) == "Appendix 2"
}

test "a reference gives one clause, lists two, and makes a range of three" {
  expect in_swedish([]) == ""
  expect in_swedish([[0, 4, 2]]) == "punkt 4.2"
  expect in_swedish([[0, 4], [0, 4]]) == "punkt 4"
  expect in_swedish([[0, 2], [0, 1]]) == "punkterna 1 och 2"
  expect in_swedish([[0, 1, 1], [0, 1, 2], [0, 1, 3]]) == "punkterna 1.1–1.3"
  expect in_swedish([[0, 1], [0, 2], [0, 3], [0, 5], [0, 6]]) == "punkterna 1–3, 5 och 6"
}

test "a reference gives whole appendices, alone or as a range" {
  expect in_swedish([[2]]) == "bilaga 2"
  expect in_swedish([[1], [2], [3], [5]]) == "bilagorna 1–3 och 5"
}

test "a number that could be mistaken says where it is" {
  expect in_swedish([[1, 2]]) == "punkt 2 i bilaga 1"
  expect in_swedish([[1, 2]], is_from_appendix: true) == "punkt 2 i bilaga 1"
  expect in_swedish([[0, 2]], is_from_appendix: true) == "punkt 2 i huvudavtalet"
  expect in_swedish([[2], [1, 3], [0, 1], [0, 2]])
    == "punkterna 1 och 2 i huvudavtalet, punkt 3 i bilaga 1 samt bilaga 2"
}

fn in_clause(clause: Int, counts: [Int]) -> Place { [0, clause, items_mark] + counts }

fn items_in_swedish(items: [[Int]]) -> Text {
  in_swedish(items.map(counts => in_clause(1, counts)))
}

test "an item that ends a range or follows a sibling shows only its last bracket" {
  expect items_in_swedish([[1], [2]]) == "punkterna 1 (a) och (b)"
  expect items_in_swedish([[1], [3], [4], [5], [7]]) == "punkterna 1 (a), (c)–(e) och (g)"
  expect items_in_swedish([[2, 1], [2, 2], [2, 3], [2, 5]]) == "punkterna 1 (b)(i)–(iii) och (v)"
}

test "an item that doesn't end a range or follow a sibling shows its whole address" {
  expect items_in_swedish([[2, 2], [3]]) == "punkterna 1 (b)(ii) och 1 (c)"
  expect items_in_swedish([[1, 1], [2, 2]]) == "punkterna 1 (a)(i) och 1 (b)(ii)"
  expect items_in_swedish([[1], [2], [3], [3, 1]]) == "punkterna 1 (a)–(c) och 1 (c)(i)"
  expect in_swedish([[0, 1], in_clause(1, [1]), in_clause(2, [2])])
    == "punkterna 1, 1 (a) och 2 (b)"
}

test "a reference can start a sentence" {
  citation = Citation { runs: shorten([[0, 1], [1, 2]]), is_capitalized: true }
  expect citation_text(citation, english())
    == "Clause 1 of the main agreement, and clause 2 of Appendix 1"
  expect capitalized("överenskommelse") == "Överenskommelse"
}
