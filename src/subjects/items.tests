// Items and subitems get their brackets, and a reader can tell which of them a reference names.

import server/scenarios { CommandResult, run_command, write_file }
import ../helpers/addresses { label_for, letters, line_for, named_by, numerals }
import ../helpers/driver { printed }
import ../helpers/messages { duplicate_label_on, missing_clause_on, skipped_level_on }
import ../helpers/samples { edited_table, english, swedish }
import ../helpers/subsets { subsets }
import ../main { with_tool }
import ../wording { Wording }

test "items are lettered and cited, with a table that has no row for them" with scenarios {
  with_tool(() => {
    input = """
      # Uppsägning
      Vid uppsägning enligt [[konkurs]] återbetalas inget.
      ## Part får säga upp avtalet om motparten
        #item begår väsentligt avtalsbrott, \{#brott}
        #item försätts i konkurs. \{#konkurs}
      Kunden får också säga upp avtalet om Leverantören
        #item byter ägare, \{#ägare}
        #item förlorar sitt tillstånd, eller
        #item bryter mot [[sekretess]]. \{#läcka}
      ## [[^läcka, ägare, brott, konkurs]] gäller inte
        #item under prövotiden. \{#prov}
      # Sekretess \{#sekretess}
      Se [[prov]] och [[konkurs, brott]].

      """
    stdout = """
      1 Uppsägning
      Vid uppsägning enligt punkt 1.1 (b) återbetalas inget.
      1.1 Part får säga upp avtalet om motparten
        (a) begår väsentligt avtalsbrott,
        (b) försätts i konkurs.
      Kunden får också säga upp avtalet om Leverantören
        (c) byter ägare,
        (d) förlorar sitt tillstånd, eller
        (e) bryter mot punkt 2.
      1.2 Punkterna 1.1 (a)–(c) och (e) gäller inte
        (a) under prövotiden.
      2 Sekretess
      Se punkt 1.2 (a) och punkterna 1.1 (a) och (b).

      """
    expect run_command("-w no_item_row.csv", input: input) == CommandResult { stdout }
  })
}

test "an English reference has no space before its brackets" with scenarios {
  with_tool(() => {
    input = """
      # Fees
      #item Fixed \{#fixed}
      See [[r3, r1, r2]] and [[prices, travel, r2, fixed]].
      #appendix Prices \{#prices}
      # Rates
      #item Hourly
      #subitem partner \{#r1}
      #subitem associate \{#r2}
      #subitem trainee \{#r3}
      #item Travel, besides [[fixed]] \{#travel}
      #subitem by train, at the rates in [[r1, r3]]

      """
    stdout = """
      1 Fees
      (a) Fixed
      See clauses 1(a)(i)–(iii) of Appendix 1 and clause 1(a) of the main agreement, Appendix 1, and clauses 1(a)(ii) and 1(b) of Appendix 1.
      Appendix 1 Prices
      1 Rates
      (a) Hourly
      (i) partner
      (ii) associate
      (iii) trainee
      (b) Travel, besides clause 1(a) of the main agreement
      (i) by train, at the rates in clauses 1(a)(i) and (iii) of Appendix 1

      """
    expect run_command("-w w.csv -l en", input: input) == CommandResult { stdout }
  })
}

test "a typed letter is plain text, and the table words an item's address" with scenarios {
  with_tool(() => {
    write_file("led.csv", edited_table("\{number} \{item}", "\{number} led \{item}"))
    input = """
      # Pris \{#pris}
      (a) för hand
      #item ett \{#ett}
      #subitem två \{#två}
      #item tre \{#tre}
      Se [[pris]] (b), [[pris]](b), [[två]] och [[ett, tre]].

      """
    stdout = """
      1 Pris
      (a) för hand
      (a) ett
      (i) två
      (b) tre
      Se punkt 1 (b), punkt 1(b), punkt 1 led (a)(i) och punkterna 1 led (a) och (b).

      """
    expect run_command("-w led.csv", input: input) == CommandResult { stdout }
  })
}

test "a table that puts an item before its number is refused" with scenarios {
  with_tool(() => {
    write_file("i.csv", edited_table("\{number} \{item}", "\{item} i \{number}"))
    stderr = "clauses: i.csv: item in sv must have \{number} before \{item}\n"
    expect run_command("-w i.csv", input: "# Pris\n") == CommandResult { exit_code: 2, stderr }
  })
}

test "an item with no parent or a repeated label leaves a marker, and the run fails"
    with scenarios {
  with_tool(() => {
    stderr = skipped_level_on(1)
      + skipped_level_on(2)
      + skipped_level_on(4)
      + duplicate_label_on(5, "pris")
      + skipped_level_on(8)
      + missing_clause_on(9, "borta")
    input = """
      #item Bakgrund \{#först}
      #item Syfte
      # Pris \{#pris}
      #subitem moms \{#moms}
      #item arvode \{#pris}
      [[först]], [[moms]] och [[pris]]
      #appendix Lista
      #item rad \{#rad}
      [[rad, borta]]

      """
    stdout = """
      (a) [!!! SKIPPED LEVEL !!!] Bakgrund
      (b) [!!! SKIPPED LEVEL !!!] Syfte
      1 Pris
      (i) [!!! SKIPPED LEVEL !!!] moms
      (a) [!!! DUPLICATE LABEL: pris !!!] arvode
      punkt 0 (a), punkt 1 (0)(i) och punkt 1
      Bilaga 1 Lista
      (a) [!!! SKIPPED LEVEL !!!] rad
      punkt 0 (a) i bilaga 1 [!!! MISSING CLAUSE: borta !!!]

      """
    expect run_command("-w no_item_row.csv", input: input)
      == CommandResult { exit_code: 1, stdout, stderr }
  })
}

test "a list may mix items and clauses" with scenarios {
  with_tool(() => {
    input = """
      # A \{#k1}
      #item \{#a}
      #item \{#b}
      #subitem \{#bi}
      #item \{#c}
      ## B \{#k11}
      ## C
      ## D \{#k13}
      # E \{#k2}
      #item \{#ea}
      # F \{#k3}
      [[k13, b, a]]
      [[k11, a]]
      [[a, b, c]]
      [[a, b, bi, c]]
      [[k1, k2, k3]]
      [[k1, k2, ea, k3]]
      [[c, ea, c]]

      """
    stdout = """
      1 A
      (a)
      (b)
      (i)
      (c)
      1.1 B
      1.2 C
      1.3 D
      2 E
      (a)
      3 F
      punkterna 1 (a), (b) och 1.3
      punkterna 1 (a) och 1.1
      punkterna 1 (a)–(c)
      punkterna 1 (a), (b), 1 (b)(i) och 1 (c)
      punkterna 1–3
      punkterna 1, 2, 2 (a) och 3
      punkterna 1 (c) och 2 (a)

      """
    expect run_command("-w w.csv", input: input) == CommandResult { stdout }
  })
}

test "the ninth item isn't cited as a subitem would be" with scenarios {
  var input = "# Definitioner\n", stdout = "1 Definitioner\n"
  for letter in "a b c d e f g h i j k l m n o p q r s t u v w x y z aa ab".words() {
    input.add("#item \{#{letter}}\n")
    stdout.add("({letter})\n")
    if letter != "h" { continue }
    for numeral in "i ii iii iv v vi vii viii ix x".words() {
      input.add("#subitem \{#h.{numeral}}\n")
      stdout.add("({numeral})\n")
    }
  }

  input.add("[[h, i]]\n[[h, h.i]]\n[[h.i, i]]\n[[h.iv, h.v]]\n[[h.iv, v]]\n[[z, aa, ab]]\n")
  stdout.add("""
    punkterna 1 (h) och (i)
    punkterna 1 (h) och 1 (h)(i)
    punkterna 1 (h)(i) och 1 (i)
    punkterna 1 (h)(iv) och (v)
    punkterna 1 (h)(iv) och 1 (v)
    punkterna 1 (z)–(ab)

    """)
  with_tool(() => {
    expect run_command("-w no_item_row.csv", input: input) == CommandResult { stdout }
  })
}

// The addresses of a contract in which the items (i) and (v) look like subitems.
fn addresses() -> List<Text> {
  var all = List<Text>()
  for clause in ["1", "1.1"] {
    all.push(clause)
    for letter in letters.words() {
      all.push("{clause}({letter})")
      if letter is not "h" | "i" | "u" { continue }
      for numeral in numerals.words() { all.push("{clause}({letter})({numeral})") }
    }
  }

  all
}

fn expect_items_read_rightly(cited: [Text], wording: Wording) {
  all = addresses()
  reference = "[[{cited.map(address => label_for(address)).join(", ")}]]\n"
  output = printed([reference] + all.map(address => line_for(address)), wording)
  expect not output.has_mistake
  expect named_by(output.text.cut('\n').0, all) == all.filter(address => cited.has(address))
}

test "a reader can tell just which items a reference names" (first: Size, steps: List<u8>) {
  // Short steps make ranges, and lists that cross from one level to another.
  all = addresses()
  var at = first % all.size, cited: List<Text> = [all[at]]
  for step in steps {
    at = (at + Int(step % 4)) % all.size
    cited.push(all[at])
  }

  expect_items_read_rightly(cited, each(swedish(), english()))
}

test "a reader can tell items from the subitems that they look like, in every list" {
  wording = each(swedish(), english())
  choices = each(
    "1(g) 1(h) 1(h)(i) 1(h)(ii) 1(h)(iii) 1(i) 1(i)(i) 1(j) 1.1(i)",
    "1 1(t) 1(u) 1(u)(iii) 1(u)(iv) 1(u)(v) 1(v) 1(w) 1.1",
  )
    .words()
    .map(word => "{word}")
  for cited in subsets(choices) { expect_items_read_rightly(cited, wording) }
}
