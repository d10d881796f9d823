// With --short, a reference leaves out what it shares with the place where it stands, so long as it
// can be read in just one way. src/lookalikes.tests has examples of those that keep more.

import server/scenarios { CommandResult, run_command, write_file }
import ../helpers/addresses { in_full, label_for, letters, line_for, named_by, numerals, spanned }
import ../helpers/driver { printed }
import ../helpers/messages { joined_numbers_on, missing_clause_on }
import ../helpers/samples { edited_table, swedish }
import ../helpers/subsets { subsets }
import ../main { with_tool }

test "with --short, an item of the same clause is cited by its bracket" with scenarios {
  with_tool(() => {
    input = """
      # Uppsägning
      ## Grunder, utom [[e]] under första året
      #item avtalsbrott, \{#a}
      #item konkurs, \{#b}
      #item obestånd på annat sätt än enligt [[b]] ovan, \{#c}
      #item likvidation, eller
      #item ägarbyte. \{#e}
      [[^e, c, a, b]] kräver varsel, och [[c]] även bevis.
      # Ansvar
      Se [[b]].

      """
    stdout = """
      1 Uppsägning
      1.1 Grunder, utom punkt (e) under första året
      (a) avtalsbrott,
      (b) konkurs,
      (c) obestånd på annat sätt än enligt punkt (b) ovan,
      (d) likvidation, eller
      (e) ägarbyte.
      Punkterna (a)–(c) och (e) kräver varsel, och punkt (c) även bevis.
      2 Ansvar
      Se punkt 1.1 (b).

      """
    expect run_command("-w w.csv --short", input: input) == CommandResult { stdout }
  })
}

test "with --short, a subitem of the same item is cited without its letter" with scenarios {
  with_tool(() => {
    input = """
      # Pris
      #item Arvode, se [[b2]] \{#a}
      #item Utlägg, främst [[b4, b2, b3]] \{#b}
        #subitem porto
        #subitem resor \{#b2}
        #subitem logi vid [[b2]] \{#b3}
        #subitem traktamente \{#b4}
        Kvitto krävs för [[b2, b3]], men inte för [[b4, a]].
        Jämför [[b, b2]].
      #item Ränta på [[b2, b3]]

      """
    stdout = """
      1 Pris
      (a) Arvode, se punkt (b)(ii)
      (b) Utlägg, främst punkterna (ii)–(iv)
        (i) porto
        (ii) resor
        (iii) logi vid punkt (ii)
        (iv) traktamente
        Kvitto krävs för punkterna (ii) och (iii), men inte för punkterna (a) och (b)(iv).
        Jämför punkterna (b) och (b)(ii).
      (c) Ränta på punkterna (b)(ii) och (iii)

      """
    expect run_command("-w w.csv -s", input: input) == CommandResult { stdout }
  })
}

test "with --short, a reference that cites anything outside the clause is given in full"
    with scenarios {
  with_tool(() => {
    input = """
      # A \{#k1}
      #item \{#a}
      #item \{#b}
      [[a, b]]; [[k1]]; [[k1, a]]; [[under]]; [[b, under]]; [[a, bil]]
      ## B, se [[a]] och [[under]]
      #item \{#under}
      #appendix C \{#bil}
      [[under]]

      """
    stdout = """
      1 A
      (a)
      (b)
      punkterna (a) och (b); punkt 1; punkterna 1 och 1 (a); punkt 1.1 (a); punkterna 1 (b) och 1.1 (a); punkt 1 (a) i huvudavtalet samt bilaga 1
      1.1 B, se punkt 1 (a) och punkt (a)
      (a)
      Bilaga 1 C
      punkt 1.1 (a) i huvudavtalet

      """
    expect run_command("-w w.csv -s", input: input) == CommandResult { stdout }
  })
}

test "with --short, a reference keeps more where a bracket could be an item or a subitem"
    with scenarios {
  with_tool(() => {
    input = """
      # Def
      #item [[i]]
      #item
      #item
      #item
      #item
      #item
      #item
      #item \{#h}
      #subitem \{#h1}
      #subitem \{#h2}
      #subitem \{#h3}
      #subitem \{#h4}
      #subitem \{#h5}
      [[h1]]; [[i]]; [[h1, h2, h3]]; [[h, i]]
      #item \{#i}
      [[h4, h5]]; [[h2, h3]]

      """
    stdout = """
      1 Def
      (a) punkt (i)
      (b)
      (c)
      (d)
      (e)
      (f)
      (g)
      (h)
      (i)
      (ii)
      (iii)
      (iv)
      (v)
      punkt (h)(i); punkt 1 (i); punkterna (i)–(iii); punkterna (h) och (i)
      (i)
      punkterna 1 (h)(iv) och (v); punkterna (h)(ii) och (iii)

      """
    expect run_command("-w w.csv -s", input: input) == CommandResult { stdout }
  })
}

test "a short reference doesn't name its own appendix" with scenarios {
  with_tool(() => {
    input = """
      # Fees
      #item Fixed \{#fixed}
      #appendix Prices
      See [[hourly]].
      # Rates
      #item Hourly \{#hourly}
      #item Daily, in place of [[hourly]] and [[fixed]] \{#daily}
      [[^daily, hourly]] exclude VAT.
      #appendix Support
      # Hours
      #item As in [[hourly]]

      """
    stdout = """
      1 Fees
      (a) Fixed
      Appendix 1 Prices
      See clause 1(a) of Appendix 1.
      1 Rates
      (a) Hourly
      (b) Daily, in place of clause (a) and clause 1(a) of the main agreement
      Clauses (a) and (b) exclude VAT.
      Appendix 2 Support
      1 Hours
      (a) As in clause 1(a) of Appendix 1

      """
    expect run_command("-w w.csv -l en --short", input: input) == CommandResult { stdout }
  })
}

test "a short reference gets the same markers as a full one" with scenarios {
  with_tool(() => {
    stderr = missing_clause_on(4, "borta").repeat(2) + joined_numbers_on(5)
    input = """
      # Pris
      #item arvode \{#a}
      #item utlägg \{#b}
      Se [[b, borta, a]] och [[borta]].
      [[b]]5
      # Tid

      """
    stdout = """
      1 Pris
      (a) arvode
      (b) utlägg
      Se punkterna (a) och (b) [!!! MISSING CLAUSE: borta !!!] och [!!! MISSING CLAUSE: borta !!!].
      punkt (b)[!!! JOINED NUMBERS !!!]5
      2 Tid

      """
    expect run_command("-w w.csv --short", input: input)
      == CommandResult { exit_code: 1, stdout, stderr }
  })
}

test "a short reference doesn't use the table's row for items" with scenarios {
  with_tool(() => {
    table = edited_table("\{number} \{item}", "\{number} led \{item}")
    write_file("led.csv", table.replace("punkt \{number}", "p. \{number}"))
    input = """
      # Pris
      #item arvode \{#a}
      #item utlägg, utöver [[a]]
      # Tid
      Se [[a]].

      """
    stdout = """
      1 Pris
      (a) arvode
      (b) utlägg, utöver p. (a)
      2 Tid
      Se p. 1 led (a).

      """
    expect run_command("-w led.csv -s", input: input) == CommandResult { stdout }
  })
}

test "the help text describes --short" with scenarios {
  with_tool(() => {
    help = run_command("--help").stdout
    expect help.lines()
      .any(line => line.contains("-s, --short") and line.contains("brackets alone"))
  })
}

// Each way to read the rest of a short list, after the addresses in `named`. A lone bracket may be
// an item, or a sibling of the address before it.
fn short_readings(list: [Str], named: [Text], all: [Text]) -> List<List<Text>> {
  written = list.first() else return [named]
  (start, end) = written.cut_text("–")
  var firsts: List<Text> = ["1{start}"]
  if start.count("(") == 1 and named.last() is some(before) {
    firsts.push_unique(in_full(start, before))
  }

  firsts.flat_map(first => {
    more = spanned(first, in_full(end else first, first), all)
    if more.is_empty() { [] } else { short_readings(list[1..], named + more, all) }
  })
}

// All that a reader could take a reference in clause 1 to name, if it stands after `here`.
fn readings(reference: Str, here: Str, all: [Text]) -> List<List<Text>> {
  text = (reference.cut(' ').1 else "").replace(" och ", ",").replace(" ", "")
  if not text.starts_with("(") { return [named_by(reference, all)] }
  list = text.split(',').list()
  var found = short_readings(list, [], all)

  // It may name only subitems of the item that it stands in.
  if here.has('(') {
    item = "{here.cut(')').0})"
    spans = list.map(written => {
      (start, end) = written.cut_text("–")
      spanned(item + start, item + (end else start), all)
    })

    if spans.all(span => not span.is_empty()) { found.push(spans.flat_map(span => span)) }
  }

  found
}

// One clause, with the items (a) to (x), and as many subitems in each as the totals say in turn.
fn clause_with(subitem_totals: [Int]) -> List<Text> {
  signs = "{numerals} vi vii viii ix x xi".words().map(word => "{word}")
  var all: List<Text> = ["1"]
  for at, letter in letters.words().list() {
    all.push("1({letter})")
    for sign in signs[..subitem_totals[at % subitem_totals.size]] {
      all.push("1({letter})({sign})")
    }
  }

  all
}

fn expect_one_reading(lists: [List<Text>], here: Int, all: [Text]) {
  lines = all.map(address => line_for(address))
  references = lists.map(cited => "[[{cited.map(address => label_for(address)).join(", ")}]]\n")
  output = printed(lines[..here + 1] + references + lines[here + 1..], swedish(), is_short: true)
  expect not output.has_mistake
  written = output.text.lines()[here + 1..]
  for at, cited in lists {
    expect (all[here], written[at], readings(written[at], all[here], all))
      == (all[here], written[at], [all.filter(address => cited.has(address))])
  }
}

type SubitemTotal = Int where 0 <= it <= 11
type SubitemTotals = List<SubitemTotal> where it.size > 0

test "a short reference can be read in just one way" (
  totals: SubitemTotals,
  here: Size,
  steps: List<u8>,
) {
  all = clause_with(totals.map(total => total))
  var lists = List<List<Text>>()
  for first in 0..all.size {
    var at = first, cited: List<Text> = [all[at]]
    for step in steps.first_items(first % 4) {
      at = (at + Int(step % 8)) % all.size
      cited.push(all[at])
    }

    lists.push(cited)
  }

  expect_one_reading(lists, here % all.size, all)
}

test "every short list of brackets that look alike has one reading, wherever it stands" {
  all = clause_with([0, 0, 0, 0, 0, 0, 4, 10, 1, 0, 0, 0])
  here = each("1", "1(a)", "1(g)", "1(h)", "1(h)(ii)", "1(i)", "1(i)(i)", "1(j)", "1(t)", "1(x)")
  choices = "1(g)(i) 1(h)(i) 1(h)(iv) 1(h)(v) 1(h)(x) 1(i) 1(v) 1(w) 1(x)"
  lists = subsets(choices.words().map(word => "{word}"))
    + [spanned("1(h)(i)", "1(h)(v)", all), spanned("1(i)", "1(v)", all)]
  expect_one_reading(lists, all.find(here) else panic("it's in the clause"), all)
}
