// Compares the filter with a plain model, which reads the whole contract before it prints anything.
// The model is written from README.md, and calls none of the program's code.

import ./filter { Filter }
import ./samples { swedish }

// The nth heading is labeled hn, so a reference to a heading that isn't there is to an omitted one.
type Target = Int where 0 <= it < 10
type Targets = List<Target> where it.size > 0
type Line = appendix | clause | subclause | subsubclause | prose | cite(Targets)

// An appendix's own heading has the count of appendices as its number.
data Entry { line: Int, is_appendix: Bool, appendix: Int, prefix: Text, count: Int, printed: Text }

fn Entry.number(self) -> Text { "{@prefix}{@count}" }

fn source_lines(lines: [Line]) -> List<Text> {
  var source = List<Text>(), headings = 0
  for line in lines {
    start = match line {
      :appendix => "#appendix"
      :clause => "#"
      :subclause => "##"
      :subsubclause => "###"
      :prose => "Text"
      :cite(targets) => "Se [[{targets.map(target => "h{target}").join(", ")}]]"
    }

    if start.starts_with("#") {
      source.push("{start} Rubrik \{#h{headings}}\n")
      headings += 1
    } else {
      source.push("{start}.\n")
    }
  }

  source
}

fn entries_of(lines: [Line]) -> List<Entry> {
  var entries = List<Entry>(), appendix = 0, a = 0, b = 0, c = 0, depth = 0
  for at, line in lines {
    var prefix = "", count = 0, level = 0
    match line {
      :appendix => {
        appendix += 1
        a = 0
        b = 0
        c = 0
        count = appendix
      }
      :clause => {
        a += 1
        b = 0
        c = 0
        count = a
        level = 1
      }
      :subclause => {
        b += 1
        c = 0
        prefix = "{a}."
        count = b
        level = 2
      }
      :subsubclause => {
        c += 1
        prefix = "{a}.{b}."
        count = c
        level = 3
      }
      :prose | :cite(_) => continue
    }

    var printed = if level == 0 { "Bilaga {count}" } else { "{prefix}{count}" }
    if level > depth + 1 { printed.add(" [!!! SKIPPED LEVEL !!!]") }
    depth = level
    entries.push(Entry { line: at, is_appendix: level == 0, appendix, prefix, count, printed })
  }

  entries
}

fn joined(items: [Text], word: Str) -> Text {
  var text = ""
  for at, item in items {
    if at > 0 {
      text.add(if at == items.size - 1 { " {word} " } else { ", " })
    }

    text.add(item)
  }

  text
}

fn numbers_of(group: [Entry]) -> Text {
  var items = List<Text>(), at = 0
  while at < group.size {
    var size = 1
    while group.get(at + size) is some(next)
        and next.number() == "{group[at].prefix}{group[at].count + size}" {
      size += 1
    }

    if size < 3 { size = 1 }
    first = group[at].number()
    items.push(if size == 1 { first } else { "{first}–{group[at + size - 1].number()}" })
    at += size
  }

  joined(items, "och")
}

fn reference_text(targets: [Target], entries: [Entry], is_in_appendix: Bool) -> Text {
  var cited = List<Entry>()
  for at, entry in entries {
    if targets.any(target => target == at) { cited.push(entry) }
  }

  is_bare = not is_in_appendix and cited.all(entry => entry.appendix == 0)
  groups = cited
    .chunks_by(entry => if entry.is_appendix { -1 } else { entry.appendix })
    .map(group => {
      if group[0].is_appendix {
        return "{if group.size == 1 { "bilaga" } else { "bilagorna" }} {numbers_of(group)}"
      }

      clauses = "{if group.size == 1 { "punkt" } else { "punkterna" }} {numbers_of(group)}"
      if is_bare { return clauses }
      if group[0].appendix == 0 { return "{clauses} i huvudavtalet" }
      "{clauses} i bilaga {group[0].appendix}"
    })

  var words: List<Text> = if cited.is_empty() { [] } else { [joined(groups, "samt")] }
  for target in targets {
    if target >= entries.size { words.push("[!!! MISSING CLAUSE: h{target} !!!]") }
  }

  words.join(" ")
}

// All that should be out once `read_count` lines have been read. One more means the end of input.
fn expected_output(lines: [Line], read_count: Int) -> Text {
  entries = entries_of(lines)
  var text = ""
  for at, line in lines.first_items(read_count) {
    if entries.first_where(entry => entry.line == at) is some(entry) {
      text.add("{entry.printed} Rubrik\n")
    } else if line is :cite(targets) {
      text.add("Se ")
      have_come =
        targets.all(target => entries.get(target) is some(entry) and entry.line < read_count)
      if not have_come and read_count <= lines.size { break }
      is_in_appendix = lines[..at].has(:appendix)
      text.add("{reference_text(targets, entries, is_in_appendix)}.\n")
    } else {
      text.add("Text.\n")
    }
  }

  text
}

fn expect_same_as_model(lines: [Line]) {
  wording = swedish()
  source = source_lines(lines)
  var filter = Filter.new(), printed = ""
  for at in 0..=lines.size {
    if source.get(at) is some(line) { filter.add_line(line) } else { filter.end() }
    while filter.release() is some(output) { printed.add(output.text(wording)) }
    expect printed == expected_output(lines, at + 1)
  }
}

test "after every line, just what the model says has come out" (lines: List<Line>) {
  expect_same_as_model(lines)
}

// Random references seldom cite three neighbors, so this tries every choice of clauses.
test "every list of clauses from one contract matches the model" {
  headings: [Line] = [
    :clause,
    :clause,
    :subclause,
    :subclause,
    :subclause,
    :clause,
    :appendix,
    :clause,
    :appendix,
    :appendix,
  ]

  for chosen in 1..1024 {
    var targets = List<Target>()
    for target in reverse 0..10 {
      if ((chosen >> target) & 1) == 1 { targets.push(target) }
    }

    expect_same_as_model([Line.cite(targets)] + headings + [Line.cite(targets)])
  }
}
