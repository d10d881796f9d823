# clauses

A filter that numbers an assembled contract's clauses and rewrites its cross-references in Swedish or English. Text comes out as it's read, a line at a time. At a reference to a later clause, output stops until that clause arrives.

    stet build -o tmp/clauses
    tmp/clauses --wording wording.csv example/avtal.txt
    printf '# Fees {#fees}\nSee [[term, fees]].\n# Term {#term}\n' | tmp/clauses -w wording.csv --language en

The last command prints:

    1 Fees
    See clauses 1 and 2.
    2 Term

It exits with 0 if all is well, with 1 if the contract has a mistake, and with 2 if the options or the table are wrong, or reading or writing fails.

## Writing a contract

A contract is UTF-8 text. All but this markup is copied as it is.

| Write | To get |
|-|-|
| `# Pris`, `## Arvode`, `### …` at the start of a line | 1 Pris, 1.1 Arvode, 1.1.1 … |
| `#appendix Prislista` | Bilaga 1 Prislista, after which clauses restart at 1 |
| `{#pris}` anywhere on a heading's line | nothing: it's that heading's hidden label |
| `[[pris]]` | punkt 1 |
| `[[^pris]]` | Punkt 1, to start a sentence |
| `[[e, a, c, b]]`, on one line | punkterna 1–3 och 5 |
| `\[[`, `\{#`, or `\#` at the start of a line | those characters, without the backslash |

A label is made of letters, digits and `-_.:`, and case matters.

A list is put in the contract's order, without repeats. Three or more consecutive clauses with the same parent become a range, and so do appendices. A clause in an appendix is always cited with it: "punkt 2 i bilaga 1". One in the main agreement gets "i huvudavtalet" if the reference stands in an appendix, or also cites one.

A reference to an omitted clause becomes `[!!! MISSING CLAUSE: label !!!]`. A repeated label, a skipped level, broken markup and text that isn't UTF-8 get similar markers. Each is reported on standard error with its line, the rest of the contract still comes out, and the run fails.

## The wording table

[wording.csv](wording.csv) has a row for each phrase and a column for each language. `--language` picks the column, and is `sv` by default. Change the words as you like, or add a column, but keep every row and each of its `{placeholders}`. Semicolons may separate the cells, as in a Swedish Excel. `last_number` ends a list of numbers, and `last_group` a list that spans several parts of the contract.

## What's proved, and what's only tested

Proved, for every input:
- Each heading counts on by one at its level, and no two get the same number in the same part of the contract.
- A label leads to the number that its heading was given, and keeps it, unless the heading is marked as repeating a label.
- A reference, once shortened into ranges, includes exactly the clauses that its labels name. Each label that names none is recorded as a mistake.
- The queue of output gives up its parts in order, loses none, and stalls only at a reference to a clause that may still come.
- The text for a part has a marker for each of its mistakes, and a run that has released a mistake never exits with 0.

Only tested: reading the markup and the table, passing each piece to the queue, sorting a list and making its ranges as long as possible, turning numbers and ranges into words, and writing them out promptly. Tests compare the output after every line with a plain model's, and run the program on real pipes and on 300,000 clauses.

Held text is kept in memory. A 100 MB contract takes under 2 seconds and about 100 MB, or 900 MB if all of it has to be held.
