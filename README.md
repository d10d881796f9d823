# clauses

A filter that numbers an assembled contract's clauses, letters their items, and rewrites its cross-references in Swedish or English. Text comes out as it's read, a line at a time. At a reference to a later clause, output stops until that clause arrives.

    stet build -o tmp/clauses
    tmp/clauses --wording wording.csv example/avtal.txt
    printf '# Fees {#fees}\nSee [[term, fees]].\n# Term {#term}\n' | tmp/clauses -w wording.csv --language en

The last command prints:

    1 Fees
    See clauses 1 and 2.
    2 Term

It exits with 0 if all is well, with 1 if the contract has a mistake, and with 2 if the options or the table are wrong, or reading or writing fails. If its reader stops early, as `| head` does, it ends quietly with 141.

## Writing a contract

A contract is UTF-8 text. All but this markup is copied as it is.

| Write | To get |
|-|-|
| `# Pris`, `## Arvode`, `### …` at the start of a line | 1 Pris, 1.1 Arvode, 1.1.1 … |
| `#appendix Prislista` | Bilaga 1 Prislista, after which clauses restart at 1 |
| `#item` at the start of a line | (a), (b) … (z), (aa), (ab) … |
| `#subitem` | (i), (ii), (iii), (iv) … |
| `{#pris}` anywhere on a heading's or an item's line | nothing: it's the hidden label of that heading or item |
| `[[pris]]` | punkt 1 |
| `[[^pris]]` | Punkt 1, to start a sentence |
| `[[e, a, c, b]]`, on one line | punkterna 1–3 och 5 |
| `\[[`, `\{#`, `\#`, `\##` … | those characters, without the backslash |

An appendix or an item has no space after its `#`. `# appendix Prislista`, `# item` and `## subitem` get `[!!! BAD HEADING !!!]` and no number. Write `#appendix`, `#item` or `#subitem`, or start a clause's title with a capital. `# Appendix A`, `# items` and `# {#x} item` are clauses.

A label is made of letters, digits and `-_.:`, and case matters. Headings and items share one set of labels.

In a run of three or more `[`, the last two open the reference, and a backslash before that run is plain text. So Markdown's `\[[[vite]]\]` prints `\[punkt 2\]`. To print three brackets, write `[\[[`.

A character that can't be seen, such as a zero-width space, a soft hyphen or a control character that isn't whitespace, is copied like any other. A `[[` or `{#` that's split by one gets `[!!! BAD REFERENCE !!!]` or `[!!! BAD LABEL !!!]`, so type it again. Such a character isn't ignored when looking for a bad or misplaced heading, so `# appendix Prislista` with one in or beside the word is a clause, and `Slut.# Vite` with one straight after the `#` is plain text.

An item belongs to the latest clause, and a subitem to that clause's latest item. Letters restart at each heading, and run on past plain text. A reference gives the whole address, as in "punkt 1.1 (b)(ii) i bilaga 2". The ninth item and a first subitem both print (i) on their own lines, so indent your subitems.

A letter that you type, at the start of a line or as in `[[pris]] (b)` or `[[pris]](b)`, is your own text and isn't checked. It stays the same when an item is left out, and the run succeeds. Write `#item` with a label, and cite that instead.

If a file without its last newline is joined to the next, a heading or an item lands in the middle of a line. So a run of `#` there, with or without `appendix`, `item` or `subitem`, is a mistake if whitespace follows it or it ends the input. It gets `[!!! MISPLACED HEADING !!!]` and no number, and a label after it is misplaced too. That includes "C# och" and "order # 5", so escape those, as in `# Utveckling i C\# {#cs}`. "#5", "C#," and "villkor.html#pris" are plain text.

A joined heading still passes unnoticed if the file before it ends with characters that escape its `#`, as `\`, `C\#` and `\{` do. Two rarer joins also read as correct text: a file that ends in a bare `#`, `#appendix`, `#item` or `#subitem`, with no title or space after it, and a heading's line that ends in `{` before one such as `# a}`, which makes a label. A file that ends in `\` also escapes a reference that starts the next. Ending every file with a newline avoids them all.

One run is one contract, with one set of labels. An agreement that's attached to it, or follows it in the input, shares its labels and its numbering, so run that one by itself.

A heading inside a comment, such as between lines with `<!--` and `-->`, still counts. It takes a number and can be cited.

A list is put in the contract's order, without repeats. Three or more consecutive clauses with the same parent become a range, and so do appendices. A clause in an appendix is always cited with it: "punkt 2 i bilaga 1". One in the main agreement gets "i huvudavtalet" if the reference stands in an appendix, or also cites one.

A list may mix items with clauses and appendices, and 1 (b) comes before 1.1. The items of one clause form ranges too, and so do the subitems of one item. One that ends a range or comes straight after such a sibling shows only its last bracket, as in "punkterna 1.1 (a)–(c) och (e)". Any other shows its whole address, as in "punkterna 1.1 (b)(ii) och 1.1 (c)".

A range that you write by hand, such as `[[a]]–[[c]]` or `[[a]]–3`, is your own text and isn't checked. It takes in whichever clauses come to stand between its ends, and a typed number doesn't follow a renumbering. Write `[[a, b, c]]` instead, with every clause that you mean.

A reference can't touch a digit or another reference, even across a full stop, since `[[pris]]5` could read "punkt 15". A character that can't be seen doesn't keep them apart. Put a space between them, or write a footnote's number as `⁵`.

A reference to an omitted clause becomes `[!!! MISSING CLAUSE: label !!!]`. A repeated label, a skipped level, a misplaced heading, joined numbers, broken markup and text that isn't UTF-8 get similar markers. Each is reported on standard error with its line, the rest of the contract still comes out, and the run fails.

## Short references

With `--short`, or `-s`, a reference leaves out what it shares with the place where it stands. It stands in the latest clause, and in that clause's latest item if there is one. A heading or an item that starts its own line counts, and plain text ends neither. Before the first clause of the main agreement or of an appendix, it stands in none.

| If it cites only | It leaves out | As in |
|-|-|-|
| items and subitems of that clause | the clause's number and its appendix | punkt (b), punkterna (b)(ii) och (e) |
| subitems of that item | the item's letter too | punkt (ii), punkterna (ii)–(iv) |

Any other reference is given in full, all of it. A parent clause or a subclause is another clause. If a label is missing, it gets its marker, and the others decide the wording.

(i), (v) and (x) are both letters and numerals, so a reference keeps more wherever it could be read in two ways. Within item (h), its first subitem is "punkt (h)(i)" and the ninth item is "punkt 1 (i)", but "punkterna (i)–(iii)" and "punkterna (h) och (i)" are clear as they are. Likewise, "punkterna 1 (h)(iv) och (v)" keeps its number, or (v) could be the 22nd item. Output doesn't wait to see if the other one comes, so this happens in short clauses too. [NOTES.md](NOTES.md) has the exact rule, and its limit in an item with 50 subitems or a clause with 243 items.

## The wording table

[wording.csv](wording.csv) has a row for each phrase and a column for each language. `--language` picks the column, and is `sv` by default. Change the words as you like, or add a column, but keep every row and each of its `{placeholders}`. Like a reference, a placeholder can't touch a digit or another placeholder. Semicolons may separate the cells, as in a Swedish Excel. `last_number` ends a list of numbers, and `last_group` a list that spans several parts of the contract. In English it has a comma, as in "clause 1 of Appendix 1, and Appendix 2", which could otherwise be read as clause 1 of each. Put quotes around a cell that has the separator in it.

The row `item` joins a clause's number to all the brackets of an address. It has `{number}` and then `{item}`, in that order, and these two may touch, even across a full stop. It's the only row that may be left out, and is then `{number} {item}`. A short reference doesn't use it.

## What's proved, and what's only tested

The proofs start once a line has been split into its text, heading, references and broken markup, and end at the text that's handed to standard output. Finding the markup is only tested.

These points are proved for every contract and every table that's accepted, with or without `--short`. What they say of headings and clauses goes for items and subitems too.
- **Numbers.** Each heading counts on by one at its level and prints that number. No two clauses have the same number within the main agreement or within one appendix, and no two appendices do.
- **Items.** Letters restart at each heading, and numerals at each item or heading. Neither changes a heading's number. Within the main agreement or one appendix, no two items or subitems have the same clause number and brackets, however many there are.
- **References.** A reference cites exactly the first heading with each of its labels, and prints the same digits or bracket as those headings. An item gets its clause's number and all its brackets, unless it ends a range or follows a sibling in a list. A clause in an appendix is cited with that appendix's number. One in the main agreement says so if the reference stands in an appendix, or also cites one.
- **Short references.** Only with `--short` may a reference say less than that. It may leave out the clause's number and appendix only if it cites nothing but items or subitems of the clause where it stands. It may leave out the letter too only if it cites nothing but subitems of the item where it stands. In a run that finishes, the option changes no marker and no exit code.
- **Lists.** A list is in the contract's order, without repeats. Clauses that are next to each other in it, with one parent and consecutive numbers, become one range if there are three or more. A range prints its two ends, and every clause that it counts through was cited. Their subclauses and items needn't be: citing 2, 3 and 4 gives "2–4" even if there is a 3.1.
- **Words.** A reference prints the table's phrases with those numbers filled in, and nothing else but commas, a capital and its markers. No table can drop or repeat a placeholder.
- **Mistakes.** Each reference to an omitted clause, repeated label, skipped level and piece of broken markup gets its marker, and nothing else does. A run that finishes exits with 1 if it added a marker, and otherwise with 0. So it never succeeds with a label that's cited but isn't on a heading.
- **Nothing is lost.** A run that finishes has read until there were no more lines, parsed each one once, and written all that the parser found, once and in order. A line of UTF-8 is passed on unchanged if it has no `#` and no `[[`, whole or split by characters that can't be seen. Which characters those are is only tested.
- **Waiting.** Before each line is read, everything has been written, up to the first reference to a clause that hasn't come.

Only tested:
- **Parsing a line that has markup,** so that its text survives, its label is hidden and goes to the right heading, and no reference is overlooked. Random jumbles of markup, and every jumble of three fragments, are compared with a plain model.
- **That a reader can tell which items a list names,** and never takes the item (i) for a subitem. With the supplied table, the tests read the addresses back out of the finished reference.
- **That a reader can tell a whole appendix from its clause.** With the supplied table, the tests read back every list from a contract with four appendices.
- **That `--short` shortens every reference that it should, and none that could be misread.** The output is compared with a plain model's. Other tests try every way to read a short reference, in clauses of 24 items with up to 11 subitems each, and have to find just one. There is a known exception in an item with 50 subitems or a clause with 243 items.
- **That a joined file's heading or item is numbered or fails the run,** and that any `#` can be escaped. Contracts are assembled from files that end in odd ways, and the tests read the finished text.
- **That no square brackets around a reference hide it.** The tests draw brackets and backslashes on both sides, and look for its number or its marker in the finished text.
- **That a character that can't be seen never hides a reference or a label,** or gives a label to the wrong heading. The tests paste such characters all over a line, which then has to read as it looks or fail the run. They also try each one that Unicode has inside `[[` and `{#`.
- **That `# appendix`, `# item` and `# subitem` fail the run.** The tests draw the whitespace, and read the finished text.
- **That a number never runs into the one beside it,** in a contract or in a table. The proofs only say that its digits are there. The tests read the numbers out of the finished text, and try every character that can't be seen between them.
- **Reading the options, opening the right input, splitting it into lines, and flushing the output,** on a simulated machine and on real pipes.
- **Reading the table,** choosing its column, what it takes for the row `item`, and which placeholder gets which value. The output after every line is compared with a second model's, in Swedish and English. What a table's words mean isn't checked at all.
- **That a run does finish,** unless the options or the table are wrong, or reading or writing fails. The proofs don't rule out exit code 2 or a panic. Indexes and arithmetic that aren't proved safe are checked as it runs. The tests include failing reads and writes, 300,000 clauses, and 600,000 items and subitems.
- **The messages** on standard error, and their line numbers.

Held text is kept in memory. A 100 MB contract takes under 2 seconds and about 100 MB, or 900 MB if all of it has to be held. One with two million items and subitems takes under 3 seconds and 250 MB, or 1.1 GB if it's held. `--short` adds about half a second and up to 200 MB to that.
