# clauses

This command numbers the clauses of a contract that has been assembled from optional parts, and rewrites its cross-references in Swedish or English. You give each heading a hidden label and cite it by that, so the references stay right whichever clauses a client gets. If you cite a clause that was left out, the output has a marker there and the run fails.

## Running it

This is the contract in [example/avtal.txt](example/avtal.txt):

    TJÄNSTEAVTAL

    # Uppdraget {#uppdrag}
    Leverantören utför tjänsterna enligt [[specifikation]].
    # Ersättning
    ## Arvodet framgår av [[timpris]]. {#arvode}
    ## Betalning sker inom 30 dagar. {#betalning}
    ## Vid dröjsmål utgår ränta. {#ränta}
    # Sekretess {#sekretess}
    # Avtalets upphörande
    [[^sekretess, ränta, arvode, betalning]] gäller även därefter.

    #appendix Specifikation {#specifikation}
    # Timpris {#timpris}
    Priset omfattar allt arbete enligt [[uppdrag]].

Build the program, and give it the contract and the table of phrases for references:

    stet build -o tmp/clauses
    tmp/clauses --wording wording.csv example/avtal.txt

It prints:

    TJÄNSTEAVTAL

    1 Uppdraget
    Leverantören utför tjänsterna enligt bilaga 1.
    2 Ersättning
    2.1 Arvodet framgår av punkt 1 i bilaga 1.
    2.2 Betalning sker inom 30 dagar.
    2.3 Vid dröjsmål utgår ränta.
    3 Sekretess
    4 Avtalets upphörande
    Punkterna 2.1–2.3 och 3 gäller även därefter.

    Bilaga 1 Specifikation
    1 Timpris
    Priset omfattar allt arbete enligt punkt 1 i huvudavtalet.

With no file, it reads standard input. Here the clause "Sekretess" is omitted, but is still cited:

    grep -v '^# Sekretess' example/avtal.txt | tmp/clauses --wording wording.csv

The whole contract still comes out, but the last clause of its main agreement now reads:

    3 Avtalets upphörande
    Punkterna 2.1–2.3 [!!! MISSING CLAUSE: sekretess !!!] gäller även därefter.

The run exits with 1, and says on standard error:

    clauses: line 10: no clause has the label sekretess

Text comes out as it's read, a line at a time. At a reference to a later clause, output stops until that clause arrives.

| Option | What it does |
|-|-|
| `--wording TABLE` or `-w` | It names the [wording table](#the-wording-table), and is required. |
| `--language CODE` or `-l` | It picks the table's column, such as `en` for English. The default is `sv`. |
| `--short` or `-s` | It gives [short references](#short-references) to items of the same clause. |

The program exits with 0 if all is well, with 1 if the contract has a mistake, and with 2 if the options or the table are wrong, or reading or writing fails. If its reader stops early, as `| head` does, it ends quietly with 141.

## Writing a contract

A contract is UTF-8 text. All but this markup is copied as it is.

| Write | To get |
|-|-|
| `# Pris`, `## Arvode`, `### …` at the start of a line | 1 Pris, 1.1 Arvode, 1.1.1 … |
| `#appendix Prislista` | Bilaga 1 Prislista, after which clauses restart at 1 |
| `#item` at the start of a line | (a), (b) … (z), (aa), (ab) … |
| `#subitem` | (i), (ii), (iii), (iv) … |
| `{#pris}` anywhere on a heading's or an item's line | nothing: it's the hidden label of that heading or item |
| `[[pris]]` | punkt 1 |
| `[[^pris]]` | Punkt 1, to start a sentence |
| `[[e, a, c, b]]`, on one line | punkterna 1–3 och 5 |
| `\[[`, `\{#`, `\#`, `\##` … | those characters, without the backslash |

A label is made of letters, digits and `-_.:`, and case matters. Headings and items share one set of labels.

### References and lists

To cite several clauses, put all their labels in one reference. The list is put in the contract's order, without repeats. Three or more consecutive clauses with the same parent become a range, and so do appendices.

A clause in an appendix is always cited with it, as in "punkt 2 i bilaga 1". One in the main agreement gets "i huvudavtalet" if the reference stands in an appendix, or also cites one.

### Items

An item belongs to the latest clause, at any depth, and a subitem to that clause's latest item. Letters restart at each heading, and numerals at each item too. Both run on past plain text. The ninth item and a first subitem both print (i) on their own lines, so indent your subitems.

A reference gives an item's whole address, as in "punkt 1.1 (b)(ii) i bilaga 2". A list may mix items with clauses and appendices, and 1 (b) comes before 1.1. The items of one clause form ranges too, and so do the subitems of one item. One that ends a range or comes straight after such a sibling shows only its last bracket, as in "punkterna 1.1 (a)–(c) och (e)". Any other shows its whole address, as in "punkterna 1.1 (b)(ii) och 1.1 (c)".

### Mistakes

Each mistake leaves a marker such as `[!!! BAD HEADING !!!]`, and is reported on standard error with its line. The rest of the contract still comes out, and the run fails.

| Marker | What it means |
|-|-|
| `MISSING CLAUSE: label` | No heading or item has the label that's cited. |
| `DUPLICATE LABEL: label` | An earlier heading or item has the same label. |
| `SKIPPED LEVEL` | A heading or an item has no parent, as with `###` straight after `#`. |
| `BAD HEADING` | A line starts with `#` but isn't a heading, so it gets no number. A clause needs a space after its `#`, and `#appendix`, `#item` and `#subitem` mustn't have one. So `# appendix Prislista` and `## subitem` are mistakes, while `# Appendix A`, `# items` and `# {#x} item` are clauses. |
| `MISPLACED HEADING` | A heading seems to start in the middle of a line, as it does when a file without its last newline is joined to the next. It gets no number. That's any run of `#` there, with or without `appendix`, `item` or `subitem`, that whitespace follows or that ends the input. So escape "C# och" and "order # 5", as in `# Utveckling i C\# {#cs}`. "#5", "C#," and "villkor.html#pris" are plain text. |
| `MISPLACED LABEL` | A label isn't on a heading's or an item's line, is its second, or follows a misplaced heading. |
| `BAD REFERENCE`, `BAD LABEL` | What follows a `[[` or a `{#` can't be read, or a hidden character splits those two characters. If it looks right, type it again. |
| `JOINED NUMBERS` | A reference touches a digit or another reference, even across a full stop or a hidden character, so `[[pris]]5` could read "punkt 15". Put a space between them, or write a footnote's number as `⁵`. |
| `NOT UTF-8` | The line isn't UTF-8. |

A hidden character is one that can't be seen, such as a zero-width space, a soft hyphen or a control character that isn't whitespace. It's copied like any other.

## Short references

With `--short`, a reference leaves out what it shares with the place where it stands. It stands in the latest clause, and in that clause's latest item if there is one. A heading or an item that starts its own line counts, and plain text ends neither. Before the first clause of the main agreement or of an appendix, it stands in none.

| If it cites only | It leaves out | As in |
|-|-|-|
| items and subitems of that clause | the clause's number and its appendix | punkt (b), punkterna (b)(ii) och (e) |
| subitems of that item | the item's letter too | punkt (ii), punkterna (ii)–(iv) |

Any other reference is given in full, all of it. A parent clause or a subclause is another clause. If a label is missing, it gets its marker, and the others decide the wording.

(i), (v) and (x) are both letters and numerals, so a reference keeps more wherever it could be read in two ways. Within item (h), its first subitem is "punkt (h)(i)" and the ninth item is "punkt 1 (i)", but "punkterna (i)–(iii)" and "punkterna (h) och (i)" are clear as they are. Likewise, "punkterna 1 (h)(iv) och (v)" keeps its number, or (v) could be the 22nd item. [NOTES.md](NOTES.md) has the exact rule.

## The wording table

[wording.csv](wording.csv) has a row for each phrase and a column for each language. Change the words as you like, or add a column, but keep every row and each of its `{placeholders}`. Like a reference, a placeholder can't touch a digit or another placeholder, even across a full stop or a hidden character. Semicolons may separate the cells, as in a Swedish Excel. Put quotes around a cell that has the separator in it.

The row `last_number` ends a list of numbers, and `last_group` a list that spans several parts of the contract. In English it has a comma, as in "clause 1 of Appendix 1, and Appendix 2", which could otherwise be read as clause 1 of each.

The row `item` joins a clause's number to all the brackets of an address. It has `{number}` and then `{item}`, in that order, and these two may touch, even across a full stop. It's the only row that may be left out, and is then `{number} {item}`. A short reference doesn't use it.

## Limits

**Some text isn't checked.**
- A number, a letter or a range that you type is your own text, and doesn't follow a renumbering. That includes `[[pris]] (b)`, `[[pris]](b)`, `[[pris]]a`, `[[pris]]:2` and `[[a]]–3`. Write `#item` with a label, and cite that instead.
- `[[a]]–[[c]]` takes in whichever clauses come to stand between its ends. Write `[[a, b, c]]` instead, with every clause that you mean.
- What only resembles markup, such as `[pris]]` or `[ [pris]]`, is plain text.
- The table's words are trusted, whatever they mean. If `range` is `{first} och {last}`, three clauses read as two.

**Citing a clause cites all that's in it.** Citing 2, 3 and 4 gives "2–4" even if there is a 3.1 or a 3 (a), and an item likewise takes in its subitems.

**One run is one contract.** An agreement that's attached to it, or follows it in the input, shares its labels and its numbering, so run that one by itself.

**UTF-16 isn't looked for.** A UTF-16 file that has only ASCII and no byte order mark is read as text with a U+0000 beside each character, so its headings and references are mistakes.

**The program doesn't know Markdown or HTML.**
- A heading inside a comment, such as between lines with `<!--` and `-->`, still takes a number and can be cited.
- In a run of three or more `[`, the last two open the reference, and a backslash before that run is plain text. So Markdown's `\[[[vite]]\]` prints `\[punkt 2\]`. To print three brackets, write `[\[[`.

**Hidden characters aren't ignored when looking for a bad or misplaced heading.** `# appendix Prislista` with a zero-width space in or beside the word is a clause. In the middle of a line, `Slut.# Vite` with one straight after the `#` is plain text.

**A joined file's heading passes unnoticed in three cases.** Ending every file with a newline avoids them all.
- The file before it ends with characters that escape its `#`, as `\`, `C\#` and `\{` do. A last `\` also escapes a reference that starts the next file.
- The file before it ends in a bare `#`, `#appendix`, `#item` or `#subitem`, with no title or space after it.
- A heading's line ends in `{`, and the next file starts with a heading such as `# a}`, which makes a label.

**`--short` doesn't wait to see how long a list of items gets.** So it keeps more of a reference such as "punkt (b)(i)" even in a clause that turns out too short for any doubt. And where an item has 50 subitems or a clause has 243 items, a bare bracket can fit two places, if the other one comes later.

**Held text is kept in memory.** A 100 MB contract takes under 2 seconds and about 100 MB, or 900 MB if all of it has to be held. One with two million items and subitems takes under 3 seconds and 250 MB, or 1.1 GB if it's held, and longer if each of them has references. `--short` adds about half a second and up to 200 MB to that.

## What's proved, and what's only tested

The proofs start once a line has been split into its text, heading, references and broken markup, and end at the text that's handed to standard output. Finding the markup is only tested.

These points are proved for every contract and every table that's accepted, with or without `--short`. What they say of headings and clauses goes for items and subitems too.
- **Numbers.** Each heading counts on by one at its level and prints that number. No two clauses have the same number within the main agreement or within one appendix, and no two appendices do.
- **Items.** Letters restart at each heading, and numerals at each item or heading. Neither changes a heading's number. Within the main agreement or one appendix, no two items or subitems have the same clause number and brackets, however many there are.
- **References.** A reference cites exactly the first heading with each of its labels, and prints the same digits or bracket as those headings. An item gets its clause's number and all its brackets, unless it ends a range or follows a sibling in a list. A clause in an appendix is cited with that appendix's number. One in the main agreement says so if the reference stands in an appendix, or also cites one.
- **Short references.** Only with `--short` may a reference say less than that. It may leave out the clause's number and appendix only if it cites nothing but items or subitems of the clause where it stands. It may leave out the letter too only if it cites nothing but subitems of the item where it stands. In a run that finishes, the option changes no marker and no exit code.
- **Lists.** A list is in the contract's order, without repeats. Clauses that are next to each other in it, with one parent and consecutive numbers, become one range if there are three or more. A range prints its two ends, and every clause that it counts through was cited. Their subclauses and items needn't be: citing 2, 3 and 4 gives "2–4" even if there is a 3.1.
- **Words.** A reference prints the table's phrases with those numbers filled in, and nothing else but commas, a capital and its markers. No table can drop or repeat a placeholder.
- **Mistakes.** Each reference to an omitted clause, repeated label, skipped level and piece of broken markup gets its marker, and nothing else does. A run that finishes exits with 1 if it added a marker, and otherwise with 0. So it never succeeds with a label that's cited but isn't on a heading.
- **Nothing is lost.** A run that finishes has read until there were no more lines, parsed each one once, and written all that the parser found, once and in order. A line of UTF-8 is passed on unchanged if it has no `#` and no `[[`, whole or split by hidden characters. Which characters those are is only tested.
- **Waiting.** Before each line is read, everything has been written, up to the first reference to a clause that hasn't come.

The rest is only tested.
- **Parsing.** A line that has markup keeps its text, its label is hidden and goes to the right heading, and no reference is overlooked. Random jumbles of markup, and every jumble of three fragments, are compared with a plain model.
- **Reading a list.** A reader can tell which items a list names, never takes the item (i) for a subitem, and can tell a whole appendix from its clause. With the supplied table, the tests read the addresses back out of the finished reference, and they read back every list from a contract with four appendices.
- **Shortening.** `--short` shortens every reference that it should, and none that could be misread, within the limits above. The output is compared with a plain model's. Other tests try every way to read a short reference, in clauses of 24 items with up to 11 subitems each, and have to find just one.
- **Joined files.** A joined file's heading or item is numbered or fails the run, within the limits above. The tests assemble contracts from files that end in odd ways, and read the finished text.
- **Escapes.** Any `#` can be escaped, and no square brackets around a reference hide it. The tests draw brackets and backslashes on both sides, and look for its number or its marker in the finished text.
- **Hidden characters.** They never hide a reference or a label, or give a label to the wrong heading. The tests paste them all over a line, which then has to read as it looks or fail the run. They also try each one that Unicode has inside `[[` and `{#`.
- **Keywords.** `# appendix`, `# item` and `# subitem` fail the run. The tests draw the whitespace, and read the finished text.
- **Joined numbers.** A number never runs into the one beside it, in a contract or in a table. The proofs only say that its digits are there. The tests read the numbers out of the finished text, and try every hidden character between them.
- **Input and output.** Reading the options, opening the right input, splitting it into lines and flushing the output are tested on a simulated machine and on real pipes. The messages on standard error and their line numbers are only tested too.
- **The table.** The tests cover reading it, choosing its column, what it takes for the row `item`, and which placeholder gets which value. The output after every line is compared with a second model's, in Swedish and English.
- **Finishing.** A run finishes unless the options or the table are wrong, or reading or writing fails. The proofs don't rule out exit code 2 or a panic. Indexes and arithmetic that aren't proved safe are checked as it runs. The tests include failing reads and writes, 300,000 clauses, and 600,000 items and subitems.
