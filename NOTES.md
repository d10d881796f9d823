# Notes

## Open questions about the spec
There are none.

## Rules that must always hold
What these say of clauses and headings holds for items and subitems too.

1. Every reference shows the number that is printed on its target, and says which appendix that is in if it could be mistaken.
2. No two clauses get the same number, and no two items the same address, within the main agreement or within one appendix.
3. A range never includes a clause that I didn't cite, and no clause that I cited is left out.
4. A reference to an omitted clause leaves a marker that I can't miss, and the run fails. That holds whatever square brackets stand around it. Only a backslash straight before its own two opening brackets makes it text.
5. Output only waits while a reference to a later clause is unresolved.
6. The rest of my text comes out unchanged and in order, and a run that succeeds shows no labels.
7. I can write any `#` so that it prints as itself and doesn't fail the run.
8. If I join files that lack their last newline, each of their headings is numbered or the run fails. The only exceptions are the three among README.md's limits.
9. With the supplied table, a reader of the finished contract can tell exactly which items a reference names, and never takes the ninth item, (i), for a subitem. The only exception is that of `--short` among README.md's limits, which takes 50 subitems or 243 items.
10. Only with `--short` does a reference leave out what it shares with the place where it stands. The option changes nothing but the words of references, so the markers and the exit code are the same.
11. A hidden character never lets a reference, a label or joined numbers pass unnoticed.

## Other rules

### Numbers and lists
- A subclause or an item never stands in for its parent, and an item is never a subclause's sibling. One that's cited along with its parent is still listed, and interrupts a range: "1, 2, 2.1 och 3".
- An omitted clause can only be known at the end of the input, so all that follows a reference to it waits until then. In a list, a marker for each missing label follows the clauses that exist.
- A skipped level is numbered 0, as in "2.0.1", "punkt 0 (a)" and "punkt 1 (0)(i)". Items don't change whether a heading has skipped one.
- Every item with no clause in its part of the contract, and every subitem with no item, is marked as a skipped level. A subitem of such an item gets no marker of its own, and one that lacks both gets just one.

### Short references
- A reference doesn't stand in a clause or an item that was skipped: "punkt 0 (a)", "punkt (0)(i)".
- A reference that could be misread keeps its item's letter, and if it still could, reads as it does without `--short`. It could be misread if:
  - It has only lone brackets, stands in an item, and all of them fit both that item's subitems and the clause's items: "(i)" and "(i)–(v)", but not "(i)–(iii)" or "(h) och (i)".
  - What comes straight after a subitem fits both that subitem's siblings and the clause's items, and no later sibling settles it: "(h)(iv) och (v)".
- For that rule, the contract is known as far as the reference or its last target, whichever is later. The clause's items, and the subitems of the latest item by then, are taken to go on to at least 26. No more that are still to come are allowed for, which gives rule 9 its exception.

### Headings and labels
- A heading may be indented, also by hidden characters.
- `##appendix`, `##item` and `##subitem` are bad headings at the start of a line. So are those words after any run of `#` and any whitespace on that line, if the word ends at whitespace or the end of the input. So `# item, ...` is a clause.
- A line ends at LF or CR LF. An unescaped run of `#` after any other line break, such as a lone CR, U+2028 or a page break that follows text, is a misplaced heading, whatever follows it.
- A misplaced heading gets one marker, straight before its run of `#`, comes out as written and moves no number. Its message gives both remedies: start a new line, or write `\#`.
- The spaces and tabs before a label are removed with it, unless text follows the label directly.
- Labels match whether å, ä and ö are stored as one character or two.

### Escapes and hidden characters
- Only the backslash straight before a run of `#` is dropped, so `\\#` prints `\#`.
- The `#` of `{#` or `\{#` belongs to that markup, so in `\{## A` only the second is a misplaced heading.
- The hidden characters are Unicode's default ignorables, and the control characters that aren't whitespace.
- A backslash escapes nothing across a hidden character, and is plain text before a `[[` or `{#` that one splits.
- A hidden character doesn't end a run of `[`. If it's between the run's last two, the marker goes before those, even in what would otherwise be the escape `\[[`. Anywhere earlier in the run, it's plain text.
- If only hidden characters keep a run of `#` in the middle of a line from being a misplaced heading, a label after it is still misplaced.

### Input, output and the table
- Line endings, a missing last newline and byte order marks are kept. Bytes that aren't UTF-8 become U+FFFD.
- If reading fails partway, held text isn't printed.
- Markers and messages are in English, whatever the table says. They call an item a heading or a clause.
- The table's rows, its placeholders and what touches them are checked before any output, for the chosen language only. An empty cell is refused, even in the row `item`.
