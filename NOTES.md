# Notes

## Open questions about the spec
There are none.

## Rules that must always hold
1. Every reference shows the number that is printed on its target, and says which appendix that is in if it could be mistaken.
2. No two clauses get the same number within the main agreement or within one appendix.
3. A range never includes a clause that I didn't cite, and no clause that I cited is left out.
4. A reference to an omitted clause leaves a marker that I can't miss, and the run fails. That holds whatever square brackets stand around it. Only a backslash straight before its own two opening brackets makes it text.
5. Output only waits while a reference to a later clause is unresolved.
6. The rest of my text comes out unchanged and in order, and a run that succeeds shows no labels.
7. I can write any `#` so that it prints as itself and doesn't fail the run.
8. If I join files that lack their last newline, each of their headings is numbered or the run fails. There are three exceptions:
   - A file's last characters escape the next one's `#`.
   - A file ends in a bare `#`, `#appendix`, `#item` or `#subitem`, with no title or space after it.
   - A heading's line ends in `{`, and the next file starts with a heading such as `# a}`, which makes a label.
9. With the supplied table, a reader of the finished contract can tell exactly which items a reference names. No two items have one address, and the ninth item, (i), is never taken for a subitem. This is about references: on its own line, each prints just its last bracket. With `--short`, it has one limit: a bare bracket can fit two places if the other one comes later, but only where an item has 50 subitems or a clause 243 items.
10. Each of these rules for clauses and headings holds for items and subitems too.
11. Without `--short`, no reference leaves out what it shares with the place where it stands.
12. `--short` changes only the words of references. The markers and the exit code are the same.
13. A character that can't be seen never lets a reference, a label or joined numbers pass unnoticed.

## Other rules
- Citing a clause cites its subclauses, so 2, 3 and 4 become "2–4" even if there is a 3.1. It doesn't work the other way: 3.1 never stands in for 3.
- The notation and the table are as README.md gives them, and appendices are numbered, not lettered.
- A subclause can't be cited by hand. `[[pris]].2` is a mistake, since 1.2 isn't the number on its target.
- A letter or a colon may touch a reference, as in `[[pris]]a` or `[[pris]]:2`, and isn't checked.
- A range that's written by hand is the author's own text, and isn't checked.
- What only resembles markup, such as `[pris]]` or `[ [pris]]`, is plain text.
- A contract must be UTF-8, and UTF-16 isn't looked for. A UTF-16 file that has only ASCII and no byte order mark is read as text with a U+0000 beside each character, so its headings are mistakes.
- A subclause that's cited along with its parent is still listed, and interrupts a range: "1, 2, 2.1 och 3".
- An omitted clause can only be known at the end of the input, so all that follows a reference to it waits until then.
- In a list, the clauses that exist are cited as usual, and a marker follows for each label that's missing.
- A repeated label keeps pointing to its first heading.
- A skipped level is numbered 0, as in 2.0.1.
- An item belongs to the latest clause, at any depth, and a subitem to that clause's latest item. Letters restart only at a heading, and numerals at an item or a heading. Neither changes a heading's number or marker.
- Every item with no clause in its part of the contract, and every subitem with no item, is a skipped level: "punkt 0 (a)", "punkt 1 (0)(i)". A subitem of such an item gets no marker of its own, and one that lacks both gets just one.
- Citing a clause cites its items, and citing an item its subitems. One that's cited along with its parent is still listed, and interrupts a range. An item is never a subclause's sibling.
- An item that ends a range, or comes straight after a sibling in a list, shows only its last bracket, even if it starts a range: "1 (a) och (c)–(e)".
- With `--short`, a reference under an item that has no clause, or under a subitem that has no item, doesn't stand in the missing one: "punkt 0 (a)", "punkt (0)(i)".
- `--short` doesn't print a bracket that could be either an item or a subitem. Inside (h), the ninth item is "punkt 1 (i)" and (h)'s first subitem is "punkt (h)(i)". Output doesn't wait to see if the other one comes, so that holds even in a clause that turns out to be short.
- With `--short`, a reference that could be misread keeps its item's letter, and if it still could, reads as it does without the option. It could be misread if:
  - It has only lone brackets, stands in an item, and all of them fit both that item's subitems and the clause's items: "(i)" and "(i)–(v)", but not "(i)–(iii)" or "(h) och (i)".
  - What comes straight after a subitem fits both that subitem's siblings and the clause's items, and no later sibling settles it: "(h)(iv) och (v)".
- For that rule, the contract is known as far as the reference or its last target, whichever is later. The clause's items, and the subitems of the latest item by then, are taken to go on to at least 26. No more that are still to come are allowed for, which gives rule 9 its limit.
- `##item` and `##subitem` at the start of a line are mistakes, as `##appendix` is. In the middle of a line, both words count as `appendix` does.
- `# appendix`, `# item` and `# subitem` are bad headings with any whitespace on that line before the word, if the word ends at whitespace or the end of the input. So `# item, ...` is a clause.
- A letter that's typed by hand is the author's own text, and isn't checked.
- A heading may be indented, also by characters that can't be seen, such as a zero-width space. Any other line that starts with `#` is a mistake, so that a mistyped heading can't go unnumbered.
- Only the backslash straight before a run of `#` is dropped, so `\\#` prints `\#`.
- A character that can't be seen is one of Unicode's default ignorables, or a control character that isn't whitespace. It doesn't keep a reference or a placeholder apart from a digit, or from another one.
- Such a character doesn't end a run of `[`. If it's between the run's last two, the marker goes before those, even in what would otherwise be the escape `\[[`. Anywhere earlier in the run, it's plain text.
- A split `[[` or `{#` can't be escaped: a backslash before it is plain text. Nor does a backslash escape anything across such a character.
- If only such characters keep a run of `#` in the middle of a line from being a misplaced heading, a label after it is still misplaced.
- The spaces and tabs before a label are removed with it, unless text follows the label directly.
- Labels match whether å, ä and ö are stored as one character or two.
- A line ends at LF or CR LF. An unescaped run of `#` after any other line break, such as a lone CR, U+2028 or a page break that follows text, is a misplaced heading, whatever follows it.
- A misplaced heading gets one marker, straight before its run of `#`, comes out as written and moves no number. Its message gives both remedies: start a new line, or write `\#`.
- The `#` of `{#` or `\{#` belongs to that markup, so in `\{## A` only the second is a misplaced heading.
- Line endings, a missing last newline and byte order marks are kept. Bytes that aren't UTF-8 become U+FFFD.
- Markers and messages are in English, whatever the table says. They call an item a heading or a clause.
- The table's words are trusted. Only its rows, its placeholders and what touches them are checked, for the chosen language, before any output.
- Only a table with no `item` row gets `{number} {item}`. An empty cell in that row is refused, as in any other.
- If reading fails partway, held text isn't printed.
