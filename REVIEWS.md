# Reviews

## 2027-01-07, after `--short` (5ef1060)

**No bug found.**

### What I tried
- All 21 given cases, on the built program.
- 593,000 references in 1,200 random contracts, against a separate model, with appendices, up to 100 items and up to 49 subitems. I also read each of the 417,000 shortened ones back in every way that NOTES.md allows, and each had one reading, the right one.
- Those contracts and 6,000 jumbles of markup against the build from before `--short`. Without the option, the output, messages and exit code were the same. With it, so were the jumbles' markers, messages and exit codes.
- Text that resembles markup, joined files, a file cut short, a link, the program's own output as input, `FILE >> FILE`, closed or full streams, and a pipe fed a line at a time.
- Tables with semicolons, tabs, a byte order mark, empty columns, Windows-1252 or a cut-off end. Each worked or was refused.
- Size: 500,000 references on one line, 300,000 missing labels, 3,000 levels, 200,000 appendices, and two million items all held. The last was the slowest, at 3 s and 1.2 GB.

### For the owner to decide
README.md or NOTES.md allows each of these. I saw them all, and each run exits with 0.

With `--short`:
1. **Some references stay longer than the ticket says,** even in a clause too short for any doubt. Take a clause with three items, in appendix 1, where (b) has five subitems. Within (b), its first and fifth are "punkt (b)(i)" and "punkt (b)(v)", where the ticket gives "punkt (i)" and "punkt (v)". From (c), the last two are "punkterna 1 (b)(iv) och (v) i bilaga 1", where it gives "punkterna (b)(iv) och (v)". They're correct, but you'd still shorten them by hand.
2. **The ninth item can be a bare "(i)" within an item that has its own (i).** Within (j), citing the ninth item and (j)(ii) gives "punkterna (i) och (j)(ii)", and citing (j)(i) and (j)(ii) gives "punkterna (i) och (ii)". Only the "(j)" tells a reader that the first "(i)" is an item.
3. **A bare bracket can fit two places in a very long item.** If item (m) cites item (l) and then has 50 subitems, it says "punkt (l)", and its last subitem is (l) too.

With or without it:

4. **A mistyped reference passes as text, even if its clause was omitted.** `[vite]]` and `[ [vite]]` come out as written, label and all. So does `[[vite]]` with a zero-width space or a soft hyphen between its first two brackets, which can look just like a real one.
5. **A few joins of files lose a heading or change its level.** `Slut\` joined to `# B` prints "Slut# B", and later clauses are numbered one too low. A bare `#` joined to `# E` makes E a subclause. `# A {` joined to `# a}` loses the second heading.
6. **A range can take in text that nobody cited.** Citing 2, 3 and 4 gives "punkterna 2–4" even if an optional 3.1 is there. A range or a letter typed by hand, as in `[[a]]–[[c]]` or `[[a]] (b)`, isn't checked at all.
7. **A UTF-16 file with only ASCII and no byte order mark** can come out unchanged, with nothing numbered and its labels showing.
8. **A table's words can change what a reference means.** With `range` set to `{first} och {last}`, citing 1, 2 and 3 gives "punkterna 1 och 3". In the supplied English, "clause 1 of Appendix 1 and Appendix 2" means all of Appendix 2, but could be read as its clause 1.

## 2027-01-07, a second look (2ed49f1)

**No bug found.** The code is the same as in the review above, so I looked where that one didn't.

### What I tried
All on the built program.
- 3,000 random contracts with skipped levels and with repeated and missing labels, against a separate model. Each had its own random table, with placeholders and rows shuffled, quoted cells, and commas, semicolons or tabs. All 75,000 references, the exit codes and the line numbers of 80,000 messages matched. `--short` changed no marker, message or exit code.
- Escaping every string of up to five fragments of markup, 1.1 million in all. Each printed as itself.
- 86,000 joins of a file's ending to a heading. The only ones to pass unnoticed were the three exceptions in NOTES.md.
- Every Unicode character in plain text, before a heading, and between a reference and a digit. Labels with every letter that has two stored forms: all matched, but for 59 in Indic, Tibetan and Hebrew script that were refused.
- Input that comes a byte at a time, from a terminal or from a pipe that doesn't block. Slow readers of either output, signals and a failing read while text is held, a limit on file size, and a table replaced during the run.
- Options that are joined, repeated or misspelled, odd file names, and 27 tables edited by hand. Each worked or was refused.
- A stream of 18 million headings and items, one line of 300 MB, and contracts of about 100 MB, held or not. Time and memory for those contracts were close to README.md's figures or under them.

### For the owner to decide
These go on from the list above. I saw them all, and each run exits with 0.

9. **A control character between a reference and a digit isn't marked.** `[[a]]`, U+001F and `5` give "punkt 1", that character and "5", which reads "punkt 15" wherever the character isn't drawn. So it is with U+0000 and U+007F, though a soft hyphen there is marked. NOTES.md says that a character that can't be seen doesn't keep the two apart. This is the nearest thing to a bug that I found. I didn't count it, since many editors do show control characters.
10. **A backslash that wasn't meant as an escape hides a reference, even to an omitted clause.** A file that ends in `Slut\`, joined to one that starts `[[^vite]] gäller.`, prints "Slut[[^vite]] gäller." README.md warns of this join only for headings. Markdown's escaped brackets around a reference, `\[[[vite]]\]`, hide it too.
11. **A space after `#` turns an appendix or an item into a clause.** After clause 1, `# appendix Prislista` prints "2 appendix Prislista", and its clauses are numbered and cited as part of the main agreement. `# item` does likewise.
12. **A contract within a contract, or after one, shares its labels and numbers.** If an attached agreement cites its own omitted `[[vite]]`, and the main one has that label, it gets "punkt 2 i huvudavtalet" and no marker. A second contract in the same run is numbered as more of the first one's last appendix.
13. **A heading that's commented out still counts.** Between lines with `<!--` and `-->`, it takes a number and can be cited. If a later tool drops the comment, the numbering has a hole and the reference has no target.
14. **Other text can still read as part of a reference's number.** `[[a]]a` gives "punkt 1a" and `[[a]]:2` gives "punkt 1:2". Neither is checked, though `[[a]].2` is a mistake.
