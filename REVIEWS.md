# Reviews

## 2027-01-07, after `--short` (5ef1060)

**No bug found.**

### What I tried
- All 21 given cases, on the built program.
- 593,000 references in 1,200 random contracts, against a separate model, with appendices, up to 100 items and up to 49 subitems. I also read each of the 417,000 shortened ones back in every way that NOTES.md allows, and each had one reading, the right one.
- Those contracts and 6,000 jumbles of markup against the build from before `--short`. Without the option, the output, messages and exit code were the same. With it, so were the jumbles' markers, messages and exit codes.
- Text that resembles markup, joined files, a file cut short, a link, the program's own output as input, `FILE >> FILE`, closed or full streams, and a pipe fed a line at a time.
- Tables with semicolons, tabs, a byte order mark, empty columns, Windows-1252 or a cut-off end. Each worked or was refused.
- Size: 500,000 references on one line, 300,000 missing labels, 3,000 levels, 200,000 appendices, and two million items all held. The last was the slowest, at 3 s and 1.2 GB.

### For the owner to decide
README.md or NOTES.md allows each of these. I saw them all, and each run exits with 0.

With `--short`:
1. **Some references stay longer than the ticket says,** even in a clause too short for any doubt. Take a clause with three items, in appendix 1, where (b) has five subitems. Within (b), its first and fifth are "punkt (b)(i)" and "punkt (b)(v)", where the ticket gives "punkt (i)" and "punkt (v)". From (c), the last two are "punkterna 1 (b)(iv) och (v) i bilaga 1", where it gives "punkterna (b)(iv) och (v)". They're correct, but you'd still shorten them by hand.
2. **The ninth item can be a bare "(i)" within an item that has its own (i).** Within (j), citing the ninth item and (j)(ii) gives "punkterna (i) och (j)(ii)", and citing (j)(i) and (j)(ii) gives "punkterna (i) och (ii)". Only the "(j)" tells a reader that the first "(i)" is an item.
3. **A bare bracket can fit two places in a very long item.** If item (m) cites item (l) and then has 50 subitems, it says "punkt (l)", and its last subitem is (l) too.

With or without it:

4. **A mistyped reference passes as text, even if its clause was omitted.** `[vite]]` and `[ [vite]]` come out as written, label and all. So does `[[vite]]` with a zero-width space or a soft hyphen between its first two brackets, which can look just like a real one.
5. **A few joins of files lose a heading or change its level.** `Slut\` joined to `# B` prints "Slut# B", and later clauses are numbered one too low. A bare `#` joined to `# E` makes E a subclause. `# A {` joined to `# a}` loses the second heading.
6. **A range can take in text that nobody cited.** Citing 2, 3 and 4 gives "punkterna 2–4" even if an optional 3.1 is there. A range or a letter typed by hand, as in `[[a]]–[[c]]` or `[[a]] (b)`, isn't checked at all.
7. **A UTF-16 file with only ASCII and no byte order mark** can come out unchanged, with nothing numbered and its labels showing.
8. **A table's words can change what a reference means.** With `range` set to `{first} och {last}`, citing 1, 2 and 3 gives "punkterna 1 och 3". In the supplied English, "clause 1 of Appendix 1 and Appendix 2" means all of Appendix 2, but could be read as its clause 1.
