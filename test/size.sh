#!/bin/sh
# Runs the built program, $PROGRAM, on contracts far larger than any real one.
set -eu
table=$(dirname "$0")/../wording.csv

# The first line cites every clause, so the whole contract is held until its last heading.
awk 'BEGIN {
  printf "[[k1"; for (n = 2; n <= 300000; n++) printf ", k%d", n; print "]]"
  for (n = 1; n <= 300000; n++) printf "# Rubrik {#k%d}\nSe [[k%d]].\n", n, 300001 - n
}' > in
awk 'BEGIN {
  print "punkterna 1–300000"
  for (n = 1; n <= 300000; n++) printf "%d Rubrik\nSe punkt %d.\n", n, 300001 - n
}' > expected
"$PROGRAM" -w "$table" in > out
cmp expected out

# One long line of markup that's never closed.
awk 'BEGIN { for (n = 0; n < 100000; n++) printf "[[a {#b " }' > in
code=0
"$PROGRAM" -w "$table" in > out 2> err || code=$?
[ "$code" = 1 ]
[ "$(wc -l < err)" -eq 200000 ]

# One long line of misplaced headings, and then one long run of #.
awk 'BEGIN {
  for (n = 0; n < 100000; n++) printf "a## \\# "
  for (n = 0; n < 1000000; n++) printf "#"
}' > in
code=0
"$PROGRAM" -w "$table" in > out 2> err || code=$?
[ "$code" = 1 ]
[ "$(wc -l < err)" -eq 100001 ]

# One long run of brackets with a hidden character after each, and a million of those in one [[.
awk 'BEGIN {
  for (n = 0; n < 1000000; n++) printf "[\037"
  printf "a \\[["
  for (n = 0; n < 1000000; n++) printf "\037"
  printf "[b]]"
}' > in
code=0
"$PROGRAM" -w "$table" in > out 2> err || code=$?
[ "$code" = 1 ]
[ "$(grep -c 'hidden character' err)" -eq 2 ]
[ "$(wc -l < err)" -eq 2 ]

# The first line cites 300,000 items, and as many subitems of the last one.
awk 'BEGIN {
  printf "[[k1"; for (n = 2; n <= 600000; n++) printf ", k%d", n; print "]]\n# Rubrik"
  for (n = 1; n <= 600000; n++) printf "#%s {#k%d}\n", n <= 300000 ? "item" : "subitem", n
}' > in
"$PROGRAM" -w "$table" in > out
numeral=$(awk 'BEGIN { for (n = 0; n < 300; n++) printf "m" }')
[ "$(head -n 1 out)" = "punkterna 1 (a)–(qatl) och 1 (qatl)(i)–($numeral)" ]
[ "$(tail -n 1 out)" = "($numeral)" ]
[ "$(wc -l < out)" -eq 600002 ]

# With --short, the clause's own line cites them all, and each of them cites itself.
awk 'BEGIN {
  printf "# [[k1"; for (n = 2; n <= 600000; n++) printf ", k%d", n; print "]]"
  for (n = 1; n <= 600000; n++) printf "#%s {#k%d} [[k%d]]\n", n <= 300000 ? "item" : "subitem", n, n
}' > in
"$PROGRAM" -w "$table" --short in > out
[ "$(head -n 1 out)" = "1 punkterna (a)–(qatl) och (qatl)(i)–($numeral)" ]
[ "$(sed -n 300001p out)" = "(qatl) punkt (qatl)" ]
[ "$(sed -n 300002p out)" = "(i) punkt (qatl)(i)" ]
[ "$(tail -n 1 out)" = "($numeral) punkt ($numeral)" ]
[ "$(wc -l < out)" -eq 600001 ]
