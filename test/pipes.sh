#!/bin/sh
# Runs the built program, $PROGRAM, between real pipes and devices.
set -eu
table=$(dirname "$0")/../wording.csv

wait_for_output() {
  printf "$1" > expected
  for _ in $(seq 300); do
    if cmp -s expected out; then return; fi
    sleep 0.1
  done
  echo "expected '$1', but got: $(cat out)"
  exit 1
}

# Text comes out while the input is still open, up to the forward reference.
mkfifo in
"$PROGRAM" -w "$table" in | cat > out &
exec 3> in
printf '# A\nSe [[b]].\n' >&3
wait_for_output '1 A\nSe '
printf '# B {#b}\n' >&3
wait_for_output '1 A\nSe punkt 2.\n2 B\n'
exec 3>&-
wait

# An omitted clause fails the run.
code=0
echo 'Se [[vite]].' | "$PROGRAM" -w "$table" > out 2> err || code=$?
[ "$code" = 1 ]
wait_for_output 'Se [!!! MISSING CLAUSE: vite !!!].\n'

# So does output that can't be written.
if [ -c /dev/full ]; then
  code=0
  echo '# A' | "$PROGRAM" -w "$table" > /dev/full 2> err || code=$?
  [ "$code" = 2 ]
fi

# A reader that stops early ends the run quietly, and not with success.
awk 'BEGIN { for (n = 0; n < 300000; n++) print "# A" }' > long
{
  code=0
  "$PROGRAM" -w "$table" long 2> err || code=$?
  echo "$code" > code
} | head -n 1 > out
[ "$(cat code)" = 141 ]
[ ! -s err ]
