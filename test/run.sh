#!/bin/sh
# Tries the built program, $PROGRAM, in an empty folder.
set -eu

printf 'fn f\n  div\nafter:\n  ret\n' > code

# Twenty samples land just after the div, and two in the ret's own time.
echo '1 22' | "$PROGRAM" code - --period 100 --max-skid 1 > out
grep -q '^fn f: 22 samples (100.0%), 100 entries$' out
grep -Eq '^  @0 +20 +0 +20.0 +100 +100 +inferred +after +100$' out

code=0
echo 'x' | "$PROGRAM" code - > out 2> err || code=$?
test "$code" = 1
test ! -s out
grep -q 'line 1: expected an address' err

"$PROGRAM" --help | grep -q usage
