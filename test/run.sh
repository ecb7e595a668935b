#!/bin/sh
# Tries the built program, $PROGRAM, in an empty folder.
set -eu

printf 'fn f\n  ret\n' > code
echo 0 | "$PROGRAM" code - | grep -q '^1 sample'
