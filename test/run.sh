#!/bin/sh
# Tries the built program, $PROGRAM, in an empty folder.
set -eu

printf 'fn f\n  ret\n' > code
"$PROGRAM" code | grep -q '^fn f'
