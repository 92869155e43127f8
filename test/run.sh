#!/bin/sh
# Runs the built program, $PROGRAM, in an empty folder.
set -eu

"$PROGRAM" --seed 7 > printed.txt
"$PROGRAM" --seed 7 --out saved.txt
cmp printed.txt saved.txt
grep -q '^NOBODY NOTICED THE DURIAN$' saved.txt

"$PROGRAM" --seed 18446744073709551615 > largest.txt
grep -q '18446744073709551615' largest.txt

"$PROGRAM" --help > help.txt
grep -q usage help.txt
