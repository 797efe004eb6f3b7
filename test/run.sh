#!/bin/sh
# Tries the built program, $PROGRAM. It runs in an empty folder.
set -eu

printf '..#\n.#.\n' > map
"$PROGRAM" map -o saved.svg
"$PROGRAM" - < map > printed.svg
cmp saved.svg printed.svg
grep -q '^<path ' saved.svg
"$PROGRAM" --help | grep -q usage

code=0
echo '.?' | "$PROGRAM" - > out 2> err || code=$?
test "$code" = 1
test ! -s out
grep -q 'line 1, column 2' err

# A map that's redirected to standard input is still the map.
cp map kept
code=0
"$PROGRAM" - -o map < map 2> err || code=$?
cmp map kept
test "$code" = 2
grep -q -e '--out is the map' err
