#!/bin/sh
# Draws a wall of a million cells, and the longest and the tallest walls that are allowed.
set -eu

# Every opening on the border has to be the end of a path, so there are width + height open ones.
draw() {
  "$PROGRAM" --width "$1" --height "$2" -o wall.svg 2> summary
  test "$(grep '^<path ' wall.svg | grep -vc ' Z"')" = "$(($1 + $2))"
  test "$(tail -n 1 wall.svg)" = '</svg>'
  grep -q ' 0 left ' summary
}

draw 1003 997
draw 1000000 1
draw 1 1000000

# A million cells are allowed, and one more isn't.
echo . | "$PROGRAM" - --width 1000 --height 1000 --min-loop 0 -o wall.svg > printed 2> summary
grep -q ' 15,625 tiles' summary
test ! -s printed

cp wall.svg kept.svg
code=0
"$PROGRAM" --width 101 --height 9901 -o wall.svg > printed 2> refusal || code=$?
test "$code" = 2
grep -q '101 by 9,901 cells is too large' refusal
test ! -s printed
cmp wall.svg kept.svg
