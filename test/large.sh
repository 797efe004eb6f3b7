#!/bin/sh
# Draws a wall of a million cells, and the longest and the tallest walls that are allowed.
set -eu

# Every opening on the border has to be the end of a path, so there are width + height open ones.
draw() {
  "$PROGRAM" --width "$1" --height "$2" -o wall.svg 2> summary
  test "$(grep '^<path ' wall.svg | grep -vc ' Z"')" = "$(($1 + $2))"
  test "$(tail -n 1 wall.svg)" = '</svg>'
  grep -q ' 0 left ' summary
}

draw 1003 997
draw 1000000 1
draw 1 1000000
