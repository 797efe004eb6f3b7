#!/bin/sh
# Runs the largest inputs, and checks that:
# - walls of a million cells, even the longest and the tallest, have all their paths and no
#   undersized loop;
# - with much kept clear, the clear cells are counted, and no path ends inside the wall;
# - pipes that are too wide are refused, and the widest that fit change nothing else;
# - a framed wall can be joined into one loop;
# - a wall of one cell too many is refused, and leaves the saved picture alone.
set -eu
. "$(dirname "$0")/helpers.sh"

# Every opening on the border has to be the end of a path, so there are width + height open ones.
draw_open() {
  "$PROGRAM" --width "$1" --height "$2" -o wall.svg 2> summary
  test "$(grep '^<path ' wall.svg | grep -vc ' Z"')" = "$(($1 + $2))"
  test "$(tail -n 1 wall.svg)" = '</svg>'
  grep -q ' 0 left ' summary
}

draw_open 1003 997
draw_open 1000000 1
draw_open 1 1000000

# Takes the map's file, the number of clear cells and the options. No path may end inside the wall.
draw_around() {
  map=$1
  clear=$2
  shift 2
  "$PROGRAM" "$map" --width 1000 --height 1000 "$@" -o wall.svg 2> summary
  grep -q "; $clear cells kept clear$" summary
  test "$(tail -n 1 wall.svg)" = '</svg>'
  border='((0|1000000),[0-9]+|[0-9]+,(0|1000000))'
  test "$(grep '^<path ' wall.svg | grep -v ' Z"' | grep -Evc "\"M$border .*[,L]$border\"")" = 0
}

# A vent in every fourth cell of every fourth row makes over half of the wall margin.
awk 'BEGIN {
  for (y = 0; y < 1000; y++) {
    for (x = 0; x < 1000; x++) printf "%s", (x % 4 == 1 && y % 4 == 1 ? "x" : "#")
    print ""
  }
}' > vents
draw_around vents 62,500

# Takes the widest pipes that fit, and the options. Only the width may differ from wall.svg.
widen() {
  widest=$1
  shift
  expect_refusal 2 "it may be 5 to $widest$" "$@" --pipe-width 50

  "$PROGRAM" "$@" --pipe-width "$widest" -o bold.svg 2> bold_summary
  sed "3s/stroke-width=\"320\"/stroke-width=\"${widest}0\"/" wall.svg | cmp - bold.svg
  cmp summary bold_summary
}

widen 33 vents --width 1000 --height 1000
draw_open 1000 1000
widen 41 --width 1000 --height 1000

# These thousand rectangles overlap, and together they're 599 by 509 cells.
echo '#4.' > slope
draw_around slope 304,891 $(awk 'BEGIN {
  for (i = 0; i < 1000; i++) print "--clear " 200 + i % 100 "," 200 + int(i / 100) ",500,500"
}')

# With a frame and the greatest --min-loop, the whole wall is joined into one loop.
echo '#' > busy
draw_around busy 3,996 --min-loop $greatest_min_loop $(frame 1000 1000)
grep -q ' 1 path, .* 1 left ' summary

# A million cells are allowed, and one more isn't.
draw . --width 1000 --height 1000 --min-loop 0 -o wall.svg
grep -q ' 15,625 tiles' summary
test ! -s printed

cp wall.svg kept.svg
expect_refusal 2 '101 by 9,901 cells is too large' --width 101 --height 9901 -o wall.svg
cmp wall.svg kept.svg
