#!/bin/sh
# Framed designs with a huge --min-loop take a few seconds at most. Each checksum is of the picture
# that's made by following every path pipe by pipe, and trying every tile.
set -eu
. "$(dirname "$0")/helpers.sh"

ulimit -t 5  # Seconds of CPU time, for each run.

# Takes the checksum of panel.svg, and the counts.
expect_panel() {
  expect_checksum "$1" panel.svg
  echo "winding-tiles: $2" | diff - summary
  test ! -s printed
  rm panel.svg
}

draw '#' --width 200 --height 200 $(frame 200 200) --min-loop 100000 -o panel.svg
expect_panel '279220929 2167319' \
  '38,416 tiles, 1 path, 3,852 undersized loops found, 1 left after 3,851 turns and 0 rewirings; 796 cells kept clear'

draw 'xxxxx\nx###x\nx###x\nx###x\nxxxxx' --width 300 --height 300 --min-loop 60000 -o panel.svg
expect_panel '3211710941 1830595' \
  '31,684 tiles, 1 path, 3,137 undersized loops found, 1 left after 3,136 turns and 0 rewirings; 57,600 cells kept clear'

draw '#' --width 300 --height 150 $(frame 300 150) --clear 149,0,2,150 --min-loop 1000000 -o panel.svg
expect_panel '1508086058 2413131' \
  '42,632 tiles, 2 paths, 4,352 undersized loops found, 2 left after 4,350 turns and 0 rewirings; 1,192 cells kept clear'

draw '' --width 320 --height 192 $(frame 320 192) --min-loop 1000000 -o panel.svg
expect_panel '2752559211 1900609' \
  '19,832 tiles, 1 path, 4,022 undersized loops found, 1 left after 1,884 turns and 2,016 rewirings; 1,020 cells kept clear'

# This one ends with no undersized loop, but thousands of small ones are joined to a very long one.
draw '' --width 500 --height 500 $(frame 500 500) --min-loop 100000 -o panel.svg
expect_panel '3980784085 7615567' \
  '78,241 tiles, 2 paths, 15,845 undersized loops found, 0 left after 7,193 turns and 8,305 rewirings; 1,996 cells kept clear'
