#!/bin/sh
# Framed designs with a huge --min-loop take a few seconds at most. Each checksum is of the picture
# that's made by following every path pipe by pipe, and trying every tile.
set -eu

failed=0

# Takes the checksum, the counts, a map or '' for the default, and the options.
quick() {
  checksum=$1
  counts=$2
  map=$3
  shift 3
  rm -f panel.svg
  printf "$map" | (ulimit -t 5; exec "$PROGRAM" ${map:+-} "$@" -o panel.svg) > printed 2> summary &&
    test ! -s printed &&
    test "$(cat summary)" = "winding-tiles: $counts" &&
    test "$(cksum < panel.svg)" = "$checksum" &&
    return

  echo "'$*' took over 5 seconds, or has changed: $(cat summary)"
  failed=1
}

# Takes the wall's width and height.
frame() {
  echo "--width $1 --height $2" \
    "--clear 0,0,$1,1 --clear 0,0,1,$2 --clear $(($1 - 1)),0,1,$2 --clear 0,$(($2 - 1)),$1,1"
}

quick '279220929 2167319' \
  '38,416 tiles, 1 path, 3,852 undersized loops found, 1 left after 3,851 turns and 0 rewirings; 796 cells kept clear' \
  '#\n' $(frame 200 200) --min-loop 100000

quick '3211710941 1830595' \
  '31,684 tiles, 1 path, 3,137 undersized loops found, 1 left after 3,136 turns and 0 rewirings; 57,600 cells kept clear' \
  'xxxxx\nx###x\nx###x\nx###x\nxxxxx\n' --width 300 --height 300 --min-loop 60000

quick '1508086058 2413131' \
  '42,632 tiles, 2 paths, 4,352 undersized loops found, 2 left after 4,350 turns and 0 rewirings; 1,192 cells kept clear' \
  '#\n' $(frame 300 150) --clear 149,0,2,150 --min-loop 1000000

quick '2752559211 1900609' \
  '19,832 tiles, 1 path, 4,022 undersized loops found, 1 left after 1,884 turns and 2,016 rewirings; 1,020 cells kept clear' \
  '' $(frame 320 192) --min-loop 1000000

# This one ends with no undersized loop, but thousands of small ones are joined to a very long one.
quick '3980784085 7615567' \
  '78,241 tiles, 2 paths, 15,845 undersized loops found, 0 left after 7,193 turns and 8,305 rewirings; 1,996 cells kept clear' \
  '' $(frame 500 500) --min-loop 100000

exit "$failed"
