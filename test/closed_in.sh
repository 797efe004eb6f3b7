#!/bin/bash
# Closing a design in doesn't make it much slower than the same wall left open, whatever its map,
# its shape, its panels and --min-loop are. It's CPU time that's compared, so other work on the
# machine matters little.
set -eu
. "$(dirname "$0")/helpers.sh"

TIMEFORMAT=%3U

# Takes a limit in milliseconds and more options, and sets `took` to the milliseconds that it took.
time_drawing() {
  local limit=$1
  shift
  (
    ulimit -t $((limit / 1000 + 1))
    time "$PROGRAM" map --width $width --height $height --seed $seed "$@" > wall.svg 2> summary
  ) 2> seconds || return 1

  took=$(awk '{ print int(1000 * $1) }' seconds)
  test "$took" -le "$limit"
}

# Takes --min-loop and the options that close the design in. `open` is the open wall's time.
keeps_up() {
  local limit=$((5 * open + 500))
  time_drawing "$limit" --min-loop "$@" && return
  echo "the map '$(cat map)' on $width by $height, with seed $seed, takes $open ms when it's open,"
  echo "but fails or takes over $limit ms with --min-loop $*"
  exit 1
}

seed=0
for map in '#' 5 . '#4.6.#'; do
  echo "$map" > map
  for shape in '240 240' '4000 24' '16 4000'; do
    read -r width height <<< "$shape"
    seed=$((seed + 1))
    for min_loop in 1500 40000 $greatest_min_loop; do
      time_drawing 60000 --min-loop $min_loop
      open=$took
      keeps_up $min_loop $(frame $width $height)
    done

    keeps_up $greatest_min_loop \
      $(frame $width $height $((width > 100 ? 3 : 1)) $((height > 100 ? 2 : 1)))

    # With a gap in its frame, a design has one very long path that isn't a loop.
    keeps_up $greatest_min_loop $(frame $width $height | sed '$d') \
      --clear "4,$((height - 1)),$((width - 4)),1"
  done
done

# The hardest --min-loop is one that a panel's last loop only just misses, since a small change
# might lengthen it enough. This closes in on that from both sides.
width=200
height=200
for map in '#' . '#4.6.#'; do
  echo "$map" > map
  time_drawing 60000 --min-loop $greatest_min_loop
  open=$took
  reached=$((width * height / 2))
  missed=$((2 * width * height))
  while ((missed - reached > 1)); do
    min_loop=$(((reached + missed) / 2))
    keeps_up $min_loop $(frame $width $height)
    if grep -q ' 0 left ' summary; then reached=$min_loop; else missed=$min_loop; fi
  done

  # Both sides were seen.
  test $reached -gt $((width * height / 2))
  test $missed -lt $((2 * width * height))
done
