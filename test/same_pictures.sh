#!/bin/sh
# Walls within the limit keep their pictures and their counts. Each checksum is of a picture and its
# summary, as the program gave them before it had a limit on a wall's cells.
set -eu

# Takes the checksum, a map of one row or '' for the default, and the options.
same() {
  expected=$1
  map=$2
  shift 2
  echo "$map" | "$PROGRAM" ${map:+-} "$@" > picture 2> summary
  test "$(cat picture summary | cksum)" = "$expected" && return
  echo "the map '$map' with '$*' has changed: $(cat summary)"
  exit 1
}

same '1561160632 121697' ''
same '749862823 69970' '0123456789' --width 67 --height 29 --seed 5 --palette lagoon
same '1981113783 88138' '#' --width 40 --height 40 --min-loop 1000000
same '3734250386 53462' '.' --seed 19 --palette plaster
same '3231728242 34443329' '#4.' --width 1000 --height 1000
same '1561160632 121697' '' --pipe-width 32
