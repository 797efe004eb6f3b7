#!/bin/sh
# Five walls with nothing kept clear give the very pictures and counts that are recorded here. They
# cover each palette, a huge --min-loop and a million cells. --pipe-width 32 is the same as none.
set -eu
. "$(dirname "$0")/helpers.sh"

draw ''
expect_checksum '1561160632 121697' printed summary

draw '0123456789' --width 67 --height 29 --seed 5 --palette lagoon
expect_checksum '749862823 69970' printed summary

draw '#' --width 40 --height 40 --min-loop 1000000
expect_checksum '1981113783 88138' printed summary

draw '.' --seed 19 --palette plaster
expect_checksum '3734250386 53462' printed summary

draw '#4.' --width 1000 --height 1000
expect_checksum '3231728242 34443329' printed summary

draw '' --pipe-width 32
expect_checksum '1561160632 121697' printed summary
