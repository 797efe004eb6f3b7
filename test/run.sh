#!/bin/sh
# The built program saves the picture that it prints, has a --help, and reports a mistake in a map.
set -eu
. "$(dirname "$0")/helpers.sh"

printf '..#\n.#.\n' > map
"$PROGRAM" map -o saved.svg
"$PROGRAM" - < map > printed.svg
cmp saved.svg printed.svg
grep -q '^<path ' saved.svg
"$PROGRAM" --help | grep -q usage

echo '.?' | expect_refusal 1 'line 1, column 2' -
