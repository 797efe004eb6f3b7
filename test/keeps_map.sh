#!/bin/sh
# However the map is given, and by whatever name --out leads to it, the map is left as it was. Any
# other file is written, even a copy of the map. Only a real standard input can be a file.
set -eu

printf '..#\n.#.\n' > original
"$PROGRAM" original > picture
mkdir folder
failed=0

for source in map ./map link twin '/dev/stdin < map' '- < map' '- < link' '- < twin' '- <> map'; do
  for out in map ./map folder/../map "$PWD/map" link twin copy new; do
    rm -f map link twin copy new
    cp original map
    cp original copy
    ln -s map link
    ln map twin

    code=0
    eval "\"\$PROGRAM\" -o \"\$out\" $source" 2> err || code=$?
    case $out in
      copy | new) test "$code" = 0 && cmp -s "$out" picture ;;
      *) test "$code" = 2 && grep -q -e '--out is the map' err && cmp -s "$out" original ;;
    esac && cmp -s map original && continue

    echo "-o $out $source: exit code $code"
    failed=1
  done
done

# With no map named, standard input isn't one.
"$PROGRAM" -o copy < copy
grep -q '^<svg ' copy

exit "$failed"
