# What the scripts here share. Each of them runs in an empty folder, with the built program in
# $PROGRAM. This file has no #! line, so it isn't run as a test.

greatest_min_loop=9223372036854775807

# Takes a wall's width and height, and then how many panels it has across and down, unless it's all
# one. Gives the options that put a frame of clear cells around each panel.
frame() (
  width=$1
  height=$2
  across=${3:-1}
  down=${4:-1}
  for i in $(seq 0 "$across"); do echo "--clear $((i * (width - 1) / across)),0,1,$height"; done
  for i in $(seq 0 "$down"); do echo "--clear 0,$((i * (height - 1) / down)),$width,1"; done
)

# Takes a map, or '' for the default, and the options. Leaves standard output in `printed`, and
# standard error in `summary`.
draw() {
  rows=$1
  shift
  drawing="the map '$rows' with '$*'"
  printf '%b\n' "$rows" | "$PROGRAM" ${rows:+-} "$@" > printed 2> summary && return
  echo "$drawing failed, or ran out of time: $(cat summary)"
  exit 1
}

# Takes the checksum that the last drawing should have, and the files that it's of.
expect_checksum() {
  checksum=$1
  shift
  test "$(cat "$@" | cksum)" = "$checksum" && return
  echo "$drawing has changed: $(cat summary)"
  exit 1
}

# Takes the exit code, some words of the message, and the arguments. No picture may be printed.
expect_refusal() {
  expected_code=$1
  words=$2
  shift 2
  code=0
  "$PROGRAM" "$@" > printed 2> refusal || code=$?
  test "$code" = "$expected_code" && test ! -s printed && grep -q -e "$words" refusal && return
  echo "'$*' wasn't refused as it should be. It exited with $code: $(cat refusal)"
  exit 1
}
