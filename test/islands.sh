#!/bin/sh
# Plans the network that the program is timed on, and checks that its report hasn't changed.
set -eu

python3 "$(dirname "$0")/../bench/islands.py" islands
"$PROGRAM" islands > report
test "$(cksum < report)" = "2122127165 165607383"

# A full disk is reported, however much of the report is still to come.
if test -w /dev/full; then
  code=0
  "$PROGRAM" islands > /dev/full 2> err || code=$?
  test "$code" = 3
  grep -q 'the output is incomplete' err
fi
