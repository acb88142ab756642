#!/bin/sh
# Runs the built program, $PROGRAM, on example/, on files that it can't read, and on every folder in
# test/cases/. It starts in an empty folder.
set -eu

here=$(dirname "$0")

"$PROGRAM" "$here/../example" > out
diff "$here/example.out" out

code=0
"$PROGRAM" missing 2> err || code=$?
test "$code" = 2
grep -q 'no such file or folder' err

# An installed.csv that can't be read isn't taken as absent.
cp -R "$here/../example" bank
printf 'site,satellite,dish\n' > outside.csv
for make in mkdir mkfifo 'ln -s nothing' 'ln -s ../outside.csv'; do
  $make bank/installed.csv
  code=0
  "$PROGRAM" bank > out 2> err || code=$?
  test "$code" = 2 && test ! -s out && grep -q installed.csv err || exit 1
  rm -r bank/installed.csv
done

# Each of these has either its report or what --as-installed prints.
for folder in "$here"/cases/*; do
  if test -f "$folder/next.csv"; then
    "$PROGRAM" "$folder" --as-installed > out
    diff "$folder/next.csv" out
  else
    "$PROGRAM" "$folder" > out
    diff "$folder/report.txt" out
  fi
done
