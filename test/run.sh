#!/bin/sh
# Runs the built program, $PROGRAM, on the example: from a file, from a pipe and into a full disk.
set -eu
example=$(dirname "$0")/../example

"$PROGRAM" "$example/election.txt" "$example/ballots.txt" > out
diff "$example/report.txt" out

cat "$example/ballots.txt" | "$PROGRAM" "$example/election.txt" - > out
diff "$example/report.txt" out

if [ -e /dev/full ]; then
  code=0
  "$PROGRAM" "$example/election.txt" "$example/ballots.txt" > /dev/full 2> err || code=$?
  [ "$code" = 3 ]
  grep -q 'the output is incomplete' err
fi
