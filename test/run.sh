#!/bin/sh
# Runs the built program, $PROGRAM, on the example: from a file, from a pipe and into a full disk.
# Then it names one file in two ways.
set -eu
example=$(dirname "$0")/../example

"$PROGRAM" "$example/election.txt" "$example/ballots.txt" > out
diff "$example/report.txt" out

cat "$example/ballots.txt" | "$PROGRAM" "$example/election.txt" - > out
diff "$example/report.txt" out

if [ -e /dev/full ]; then
  code=0
  "$PROGRAM" "$example/election.txt" "$example/ballots.txt" > /dev/full 2> err || code=$?
  [ "$code" = 3 ]
  grep -q 'the output is incomplete' err
fi

cp "$example/ballots.txt" north
ln north hard
ln -s north soft
for again in hard soft -; do
  code=0
  "$PROGRAM" "$example/election.txt" north "$again" < north > out 2> err || code=$?
  [ "$code" = 2 ]
  [ ! -s out ]
  grep -q "it's the same file as north" err
done
