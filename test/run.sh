#!/bin/sh
set -eu
# Checks the built program's exit codes, and that a log can come from a pipe.

printf 'channel,limit\ncht,238\n' > limits.csv

# Takes a cylinder head temperature, and the exit code that it should lead to.
expect_exit() {
  code=0
  printf 'time,rpm,map,oat,altitude,airspeed,cht1\n2026-03-01T00:00:00Z,900,12,40,600,0,%s\n' "$1" |
    "$PROGRAM" --limits limits.csv /dev/stdin > out || code=$?
  [ "$code" = "$2" ] || { echo "$1: expected exit code $2, but got $code"; cat out; exit 1; }
}

expect_exit 238 0
expect_exit 239 1
expect_exit hot 2

# A folder may be named through a link, but a link that leads out of it is only reported.
mkdir -p logs/more.csv
printf 'time,rpm,map,oat,altitude,airspeed,cht1\n2026-03-01T00:00:00Z,900,12,40,600,0,250\n' > outside.csv
sed 's/250$/240/' outside.csv > logs/more.csv/a.csv
ln -s ../outside.csv logs/link.csv
ln -s logs linked
code=0
"$PROGRAM" --limits limits.csv linked > out || code=$?
[ "$code" = 2 ] && grep -q ' 240 .* linked/more.csv/a.csv$' out && grep -q '^  linked/link.csv: ' out &&
  ! grep -q ' 250 ' out || { echo "the folder was misread, with exit code $code"; cat out; exit 1; }

# A link to a folder of logs is reported too, though its name doesn't end in .csv.
rm logs/link.csv
mkdir card
mv outside.csv card
ln -s ../card logs/march
code=0
"$PROGRAM" --limits limits.csv logs > out || code=$?
[ "$code" = 2 ] && grep -q '^  logs/march: ' out && ! grep -q ' 250 ' out ||
  { echo "the linked folder wasn't reported, with exit code $code"; cat out; exit 1; }
