#!/bin/sh
set -eu
# Runs the built program on enough flights that every table has several pages, which the cores write
# at the same time. No line may be lost, repeated or out of place.

python3 "$(dirname "$0")/../bench/make_life.py" . 610

fail() { echo "$1"; exit 1; }

# Takes the exit code to expect. The gaps in these logs make it 2.
run() {
  code=0
  "$PROGRAM" --limits cautions.csv --replacements replacements.csv --flights logs || code=$?
  [ "$code" = "$1" ] || fail "expected exit code $1, but got $code" >&2
}

# Prints the rows of one of the report's sections.
rows() { sed -n "/^$1\$/,/^\$/p" report | sed '1,2d; /^$/d'; }

run 2 > report
(export STET_CORES=1; run 2 > one_core)
cmp report one_core

rows 'Limit violations' | cut -c3-22 | LC_ALL=C sort -c
rows 'Limit violations' | awk '{ over[$2 " " $3] += $5 } END { for (c in over) print c, over[c] }' |
  sort > listed
[ -s listed ] || fail "no violation was listed"
rows 'Time over limits' | awk '$3 > 0 { print $1, $2, $3 }' | sort | diff listed -

ls logs/* > names
rows 'Flights' | awk '{ print $5 }' | diff names -

if [ -w /dev/full ]; then run 3 > /dev/full; fi
