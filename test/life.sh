#!/bin/sh
set -eu
# Runs the built program on enough flights that every table has several pages, which the cores write
# at the same time. No line may be lost, repeated or out of place.

python3 "$(dirname "$0")/../bench/make_life.py" . 610

fail() { echo "$1"; exit 1; }

# Takes the exit code to expect, and any more options. The gaps in these logs make it 2.
run() {
  expected=$1 code=0
  shift
  "$PROGRAM" --limits cautions.csv --replacements replacements.csv --flights "$@" logs || code=$?
  [ "$code" = "$expected" ] || fail "expected exit code $expected, but got $code" >&2
}

# Prints the rows of one of the report's sections.
rows() { sed -n "/^$1\$/,/^\$/p" report | sed '1,2d; /^$/d'; }

run 2 > report
(export STET_CORES=1; run 2 > one_core)
cmp report one_core

rows 'Limit violations' | cut -c3-22 | LC_ALL=C sort -c
rows 'Limit violations' | awk '{ over[$2 " " $3] += $5 } END { for (c in over) print c, over[c] }' |
  sort > listed
[ -s listed ] || fail "no violation was listed"
rows 'Time over limits' | awk '$3 > 0 { print $1, $2, $3 }' | sort | diff listed -

ls logs/* > names
rows 'Flights' | awk '{ print $5 }' | diff names -

if [ -w /dev/full ]; then run 3 > /dev/full; fi

# The balance adds its two tables and nothing else, with heads and exhausts on different cores.
mv report plain
run 2 --balance > report
(export STET_CORES=1; run 2 --balance > one_core)
cmp report one_core
sed '/^Balance/,/^$/d' report | cmp plain -

rows 'Trends' | awk '$1 != "fuel_flow" { print $1 }' > probes
rows 'Balance' | awk '{ print $1 }' | diff probes -
rows 'Departures by flight' | awk '{ print $1, NF - 1 }' > starts
rows 'Balance by flight' | awk '{ print $1, NF }' | diff starts -
