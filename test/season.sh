#!/bin/sh
set -eu
# Runs the built program on the demo's season of noisy flights. It has to find what was planted
# there and nothing else, and its seconds over each limit have to match a plain scan by awk.

demo=$(dirname "$0")/../demo
python3 "$demo/make_logs.py" logs

run() {
  code=0
  "$PROGRAM" "$@" logs > report || code=$?
  [ "$code" = 1 ] || { echo "expected exit code 1, but got $code"; exit 1; }
}

# Prints the rows of one of the report's sections.
rows() { sed -n "/^$1\$/,/^\$/p" report | sed '1,2d; /^$/d'; }

# Takes a section, the fields to print from its rows, and what they should be.
expect_rows() {
  got=$(rows "$1" | awk "{ print $2 }" | paste -sd, -)
  [ "$got" = "$3" ] || { echo "$1: expected '$3', but got '$got'"; exit 1; }
}

run --limits "$demo/limits.csv" --replacements "$demo/replacements.csv"
expect_rows 'Drifting cylinders' '$2' 'cht3,egt3'
expect_rows 'Suspect probes' '$1, $2' 'egt2 4'
expect_rows 'Limit violations' '$2, $5' 'rpm 7,oil_temp 40'

run --balance --limits "$demo/limits.csv" --replacements "$demo/replacements.csv"
expect_rows 'Balance' '$2' 'even,even,uneven,even,even,even,even,suspect,uneven,even,even,even'

# Each flight's taxi is copied to the year after, as a ground run. That only changes the first line.
mv report flown
for log in logs/*.csv; do head -n 150 "$log" | sed 's/^2026/2027/' > "${log%.csv}-taxi.csv"; done
run --balance --limits "$demo/limits.csv" --replacements "$demo/replacements.csv"
sed '1s/$/, and 200 ground runs/' flown | diff - report

# With no record of it, the new probe looks like a drift. These limits are low enough to be crossed
# thousands of times, and the one on rpm is also crossed by a run-up.
printf 'channel,limit\ncht,180.5\negt,780\nrpm,2300\n' > low.csv
printf 'time,rpm,map,oat,altitude,airspeed,cht1,egt1\n2026-07-01T00:00:00Z,2400,25,20,600,0,150,700\n' \
  > logs/run-up.csv
run --limits low.csv
expect_rows 'Drifting cylinders' '$2' 'cht3,egt3,cht5'

awk -F, '
  BEGIN { limit["cht"] = 180.5; limit["egt"] = 780; limit["rpm"] = 2300 }
  FNR == 1 { for (i = 1; i <= NF; i++) { name[i] = $i; kind[i] = substr($i, 1, 3) }; next }
  { for (i = 1; i <= NF; i++) if (kind[i] in limit && $i > limit[kind[i]]) over[name[i]]++ }
  END { for (column in over) print column, over[column] }
' logs/*.csv | sort > scanned

rows 'Time over limits' | awk '{ print $1, $3 }' | sort | diff scanned -
rows 'Limit violations' | awk '{ over[$2] += $5 } END { for (c in over) print c, over[c] }' |
  sort | diff scanned -
