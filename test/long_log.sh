#!/bin/sh
set -eu
# Runs the built program on one log with 10,000 cruises between lost rows, in which every head holds
# one value. Only the log's very end is at another power. Searching that far for each cruise would
# take time that grows with the square of its length.

python3 - > long.csv <<'END'
from datetime import datetime, timedelta

cruises, start = 10_000, datetime(2026, 1, 1)
print("time,rpm,map,oat,altitude,airspeed," + ",".join(f"cht{n:02}" for n in range(1, 13)))
for second in range(193 * cruises + 96):
    if second % 193 == 192:
        continue
    # At the end, the first head follows the power, and the second has died.
    pressure, heads = (23, "183,183") if second < 193 * cruises else (14, "150,")
    if second >= 193 * cruises - 34:
        heads = heads[:4]
    time = (start + timedelta(seconds=second)).isoformat()
    print(f"{time}Z,2400,{pressure},20,5000,130,{heads}" + ",183" * 10)
END

printf 'channel,limit\ncht,238\n' > limits.csv
code=0
timeout 20 "$PROGRAM" --limits limits.csv long.csv > report || code=$?
[ "$code" = 2 ] || { echo "expected exit code 2, for the gaps, but got $code"; exit 1; }

sed -n '/^Suspect probes$/,/^$/p' report | sed '1,2d; /^$/d' | awk '{ print $1, $8 }' > symptoms
{ echo 'cht2 drops'; for n in 3 4 5 6 7 8 9 10 11 12; do echo "cht$n stays"; done; } | diff - symptoms
