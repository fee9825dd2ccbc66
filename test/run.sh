#!/bin/sh
set -eu
# Checks the built program's exit codes, and that a log can come from a pipe.

printf 'channel,limit\ncht,238\n' > limits.csv

# Takes a cylinder head temperature, and the exit code that it should lead to.
expect_exit() {
  code=0
  printf 'time,rpm,map,oat,altitude,airspeed,cht1\n2026-03-01T00:00:00Z,900,12,40,600,0,%s\n' "$1" |
    "$PROGRAM" --limits limits.csv /dev/stdin > out || code=$?
  [ "$code" = "$2" ] || { echo "$1: expected exit code $2, but got $code"; cat out; exit 1; }
}

expect_exit 238 0
expect_exit 239 1
expect_exit hot 2
