#!/bin/sh
# Measures a long-running chart's peak memory. That depends on the machine, so run this by hand,
# from the project's top. It needs GNU time.

set -eu

stet build slow/memory.stet -o tmp/memory > /dev/null

# Takes a limit in MB, and the program's arguments.
peaks_under() {
  limit=$1
  shift
  env time -f %M -o tmp/peak tmp/memory "$@" > /dev/null
  peak=$(($(cat tmp/peak) * 1024 / 1000000))
  echo "${1:-undrawn}: $peak MB, of $limit MB allowed"
  [ "$peak" -lt "$limit" ]
}

peaks_under 90 drawn
peaks_under 200
