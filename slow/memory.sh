#!/bin/sh
# Measures a long-running chart's memory. That depends on the machine, so run this by hand, on Linux
# and from the project's top.

set -eu

stet build slow/memory.stet -o tmp/memory > /dev/null
status=0

# Takes a story in memory.stet, and a limit in MB.
stays_under() {
  used=$(tmp/memory "$1")
  echo "$1: $used MB, of $2 MB allowed"
  [ "$used" -lt "$2" ] || status=1
}

# These go by the peak, with 55 MB of samples kept.
stays_under drawn 90
stays_under undrawn 200

# These keep ten times that, and then go by what's left once they're down to 55 MB or less.
stays_under slowed 200
stays_under rewound 200
exit "$status"
