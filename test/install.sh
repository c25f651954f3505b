#!/bin/sh
# Builds and runs a user's programs, from the copy that `stet add` makes in a new project.

set -eu

. test/setup.inc

# Prints the README's nth block of this kind.
block() {
  awk -v kind="$1" -v n="$2" '/^```/ { inside = $0 == "```" kind && ++seen == n; next } inside' \
    "$package/README.md"
}

# Builds and runs the README's nth example, which has to print what the README says.
run_example() {
  block stet "$1" > src/main.stet
  passes build
  tmp/main > "$scratch/printed"
  block text "$1" | diff - "$scratch/printed"
}

begin "The README's examples run as shown."
run_example 1
run_example 2

begin "A floor above the ceiling panics."
cat > src/main.stet <<'END'
import charts/viewport { Options, Viewport }

fn main() {
  var chart = Viewport(Options { floor: F64(Env.args().size), ceiling: 1.0 })
  Console.print("{chart.frame(16ms).values.high}")
}
END
passes build
[ "$(tmp/main one)" = 1 ] || fail "a floor at the ceiling wasn't accepted"
status=0
tmp/main one two > "$scratch/log" 2>&1 || status=$?
[ "$status" = 101 ] || fail "a floor above the ceiling ended with status $status"
