#!/bin/sh
# Builds and runs a user's programs, from the copy that `stet add` makes in a new project.

set -eu

. test/setup.inc

# Builds and runs the README's nth example.
run_example() {
  awk -v n="$1" '/^```/ { inside = /stet/ && ++seen == n; next } inside' "$package/README.md" \
    > src/main.stet
  passes build
  tmp/main > "$scratch/printed"
}

begin "The README's examples run."
run_example 1
diff - "$scratch/printed" <<'END'
39 to 51
above 900
0.83 0.08
0.87 0.25
0.90 0.92
0.93 71.75
0.97 0.50
1.00 0.08
1 new
END
run_example 2
diff - "$scratch/printed" <<'END'
1s behind
disk is stale
1s behind
disk is stale
END

begin "A floor above the ceiling panics."
cat > src/main.stet <<'END'
import charts/viewport { Options, Viewport }

fn main() {
  var chart = Viewport(Options { floor: F64(Env.args().size), ceiling: 1.0 })
  Console.print("{chart.frame(16ms).values.high}")
}
END
passes build
[ "$(tmp/main one)" = 1 ] || fail "a floor at the ceiling wasn't accepted"
status=0
tmp/main one two > "$scratch/log" 2>&1 || status=$?
[ "$status" = 101 ] || fail "a floor above the ceiling ended with status $status"
