#!/bin/sh
# Proves and releases a user's program that relies on a held axis.
# This is apart from install.sh so that each takes under a minute.

set -eu

. test/setup.inc

begin "A program can rely on new data leaving a held axis alone."
cat > src/main.stet <<'END'
import charts/viewport { Frame, Viewport }

fn study(edit chart: Viewport, time: Moment, value: F64) -> (Frame, Frame) {
  claim if succeeds { result.0.time == result.1.time }

  chart.hold(:time)
  first = chart.frame(16ms)
  chart.add("cpu", time, value)
  (first, chart.frame(16ms))
}

fn main() {
  var chart = Viewport()
  (first, second) = study(edit chart, Moment.from_seconds(100), 1.0)
  Console.print("{first.time == second.time}")
}
END
passes prove
passes release
