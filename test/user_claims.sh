#!/bin/sh
# Proves and releases a user's program whose claims rely on the package's.

set -eu

. test/setup.inc

begin "A program can rely on new data leaving a held axis alone, and on a settled frame being snug."
cat > src/main.stet <<'END'
import charts/viewport { Frame, Viewport }

fn study(edit chart: Viewport, time: Moment, value: F64) -> (Frame, Frame) {
  claim if succeeds { result.0.time == result.1.time }

  chart.hold(:time)
  first = chart.frame(16ms)
  chart.add("cpu", time, value)
  (first, chart.frame(16ms))
}

fn draw(edit chart: Viewport) -> Frame {
  claim if result.is_settled and result.value_mode is :following { chart.is_snug(result.values) }

  chart.frame(16ms)
}

fn main() {
  var chart = Viewport()
  Console.print("{draw(edit chart).is_settled}")
  (first, second) = study(edit chart, Moment.from_seconds(100), 1.0)
  Console.print("{first.time == second.time}")
}
END
passes prove
passes release
