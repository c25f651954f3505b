// Checks hiding and showing series.

import viewport { Options, Viewport }
import ./helpers { edges, feed, rounded, second }

fn small_and_large() -> Viewport {
  var chart = Viewport(Options { ease: 0s })
  feed(edit chart, "small", 0, [0.0, 10.0])
  feed(edit chart, "large", 0, [500.0, 1000.0])
  _ = chart.frame(0s)
  chart
}

test "hiding a series gives up its room with no quiet spell" {
  var chart = small_and_large()
  chart.toggle("large")
  expect not chart.is_shown("large") and chart.line("large").is_empty()
  frame = chart.frame(0s)
  expect edges(frame) == (-1.0, 11.0) and frame.overflow.is_empty()
}

test "hiding a series refits the range even if it has nothing in view" {
  var chart = Viewport(Options { window: 10s })
  chart.add("old", second(0), 5.0)
  feed(edit chart, "a", 100, [0.0, 100.0])
  expect rounded(chart.frame(250ms)) == (-10.0, 110.0)
  feed(edit chart, "a", 120, [0.0, 60.0])
  for elapsed in [250ms, 1h] { expect rounded(chart.frame(elapsed)) == (-10.0, 110.0) }

  chart.hide("old")
  frame = chart.frame(250ms)
  expect rounded(frame) == (-6.0, 66.0) and frame.is_settled
}

test "a hidden series moves neither axis until it's shown again" {
  var chart = small_and_large()
  chart.toggle("large")
  before = chart.frame(0s)
  chart.add("large", second(30), 1999.0)
  expect chart.frame(1h) == before
  chart.toggle("large")
  frame = chart.frame(0s)
  expect frame.time.to == second(30) and edges(frame) == (-1.0, 2199.0)
  expect chart.line("large").size == 3
}

test "a series can be hidden before its first sample" {
  var chart = small_and_large()
  before = chart.frame(0s)
  chart.hide("later")
  chart.add("later", second(5), 1e9)
  chart.hide("later")
  expect chart.frame(0s) == before
  chart.show("later")
  expect chart.line("later").size == 1
}

test "with everything hidden the view stays where it was" {
  var chart = small_and_large()
  before = chart.frame(0s)
  for name in ["small", "large"] { chart.hide(name) }
  expect chart.frame(1h) == before
  chart.show("small")
  expect edges(chart.frame(0s)) == (-1.0, 11.0)
}

test "a legend click doesn't move a range that was set by hand" {
  var chart = small_and_large()
  chart.set_value_range(0.0, 2000.0)
  chart.toggle("large")
  expect edges(chart.frame(1h)) == (0.0, 2000.0)
}
