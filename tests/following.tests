// Checks how the view follows the samples while the chart is off the clock.

import viewport { Options, Viewport }
import ./helpers { feed, second, values_of }

test "the view ends at the newest sample of any series" {
  var chart = Viewport(Options { window: 10s })
  chart.add("cpu", second(100), 1.0)
  chart.add("disk", second(104), 1.0)
  frame = chart.frame(0s)
  expect frame.time.from == second(94) and frame.time.to == second(104)
}

test "a line starts one sample before the view" {
  var chart = Viewport(Options { window: 2s })
  feed(edit chart, "cpu", 0, [0.0, 1.0, 2.0, 3.0, 4.0, 5.0])
  _ = chart.frame(0s)
  expect values_of(chart.line("cpu")) == [2.0, 3.0, 4.0, 5.0]
  expect chart.line("unknown").is_empty()
}

// No frame of such a stream is settled, so the claims about frames that have arrived say nothing.
test "both axes keep up with a stream that has a sample for every frame" {
  step = each(1ms, 16ms, 100ms)
  var chart = Viewport()
  for n in 0..1000 {
    now = second(1000) + step * n
    chart.add("total", now, F64(n * n))
    frame = chart.frame(step)

    // The view trails by under a third of the easing time.
    expect now - 250ms / 3 <= frame.time.to <= now and frame.time.width() == 60s
    expect frame.overflow.all(marker => marker.from > now - 250ms)
  }
}
