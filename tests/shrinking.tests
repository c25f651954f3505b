import viewport { Options, Viewport }
import ./helpers { edges, feed, second }

// A chart of two samples at a time, whose range is -100 to 1100.
fn after_a_burst() -> Viewport {
  var chart = Viewport(Options { window: 1s, ease: 0s })
  feed(edit chart, "cpu", 0, [0.0, 1000.0])
  _ = chart.frame(0s)
  chart
}

test "the range shrinks when the quiet spell ends, and no sooner" {
  var chart = after_a_burst()
  feed(edit chart, "cpu", 2, [0.0, 10.0])

  // The time before the frame that first sees the calm isn't known to have been quiet.
  expect edges(chart.frame(1h)) == (-100.0, 1100.0)
  expect edges(chart.frame(3s - 1us)) == (-100.0, 1100.0)
  expect edges(chart.frame(1us)) == (-1.0, 11.0)
}

test "data that uses much of the range starts the spell again" {
  var chart = after_a_burst()
  feed(edit chart, "cpu", 2, [0.0, 10.0])
  _ = chart.frame(0s)
  _ = chart.frame(2s)
  feed(edit chart, "cpu", 4, [900.0])
  _ = chart.frame(0s)
  feed(edit chart, "cpu", 5, [0.0, 10.0])
  _ = chart.frame(0s)
  expect edges(chart.frame(2s)) == (-100.0, 1100.0)
  expect edges(chart.frame(1s)) == (-1.0, 11.0)
}

test "a jump to another level starts the spell again" {
  var chart = after_a_burst()
  feed(edit chart, "cpu", 2, [0.0, 10.0])
  _ = chart.frame(0s)
  feed(edit chart, "cpu", 4, [900.0, 910.0])
  expect edges(chart.frame(3s)) == (-100.0, 1100.0)
  expect edges(chart.frame(3s)) == (899.0, 911.0)
}

test "the range shrinks to all that the spell saw" {
  var chart = after_a_burst()
  feed(edit chart, "cpu", 2, [0.0, 100.0])
  _ = chart.frame(0s)
  feed(edit chart, "cpu", 4, [0.0, 10.0])
  expect edges(chart.frame(3s)) == (-10.0, 110.0)
}

test "a range that's more than half used never shrinks" {
  var chart = after_a_burst()
  feed(edit chart, "cpu", 2, [0.0, 501.0])
  for _ in 0..3 { expect edges(chart.frame(1h)) == (-100.0, 1100.0) }
}

test "a noisy wave soon stops moving the range" {
  var chart = Viewport(Options { window: 20s }), moves = 0, last = (0.0, 0.0)
  for n in 0..2000 {
    chart.add("cpu", second(n), (F64(n) / 3.0).sin() * 50.0 + F64(n * 7919 % 13))
    now = edges(chart.frame(1s))
    if n > 100 and now != last { moves += 1 }
    last = now
  }

  expect moves <= 1
}

test "a steady climb isn't left as a sliver at the top" {
  var chart = Viewport(Options { window: 10s })
  for n in 0..5000 {
    chart.add("total", Moment.from_ms(n * 100), F64(n))
    (low, high) = edges(chart.frame(100ms))
    expect high - low < 500.0  // The samples in view are 100 apart.
  }
}
