// Checks pans, zooms, holds and ranges that are set by hand.

import viewport { Axis, Frame, Options, Spikes, Viewport }
import ./helpers { edges, feed, second }

// It shows 90s to 100s, and -10 to 110.
fn live_chart() -> Viewport {
  var chart = Viewport(Options { window: 10s })
  feed(edit chart, "cpu", 99, [0.0, 100.0])
  _ = chart.frame(0s)
  chart
}

test "a pan of time holds that axis alone" {
  var chart = live_chart()
  chart.pan(:time, -0.5)
  chart.add("cpu", second(200), 9000.0)
  frame = chart.frame(1h)
  expect frame.time.from == second(85) and frame.time.to == second(95)
  expect frame.time_mode == :inspecting and frame.value_mode == :following
  expect edges(frame) == (-10.0, 110.0) and frame.is_settled
}

test "a pan of the values holds that axis alone, and what's outside it is overflow" {
  var chart = live_chart()
  chart.pan(:value, 0.25)
  chart.add("cpu", second(101), 9000.0)
  frame = chart.frame(1h)
  expect edges(frame) == (20.0, 140.0) and frame.time.to == second(101)
  expect frame.time_mode == :following and frame.value_mode == :inspecting
  expect frame.overflow.map(marker => marker.peak.value) == [0.0, 9000.0]
}

test "a zoom keeps its anchor still" {
  var chart = live_chart()
  chart.zoom(:time, 2.5, 0.25)
  chart.zoom(:value, 0.5, 0.25)
  frame = chart.frame(0s)
  expect frame.time.from == Moment.from_ms(91_500) and frame.time.width() == 4s
  expect edges(frame) == (-40.0, 200.0)
}

test "a gesture of no size doesn't stop an axis from following" {
  var chart = live_chart()
  axis = each(Axis.all)
  chart.pan(axis, 0.0)
  chart.zoom(axis, 1.0)
  frame = chart.frame(0s)
  expect frame.time_mode == :following and frame.value_mode == :following
}

test "holding an axis stops it in the middle of a move" {
  var chart = live_chart()
  chart.add("cpu", second(105), 500.0)
  moving = chart.frame(50ms)
  for axis in Axis.all { chart.hold(axis) }
  held = chart.frame(1h)
  expect not moving.is_settled and held.time == moving.time and held.values == moving.values
}

test "following again eases back to the window and a fresh fit" {
  var chart = live_chart()
  chart.set_time_range(second(0), second(50))
  chart.set_value_range(-5000.0, 5000.0)
  for axis in Axis.all { chart.follow(axis) }
  start = chart.frame(0s)
  expect start.time.to == second(50) and edges(start) == (-5000.0, 5000.0)
  end = chart.frame(250ms)
  expect end.time.from == second(90) and end.time.to == second(100) and edges(end) == (-10.0, 110.0)
}

test "a new window waits until the time axis is following" {
  var chart = live_chart()
  chart.hold(:time)
  chart.set_window(30s)
  expect chart.frame(1s).time.width() == 10s
  chart.follow(:time)
  expect chart.frame(1s).time.width() == 30s
}

test "small steps can zoom back out from as far in as it goes" {
  var chart = live_chart()
  for axis in Axis.all {
    chart.zoom(axis, 1e300)
    for _ in 0..700 { chart.zoom(axis, 0.95) }
  }

  frame = chart.frame(0s)
  expect frame.time.width() > 10s and frame.values.high - frame.values.low > 100.0
}

test "zooming in on past the limit leaves the anchor where it's drawn" {
  var chart = Viewport()
  feed(edit chart, "bytes", 0, [1.7e12, 1.7e12 + 100.0])
  _ = chart.frame(0s)
  for _ in 0..40 { chart.zoom(:value, 1.25) }
  expect chart.frame(0s).values.fraction_of(1.7e12 + 50.0).is_near(0.5, 0.01)
}

test "a range that's set too thin to draw is made just tall enough" {
  var chart = live_chart()
  chart.set_value_range(1e12 - 2.0, 1e12)
  expect edges(chart.frame(0s)) == (1e12 - 2.0, 1e12)
  chart.set_value_range(1e12 - 0.5, 1e12)
  expect edges(chart.frame(0s)) == (1e12 - 1.0, 1e12)
}

test "a gesture that makes no sense is refused" {
  var chart = live_chart()
  before = chart.frame(0s)
  axis = each(Axis.all)
  expect chart.pan(axis, F64.nan()) fails :not_finite
  expect chart.zoom(axis, F64.infinity()) fails :not_finite
  expect chart.zoom(axis, 2.0, F64.nan()) fails :not_finite
  expect chart.zoom(axis, each(0.0, -2.0)) fails :zoom_not_positive
  expect chart.set_time_range(second(5), second(5)) fails :empty_range
  expect chart.set_value_range(5.0, 5.0) fails :empty_range
  expect chart.set_value_range(0.0, F64.infinity()) fails :not_finite
  expect chart.frame(0s) == before
}

test "a problem says what's wrong when it's printed" {
  var chart = Viewport(), printed = List<Text>()
  chart.add("cpu", second(0), F64.nan()) catch problem { printed.push("{problem}") }
  chart.zoom(each(Axis.all), 0.0) catch problem { printed.push("{problem}") }
  chart.set_value_range(5.0, 5.0) catch problem { printed.push("{problem}") }
  expect printed == [
    "the number is infinite or NaN",
    "a zoom factor has to be more than 0",
    "a range has to end after it starts",
  ]
}

test "data outside a held time span moves neither axis" (arrivals: List<(u8, Bool, i32)>) {
  spikes = each(Spikes.all)
  var quiet = Viewport(Options { spikes })
  feed(edit quiet, "cpu", 0, [1000.0, 1000.0, 0.0, 1.0, 0.0, 1.0, 0.0, 50.0])
  _ = quiet.frame(0s)

  // The range starts a quiet spell here, and shrinks during the longer runs.
  quiet.set_time_range(second(2), second(7))
  var busy = copy quiet
  for (gap, is_later, value) in arrivals {
    busy.add("cpu", second(if is_later { 8 + Int(gap) } else { 1 - Int(gap) }), F64(value))
    expected = quiet.frame(400ms)
    frame = busy.frame(400ms)
    expect frame == Frame { ..expected, unseen: frame.unseen }
  }
}
