// Checks gestures on a chart that has yet to show any data.

import viewport { Axis, Frame, Viewport }
import ./helpers { edges, feed, second, span }

test "a chart that's scrolled while it's loading goes to its data" {
  var chart = Viewport()
  _ = chart.frame(16ms)
  samples_come_first = each(false, true)
  if samples_come_first { feed(edit chart, "cpu", 1000, [40.0, 50.0]) }
  chart.zoom(:time, 1.1, 0.5)
  chart.pan(:value, 0.5)
  if not samples_come_first { feed(edit chart, "cpu", 1000, [40.0, 50.0]) }

  loaded = chart.frame(16ms)
  expect span(loaded) == (941s, 1001s) and edges(loaded) == (39.0, 51.0)
  expect loaded.time_mode == :following and loaded.value_mode == :following

  chart.pan(:time, -0.5)
  panned = chart.frame(16ms)
  expect span(panned) == (911s, 971s) and panned.time_mode == :inspecting
}

test "a loading chart still refuses a gesture that makes no sense" {
  var chart = Viewport()
  axis = each(Axis.all)
  expect chart.zoom(axis, 0.0) fails :zoom_not_positive
  expect chart.zoom(axis, 2.0, F64.nan()) fails :not_finite
  expect chart.pan(axis, F64.infinity()) fails :not_finite
}

test "a placeholder that's held can be zoomed" {
  var chart = Viewport()
  chart.hold(:time)
  feed(edit chart, "cpu", 1000, [40.0, 50.0])
  chart.zoom(:time, 2.0, 1.0)
  frame = chart.frame(16ms)
  expect span(frame) == (-30s, 0s) and edges(frame) == (0.0, 1.0)
  expect frame.time_mode == :inspecting and frame.unseen == 2
}

test "one axis can be loading while the other isn't" {
  var chart = Viewport()
  chart.set_time_range(second(0), second(10))
  chart.follow(:time)
  for axis in Axis.all { chart.pan(axis, 0.5) }
  frame = chart.frame(16ms)
  expect span(frame) == (5s, 15s) and frame.time_mode == :inspecting
  expect edges(frame) == (0.0, 1.0) and frame.value_mode == :following
}

test "a placeholder that's handed back ignores gestures again" {
  var chart = Viewport()
  axis = each(Axis.all)
  chart.hold(axis)
  chart.pan(axis, 0.5)
  chart.follow(axis)
  before = chart.frame(16ms)
  chart.pan(axis, 0.5)
  chart.zoom(axis, 2.0)
  expect chart.frame(16ms) == before
}
