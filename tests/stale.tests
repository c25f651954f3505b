// Checks which series a frame lists as stale.

import viewport { Frame, Options, Viewport }
import ./helpers { feed_wavy, frame_at, on_the_clock, second, span, stale }

test "a series is stale since its last sample, even once that's out of view" {
  var chart = on_the_clock()
  expect stale(frame_at(edit chart, 400s)) == [("a", 100)]
}

test "shown series are listed by name, going by their samples up to the clock" {
  var chart = Viewport()
  feed_wavy(edit chart, "b", 0, 100)
  feed_wavy(edit chart, "a", 0, 95)
  chart.hide("c")
  feed_wavy(edit chart, "c", 0, 50)
  for name in ["a", "d"] { chart.add(name, second(9000), 40.0) }
  expect frame_at(edit chart, 105s).stale.is_empty()
  expect stale(frame_at(edit chart, 106s)) == [("a", 95)]

  chart.hold(:time)
  held = frame_at(edit chart, 111s)
  expect span(held) == (46s, 106s) and stale(held) == [("a", 95), ("b", 100)]
  chart.add("a", second(111), 40.0)
  expect stale(chart.frame(16ms)) == [("b", 100)]
}

test "the list is in the order of the names' bytes" {
  var chart = Viewport()
  for name in ["a", "B", "é", "10", "9"] { chart.add(name, second(0), 1.0) }
  expect stale(frame_at(edit chart, 11s, 250ms))
    == [("10", 0), ("9", 0), ("B", 0), ("a", 0), ("é", 0)]
}

test "an earlier reading revives nothing, and nothing is stale off the clock" {
  var chart = on_the_clock()
  for now in [120s, 105s] { expect stale(frame_at(edit chart, now)) == [("a", 100)] }

  chart.clear_clock()
  for _ in 0..2 { expect chart.frame(125ms).stale.is_empty() }
}

test "a series is stale just after the limit, whatever the delay" {
  limit = each(0s, 3s)
  var chart = Viewport(Options { stale_limit: limit, delay: each(0s, 2s, 1h) })
  feed_wavy(edit chart, "a", 0, 100)
  expect frame_at(edit chart, 100s + limit).stale.is_empty()
  expect stale(frame_at(edit chart, 100s + limit + 1us)) == [("a", 100)]
}

test "a program that builds its own Frame needn't know about the list" {
  var chart = Viewport()
  frame = chart.frame(16ms)
  expect frame == Frame {
    time: frame.time,
    values: frame.values,
    time_mode: :following,
    value_mode: :following,
    overflow: [],
    unseen: 0,
    is_settled: true,
  }
}
