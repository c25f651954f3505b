// Checks how the vertical range fits the data, and makes room for more.

import viewport { Options, Viewport }
import ./helpers { edges, feed, first_frame, second }

test "the range is 0 to 1 until the first data replaces it" {
  var chart = Viewport()
  expect edges(chart.frame(0s)) == (0.0, 1.0)
  feed(edit chart, "cpu", 0, [100.0, 150.0])
  feed(edit chart, "disk", 0, [200.0])
  expect edges(chart.frame(0s)) == (90.0, 210.0)
}

test "samples outside the time span aren't fitted" {
  var chart = Viewport(Options { window: 1s })
  feed(edit chart, "cpu", 0, [9000.0, 100.0, 200.0])
  expect edges(chart.frame(0s)) == (90.0, 210.0)
}

test "data that stays inside the range doesn't move it" {
  var chart = Viewport(Options { ease: 0s })
  feed(edit chart, "cpu", 0, [100.0, 200.0])
  _ = chart.frame(0s)
  feed(edit chart, "cpu", 2, [90.0, 210.0])
  expect edges(chart.frame(0s)) == (90.0, 210.0)
}

test "only the edge that was crossed moves out" {
  (value, expected) = each((290.0, (90.0, 310.0)), (10.0, (-10.0, 210.0)))
  var chart = Viewport(Options { ease: 0s })
  feed(edit chart, "cpu", 0, [100.0, 200.0])
  _ = chart.frame(0s)
  chart.add("cpu", second(2), value)
  expect edges(chart.frame(0s)) == expected
}

test "a flat line is drawn across the middle" {
  expect edges(first_frame([0.0, 0.0])) == (-1.0, 1.0)
  expect edges(first_frame([-50.0, -50.0])) == (-55.0, -45.0)
}

test "so is a line that only rounding keeps from being flat" {
  var chart = Viewport()
  feed(edit chart, "share", 0, [0.3, 0.1 + 0.2])
  expect chart.frame(0s).values.fraction_of(0.3).is_near(0.5, 0.01)
}

test "min_height keeps noise small" {
  expect edges(first_frame([49.5, 50.5], Options { min_height: 20.0 })) == (40.0, 60.0)
  expect edges(first_frame([50.0], Options { min_height: 2.0 })) == (49.0, 51.0)
  expect edges(first_frame([0.0, 100.0], Options { min_height: 20.0 })) == (-10.0, 110.0)
}

test "the largest floats fit" {
  largest = F64.max_value()
  expect edges(first_frame([-largest, largest])) == (-largest, largest)
}
