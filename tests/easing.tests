// Checks how the axes move from one range to the next.

import viewport { Axis, Options, Viewport }
import ./helpers { edges, feed, second }

// The top is about to move from 210 to 310, and the right edge from 1s to 9s.
fn about_to_move() -> Viewport {
  var chart = Viewport(Options { ease: 200ms })
  feed(edit chart, "cpu", 0, [100.0, 200.0])
  _ = chart.frame(0s)
  chart.add("cpu", second(9), 290.0)
  chart
}

test "the first data is shown at once, even after some empty frames" {
  var chart = Viewport()
  expect chart.frame(16ms).is_settled
  feed(edit chart, "cpu", 1000, [100.0, 200.0])
  frame = chart.frame(0s)
  expect frame.time.to == second(1001) and edges(frame) == (90.0, 210.0) and frame.is_settled
}

test "so is data that comes after a pause of the empty chart" {
  var chart = Viewport()
  for axis in Axis.all { chart.hold(axis) }
  _ = chart.frame(16ms)
  for axis in Axis.all { chart.follow(axis) }
  feed(edit chart, "cpu", 1_800_000_000, [100.0, 200.0])
  frame = chart.frame(16ms)
  expect frame.time.to == second(1_800_000_001) and edges(frame) == (90.0, 210.0)
}

test "both axes slow down, and arrive exactly when the easing time is up" {
  var chart = about_to_move()
  halfway = chart.frame(100ms)
  expect edges(halfway) == (90.0, 297.5) and halfway.time.to == second(8)
  expect halfway.time.width() == 60s and not halfway.is_settled
  end = chart.frame(100ms)
  expect edges(end) == (90.0, 310.0) and end.time.to == second(9) and end.is_settled
}

test "the path doesn't depend on the frame rate" {
  var chart = about_to_move()
  for _ in 0..20 { _ = chart.frame(5ms) }
  frame = chart.frame(0s)
  expect frame.values.high.is_near(297.5, 1e-9) and (frame.time.to - second(8)).abs() <= 10us
}

test "a sample is overflow until the range has reached it" {
  var chart = about_to_move()
  chart.add("cpu", second(1), 290.0)
  expect chart.frame(10ms).overflow.map(marker => marker.peak.value) == [290.0]
  expect chart.frame(190ms).overflow.is_empty()
}

test "a new target carries on from what's on screen" {
  var chart = about_to_move()
  before = chart.frame(50ms)
  chart.add("cpu", second(20), 5000.0)
  after = chart.frame(0s)
  expect after.values == before.values and after.time == before.time
}
