// Checks the count of samples that the view has yet to reach.

import viewport { Frame, Options, Viewport }
import ./helpers { feed, second }

// It was following up to 9s, and has been panned back to end at 4s.
fn studying_the_past() -> Viewport {
  var chart = Viewport(Options { window: 5s })
  feed(edit chart, "cpu", 0, List.filled(10, 1.0))
  _ = chart.frame(0s)
  chart.pan(:time, -1.0)
  chart
}

test "samples that were seen before the pan don't count, and new ones do" {
  var chart = studying_the_past()
  expect chart.frame(0s).unseen == 0
  feed(edit chart, "cpu", 10, [1.0, 2.0, 3.0])
  feed(edit chart, "disk", 10, [1.0])
  expect chart.frame(0s).unseen == 4
}

test "a late sample counts only if it's to the right of the view" {
  var chart = studying_the_past()
  for time in [-9, 4, 5] { chart.add("cpu", second(time), 1.0) }
  expect chart.frame(0s).unseen == 1
}

test "a sample stays seen once the view has reached it" {
  var chart = studying_the_past()
  feed(edit chart, "cpu", 10, [1.0, 2.0, 3.0])
  chart.set_time_range(second(6), second(11))
  expect chart.frame(0s).unseen == 1
  chart.pan(:time, -1.0)
  expect chart.frame(0s).unseen == 1
}

test "a hidden series' samples count only once it's shown" {
  var chart = studying_the_past()
  chart.hide("cpu")
  feed(edit chart, "cpu", 10, [1.0, 2.0])
  expect chart.frame(0s).unseen == 0
  chart.show("cpu")
  expect chart.frame(0s).unseen == 2
}

test "the count is 0 while following, even before the view has caught up" {
  var chart = studying_the_past()
  feed(edit chart, "cpu", 10, [1.0, 2.0, 3.0])
  chart.follow(:time)
  frame = chart.frame(1ms)
  expect frame.unseen == 0 and frame.time.to < second(10)
}

fn edge_and_count(frame: Frame) -> (Int, Int) { (frame.time.to.ms(), frame.unseen) }

// It's following, and has drawn one frame on its way from 100s to a sample at 101s.
fn scrolling_for(elapsed: Duration) -> (Viewport, Frame) {
  var chart = Viewport()
  chart.add("cpu", second(100), 1.0)
  _ = chart.frame(16ms)
  chart.add("cpu", second(101), 1.0)
  frame = chart.frame(elapsed)
  (chart, frame)
}

test "a pause counts the sample that the view was still scrolling to" {
  var (chart, frame) = scrolling_for(125ms)
  expect edge_and_count(frame) == (100_875, 0)
  chart.hold(:time)
  expect edge_and_count(chart.frame(16ms)) == (100_875, 1)
}

test "reaching a sample's exact time is enough" {
  var (chart, _) = scrolling_for(250ms)
  chart.hold(:time)
  expect edge_and_count(chart.frame(16ms)) == (101_000, 0)
}

test "any gesture that stops short of a sample counts it" {
  var (chart, _) = scrolling_for(125ms)
  match each(0..3) {
    0 => chart.pan(:time, -0.5)
    1 => chart.zoom(:time, 2.0)
    else => chart.set_time_range(second(10), second(20))
  }

  expect chart.frame(16ms).unseen == 1
}

test "a gesture that brings the sample into view doesn't count it" {
  var (chart, _) = scrolling_for(125ms)
  chart.zoom(:time, 0.5)
  expect edge_and_count(chart.frame(16ms)) == (130_875, 0)
}

// Holds time while 600 samples arrive, follows it for half of the easing time, and holds it again.
fn interrupt_catching_up(edit chart: Viewport) {
  chart.add("cpu", second(0), 1.0)
  _ = chart.frame(16ms)
  chart.hold(:time)
  feed(edit chart, "cpu", 1, List.filled(600, 1.0))
  expect chart.frame(16ms).unseen == 600
  chart.follow(:time)
  expect edge_and_count(chart.frame(125ms)) == (525_000, 0)
  chart.hold(:time)
}

test "what the view didn't catch up with counts until a frame reaches it, and never again" {
  var chart = Viewport()
  interrupt_catching_up(edit chart)
  expect chart.frame(16ms).unseen == 75

  chart.pan(:time, 0.5)
  expect edge_and_count(chart.frame(16ms)) == (555_000, 45)
  chart.pan(:time, -1.0)
  expect edge_and_count(chart.frame(16ms)) == (495_000, 45)

  chart.follow(:time)
  _ = chart.frame(250ms)
  chart.pan(:time, -0.5)
  expect edge_and_count(chart.frame(16ms)) == (570_000, 0)
}

test "the view reaches a hidden series' samples when it reaches the others" {
  var chart = Viewport()
  chart.hide("disk")
  feed(edit chart, "disk", 1, List.filled(600, 1.0))
  interrupt_catching_up(edit chart)
  expect chart.frame(16ms).unseen == 75
  chart.show("disk")
  expect chart.frame(16ms).unseen == 150
}

test "a sample that the view passes on its way back is seen" {
  var chart = Viewport()
  chart.add("cpu", second(100), 1.0)
  chart.add("disk", second(200), 1.0)
  _ = chart.frame(16ms)
  chart.hide("disk")
  chart.add("disk", second(110), 1.0)
  expect edge_and_count(chart.frame(125ms)) == (112_500, 0)
  chart.set_time_range(second(10), second(20))
  chart.show("disk")
  expect chart.frame(16ms).unseen == 0
}

test "a pause counts how far the view was behind a steady stream" {
  var chart = Viewport(), edge = second(0)
  times = List.filled_by(500, n => Moment.from_ms(n * 10))
  for time in times {
    for name in ["cpu", "disk", "net"] { chart.add(name, time, 1.0) }
    edge = chart.frame(10ms).time.to
  }

  chart.hold(:time)
  behind = times.count(time => time > edge)
  expect behind > 0 and chart.frame(16ms).unseen == 3 * behind
}

test "partway through a backlog, the count follows what's added and dropped" {
  var chart = Viewport()
  interrupt_catching_up(edit chart)
  chart.pan(:time, 0.5)
  expect edge_and_count(chart.frame(16ms)) == (555_000, 45)

  // These are among samples that have been seen, but no frame has reached them.
  chart.set_time_range(second(10), second(20))
  chart.add("cpu", second(530), 1.0)
  chart.add_all("cpu", [(second(560), 1.0), (second(540), 1.0)])
  expect chart.frame(16ms).unseen == 48
  chart.forget_after(second(550))
  expect chart.frame(16ms).unseen == 2
  chart.remove("cpu")
  expect chart.frame(16ms).unseen == 0
}
