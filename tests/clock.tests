// Checks how the view follows the caller's clock.

import viewport { Options, Viewport }
import ./helpers { edges, feed_wavy, frame_at, on_the_clock, second, span }

test "the view scrolls with the readings, and not with a frame's elapsed time" {
  var chart = on_the_clock()
  for now in [100.016s, 100.032s] {
    frame = frame_at(edit chart, now)
    expect span(frame) == (now - 60s, now) and frame.is_settled
  }

  expect span(chart.frame(5s)) == (40.032s, 100.032s)
  late = frame_at(edit chart, 400s)
  expect span(late) == (340s, 400s) and edges(late) == (39.0, 51.0)
}

test "samples beyond the live edge wait for their time" {
  var chart = Viewport(Options { delay: 2s })
  feed_wavy(edit chart, "a", 0, 100)
  chart.add("a", second(101), 151.0)
  chart.add("a", second(9000), 7000.0)
  before = frame_at(edit chart, 102s)
  expect span(before) == (40s, 100s) and edges(before) == (39.0, 51.0)
  after = frame_at(edit chart, 103s, 250ms)
  expect span(after) == (41s, 101s) and edges(after) == (39.0, 162.2)
  expect before.overflow.is_empty() and after.overflow.is_empty()
}

test "time that's handed back eases to the live edge, however the clock advances" {
  var chart = on_the_clock()
  chart.pan(:time, -0.5)
  feed_wavy(edit chart, "a", 101, 110)
  held = frame_at(edit chart, 108s)
  expect span(held) == (10s, 70s) and held.time_mode == :inspecting and held.unseen == 10

  chart.follow(:time)
  halfway = frame_at(edit chart, 110s, 125ms)
  expect span(halfway) == (45s, 105s) and not halfway.is_settled
  end = frame_at(edit chart, 110.125s, 125ms)
  expect span(end) == (50.125s, 110.125s) and end.is_settled
}

test "a new window is eased while the right edge stays live" {
  var chart = on_the_clock()
  chart.set_window(20s)
  expect span(frame_at(edit chart, 100.125s, 125ms)) == (75.125s, 100.125s)
  expect span(frame_at(edit chart, 100.25s, 125ms)) == (80.25s, 100.25s)
}

test "going on the clock is eased" {
  var chart = Viewport()
  feed_wavy(edit chart, "a", 0, 100)
  _ = chart.frame(16ms)
  expect span(frame_at(edit chart, 108s, 125ms)) == (47s, 107s)
  expect span(frame_at(edit chart, 108.125s, 125ms)) == (48.125s, 108.125s)
}

test "the clock only goes back once the chart has been taken off it" {
  var chart = on_the_clock()
  for now in [120s, 105s] { expect span(frame_at(edit chart, now)) == (60s, 120s) }

  chart.clear_clock()
  expect span(chart.frame(125ms)) == (42.5s, 102.5s)
  expect span(chart.frame(125ms)) == (40s, 100s)
  expect span(frame_at(edit chart, 80s, 250ms)) == (20s, 80s)
}

test "a loading chart goes to the live window at once, and ignores gestures" {
  var chart = Viewport()
  empty = frame_at(edit chart, 1000s)
  expect span(empty) == (940s, 1000s) and edges(empty) == (0.0, 1.0)
  chart.zoom(:time, 1.1, 0.5)
  zoomed = frame_at(edit chart, 1001s)
  expect span(zoomed) == (941s, 1001s) and zoomed.time_mode == :following

  feed_wavy(edit chart, "a", 1000, 1001)
  loaded = frame_at(edit chart, 1002s)
  expect span(loaded) == (942s, 1002s) and edges(loaded) == (39.0, 51.0)
  chart.pan(:time, -0.5)
  panned = frame_at(edit chart, 1003s)
  expect span(panned) == (912s, 972s) and panned.time_mode == :inspecting
}

test "a move that's under way is carried along with the clock" {
  var chart = on_the_clock()
  chart.pan(:time, -0.5)
  chart.follow(:time)
  expect span(frame_at(edit chart, 110s, 125ms)) == (45s, 105s)
  expect span(frame_at(edit chart, 500s, 0s)) == (435s, 495s)
}

test "a break in following is eased, even if no frame saw it" {
  var chart = on_the_clock()
  if each(false, true) { chart.hold(:time) } else { chart.clear_clock() }
  chart.follow(:time)
  expect span(frame_at(edit chart, 108s, 125ms)) == (47s, 107s)
}

test "a call that doesn't stop time from following is no break" {
  var chart = on_the_clock()
  chart.follow(:time)
  chart.pan(:time, 0.0)
  chart.pan(:value, 0.5)
  chart.hide("a")
  expect span(frame_at(edit chart, 108s, 0s)) == (48s, 108s)
}

test "a gesture starts from the last frame, and not from a later reading" {
  var chart = on_the_clock()
  chart.set_clock(second(500))
  chart.pan(:time, -0.5)
  expect span(chart.frame(16ms)) == (10s, 70s)
}

test "a delay that reaches back before the earliest Moment leaves the view settled there" {
  forever = Duration.from_seconds(Int.max_value())
  var chart = Viewport(Options { delay: forever })
  chart.add("a", second(0), 1.0)
  first = frame_at(edit chart, 100s)
  expect first.time.from == Moment.epoch() - forever and first.time.width() == 60s
  later = frame_at(edit chart, 200s)
  expect later.time == first.time and later.is_settled
}
