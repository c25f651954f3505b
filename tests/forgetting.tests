// Checks what `forget_before`, `forget_after` and `remove` drop, and what they keep.

import random
import viewport { Options, Sample, Viewport }
import ./helpers {
  feed, feed_wavy, frame_at, on_the_clock, rounded, second, seconds_of, span, stale, stored,
  ten_seconds, values_of,
}

test "old samples are forgotten, whether or not they're hidden" {
  var chart = ten_seconds()
  if each(false, true) { chart.hide("cpu") }
  chart.forget_before(second(5))
  expect values_of(stored(chart)) == [5.0, 6.0, 7.0, 8.0, 9.0]
}

test "what someone is studying isn't forgotten" {
  var chart = ten_seconds()
  chart.set_time_range(second(3), second(4))
  before = chart.frame(0s)
  chart.forget_before(second(8))
  expect values_of(chart.line("cpu")) == [2.0, 3.0, 4.0, 5.0]
  expect chart.frame(0s) == before and stored(chart)[0].value == 2.0
}

test "an unseen sample that forgetting keeps still counts" {
  var chart = ten_seconds()
  feed(edit chart, "cpu", 10, [10.0, 11.0, 12.0, 13.0])

  // No frame shows this range. Its line would start at 11s, so that sample is kept.
  chart.set_time_range(second(12), second(13))
  chart.forget_before(second(12))
  chart.set_time_range(second(8), second(9))
  expect values_of(stored(chart)) == [11.0, 12.0, 13.0] and chart.frame(0s).unseen == 3
}

test "of unseen samples with the same time, only the one that's kept counts" {
  var chart = ten_seconds()
  for value in [20.0, 21.0, 22.0] { chart.add("cpu", second(6), value) }
  chart.forget_before(second(7))
  chart.set_time_range(second(0), second(1))
  expect values_of(stored(chart)) == [22.0, 7.0, 8.0, 9.0] and chart.frame(0s).unseen == 1
}

// The next tests run a long stream, which leaves the view behind.

// Adds a sample at each second from the first to the last.
fn stream(edit chart: Viewport, name: Str, first: Int, last: Int) {
  feed(edit chart, name, first, List.filled(last - first + 1, 1.0))
}

// Its last frame showed 39s to 99s.
fn drawn_once() -> Viewport {
  var chart = Viewport()
  stream(edit chart, "cpu", 0, 99)
  _ = chart.frame(16ms)
  chart
}

// Returns the first and last seconds that a series has left after forgetting.
fn left_after(cutoff: Int, take chart: Viewport, name: Str = "cpu") -> (Int, Int) {
  chart.forget_before(second(cutoff))
  seconds = seconds_of(stored(chart, name))
  (first, last) = (seconds[0], seconds[seconds.size - 1])
  expect seconds.size == last - first + 1
  (first, last)
}

test "a chart that takes no frames frees all but the live window" {
  var chart = drawn_once()
  stream(edit chart, "cpu", 100, 9999)
  expect left_after(9000, chart) == (9000, 9999)
  expect left_after(9990, chart) == (9938, 9999)
}

test "so does one that has never taken a frame" {
  var chart = Viewport()
  stream(edit chart, "cpu", 0, 9999)
  expect left_after(9990, chart) == (9938, 9999)
  chart.set_window(100s)
  expect left_after(9990, chart) == (9898, 9999)
}

test "the last frame's span is kept until it ends before the live window" {
  var chart = drawn_once()
  stream(edit chart, "cpu", 100, 159)
  expect left_after(150, chart) == (38, 159)
  stream(edit chart, "cpu", 160, 160)
  expect left_after(150, chart) == (99, 160)
}

test "a hidden series keeps the live window that it would have if it were shown" {
  var chart = drawn_once()
  has_second_series = each(false, true)
  if has_second_series { stream(edit chart, "disk", 0, 99) }
  chart.hide("cpu")
  stream(edit chart, "cpu", 100, 9999)
  _ = chart.frame(16ms)
  expect left_after(9990, chart) == (9938, 9999)
  if has_second_series { expect left_after(9990, chart, "disk") == (38, 99) }
}

test "a series that has stopped goes by the newest shown sample, even if it's hidden" {
  var chart = drawn_once()
  if each(false, true) { chart.hide("cpu") }
  stream(edit chart, "disk", 100, 9999)
  expect left_after(9990, chart) == (99, 99)
}

test "a chart whose time is held keeps all from the view onward" {
  var chart = drawn_once()
  chart.hold(:time)
  stream(edit chart, "cpu", 100, 9999)
  _ = chart.frame(16ms)
  expect left_after(9990, chart) == (38, 9999)
}

test "a following chart stops growing, whatever is drawn or hidden" (seed: u64) {
  var chart = Viewport(), rng = random.new(seed)
  names = ["cpu", "disk"]
  rarity = [2, 20, 200][rng.below(3)]
  for now in 0..400 {
    for name in names { chart.add(name, second(now), 1.0) }
    if rng.below(rarity) == 0 { _ = chart.frame(16ms) }
    if rng.below(50) == 0 { chart.toggle(names[rng.below(2)]) }
    chart.forget_before(second(now))
  }

  // That's two windows, and the sample before them.
  for name in names { expect left_after(399, chart, name).0 >= 399 - 121 }
}

test "zooming in on the newest samples doesn't lose the rest of the live window" {
  var chart = drawn_once()
  chart.zoom(:time, 6.0, 1.0)
  expect chart.frame(16ms).time.from == second(89)
  expect left_after(99, chart) == (39, 99)
}

test "a hidden series' samples don't change what a shown one keeps" {
  var chart = drawn_once()
  chart.hide("disk")
  stream(edit chart, "disk", 9000, 9999)
  expect left_after(9990, chart) == (38, 99)
}

// In the next tests, the chart is on the clock.

// Its last frame showed 40s to 100s. Since then, "b" has come and gone, and "a" has run on.
fn undrawn_until_10_000() -> Viewport {
  var chart = on_the_clock()
  feed_wavy(edit chart, "b", 0, 50)
  feed_wavy(edit chart, "a", 101, 9999)
  chart.add("a", second(50_000), 40.0)
  chart.set_clock(second(10_000))
  chart
}

type Twist = plain | hidden | held_in_the_live_window

test "on the clock, forgetting goes by the latest reading" {
  var chart = undrawn_until_10_000()
  match each(Twist.all) {
    :plain => {}
    :hidden => chart.hide("a")
    :held_in_the_live_window => chart.set_time_range(second(9980), second(9990))
  }

  chart.forget_before(second(9990))
  expect seconds_of(stored(chart, "a")) == List.filled_by(61, i => 9939 + i) + [50_000]
  expect seconds_of(stored(chart, "b")) == [50]
  expect stale(chart.frame(16ms)) == [("b", 50)]
}

test "on the clock, a held view still keeps all from there onward" {
  var chart = undrawn_until_10_000()
  chart.hold(:time)
  chart.forget_before(second(9990))
  expect seconds_of(stored(chart, "a")) == List.filled_by(9961, i => 39 + i) + [50_000]
  expect seconds_of(stored(chart, "b")) == List.filled_by(12, i => 39 + i)
}

test "a view that's held beyond the clock doesn't lose the sample that a series is stale since" {
  var chart = on_the_clock()
  feed_wavy(edit chart, "a", 9000, 9100)
  chart.set_time_range(second(9050), second(9060))
  chart.set_clock(second(500))
  chart.forget_before(second(9999))
  expect stale(chart.frame(16ms)) == [("a", 100)]
}

test "the live window that's kept is behind the clock by the delay" {
  var chart = Viewport(Options { delay: 30s })
  stream(edit chart, "cpu", 0, 1000)
  chart.set_clock(second(1000))
  expect left_after(1000, chart) == (909, 1000)
}

test "a chart on the clock that isn't drawn frees memory only as it gets readings" {
  var chart = on_the_clock()
  stream(edit chart, "a", 101, 9999)
  expect left_after(9990, chart, "a") == (39, 9999)
  chart.set_clock(second(5000))
  expect left_after(9990, chart, "a") == (4939, 9999)
}

test "rewinding the clock doesn't bring back what was forgotten" {
  var chart = Viewport()
  stream(edit chart, "cpu", 0, 200)
  _ = frame_at(edit chart, 200s, 250ms)
  chart.forget_before(second(150))

  chart.clear_clock()
  frame = frame_at(edit chart, 100s, 250ms)
  expect span(frame) == (40s, 100s) and rounded(frame) == (0.9, 1.1) and frame.stale.is_empty()
  expect chart.line("cpu").map(sample => sample.time) == [second(139)]
}

// The rest are about `forget_after` and `remove`.

test "the view comes back from a timestamp far in the future" {
  var chart = ten_seconds()
  chart.add("cpu", second(4_000_000_000), 8.0)
  expect chart.frame(0s).time.to == second(4_000_000_000)
  chart.forget_after(second(9))
  expect chart.frame(0s).time.to == second(9) and stored(chart).size == 10
}

test "a rewind reaches hidden series too" {
  var chart = ten_seconds()
  chart.hide("cpu")
  chart.forget_after(second(2))
  expect values_of(stored(chart)) == [0.0, 1.0, 2.0]
}

test "a hidden series that's been emptied is still hidden, and takes new samples" {
  var chart = Viewport()
  feed(edit chart, "a", 0, [40.0, 50.0])
  chart.add("b", second(5), 900.0)
  chart.hide("b")
  _ = chart.frame(250ms)
  chart.forget_after(second(2))
  chart.forget_before(second(2))

  chart.add("b", second(3), 60.0)
  hidden = chart.frame(250ms)
  expect not chart.is_shown("b") and span(hidden).1 == 1s and rounded(hidden) == (39.0, 51.0)
  chart.show("b")
  shown = chart.frame(250ms)
  expect span(shown).1 == 3s and rounded(shown) == (39.0, 62.1)
  expect chart.line("b") == [Sample { time: second(3), value: 60.0 }]
}

test "a removed series leaves nothing behind" {
  var chart = ten_seconds()
  before = chart.frame(0s)
  chart.add("disk", second(10), 1000.0)
  _ = chart.frame(0s)
  chart.remove("disk")
  expect chart.frame(0s) == before and chart.is_shown("disk") and chart.line("disk").is_empty()
}
