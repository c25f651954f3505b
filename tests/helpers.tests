// What the test files here share: ways to set up a chart, and to read one back.

import viewport { Frame, Options, Sample, Viewport }

pub fn second(n: Int) -> Moment { Moment.from_seconds(n) }

// Adds the values one second apart.
pub fn feed(edit chart: Viewport, name: Str, first_second: Int, values: [F64]) {
  for i, value in values { chart.add(name, second(first_second + i), value) }
}

// Adds a sample at each second from the first to the last: 40 at even times, and 50 at odd ones.
pub fn feed_wavy(edit chart: Viewport, name: Str, first: Int, last: Int) {
  for n in first..=last {
    chart.add(name, second(n), if n % 2 == 0 { 40.0 } else { 50.0 })
  }
}

// Returns a chart whose series "cpu" has a value each second from 0s. It has yet to take a frame.
pub fn chart_of(values: [F64], options: Options = Options {}) -> Viewport {
  var chart = Viewport(options)
  feed(edit chart, "cpu", 0, values) catch _ { panic("the values are finite") }
  chart
}

pub fn first_frame(values: [F64], options: Options = Options {}) -> Frame {
  var chart = chart_of(values, options)
  chart.frame(0s)
}

// Each second from 0 to 9 has its own number as its value, and the view starts at 7s.
pub fn ten_seconds() -> Viewport {
  var chart = chart_of(List.filled_by(10, i => F64(i)), Options { window: 2s, ease: 0s })
  _ = chart.frame(0s)
  chart
}

// It has 0 and 1000 at 0s, and has taken a frame, whose range is -100 to 1100.
pub fn after_a_burst(options: Options = Options { window: 1s, ease: 0s }) -> Viewport {
  var chart = Viewport(options)
  for value in [0.0, 1000.0] { chart.add("cpu", second(0), value) }
  _ = chart.frame(0s)
  chart
}

// It has a wavy series "a" from 0s to 100s, and has taken a frame at 100s.
pub fn on_the_clock() -> Viewport {
  var chart = Viewport()
  feed_wavy(edit chart, "a", 0, 100)
  frame = frame_at(edit chart, 100s)
  expect span(frame) == (40s, 100s) and edges(frame) == (39.0, 51.0)
  chart
}

// Gives a reading, as the time since 1970, and then takes a frame.
pub fn frame_at(edit chart: Viewport, now: Duration, elapsed: Duration = 16ms) -> Frame {
  chart.set_clock(Moment.epoch() + now)
  chart.frame(elapsed)
}

pub fn span(frame: Frame) -> (Duration, Duration) {
  (frame.time.from - Moment.epoch(), frame.time.to - Moment.epoch())
}

pub fn edges(frame: Frame) -> (F64, F64) { (frame.values.low, frame.values.high) }

// The edges to nine places, which hides any rounding.
pub fn rounded(frame: Frame) -> (F64, F64) {
  (frame.values.low.round_to(9), frame.values.high.round_to(9))
}

// Returns each stale series' name, and the second that it's been stale since.
pub fn stale(frame: Frame) -> List<(Text, Int)> {
  frame.stale.map(it => (it.series, it.since.seconds()))
}

// Returns all that a series holds, whether it's shown or hidden.
pub fn stored(chart: Viewport, name: Str = "cpu") -> List<Sample> {
  var scratch = copy chart
  scratch.show(name)
  scratch.set_time_range(second(-10_000_000_000), second(10_000_000_000))
  copy scratch.line(name)
}

pub fn values_of(samples: [Sample]) -> List<F64> { samples.map(it => it.value) }

pub fn seconds_of(samples: [Sample]) -> List<Int> { samples.map(it => it.time.seconds()) }
