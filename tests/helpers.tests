import viewport { Frame, Viewport }

pub fn second(n: Int) -> Moment { Moment.from_seconds(n) }

// Adds the values one second apart.
pub fn feed(edit chart: Viewport, name: Str, first_second: Int, values: [F64]) {
  for i, value in values { chart.add(name, second(first_second + i), value) }
}

pub fn edges(frame: Frame) -> (F64, F64) { (frame.values.low, frame.values.high) }

// The edges to nine places, which hides any rounding.
pub fn rounded(frame: Frame) -> (F64, F64) {
  (frame.values.low.round_to(9), frame.values.high.round_to(9))
}

// Adds a sample at each second from the first to the last: 40 at even times, and 50 at odd ones.
pub fn feed_wavy(edit chart: Viewport, name: Str, first: Int, last: Int) {
  for n in first..=last {
    chart.add(name, second(n), if n % 2 == 0 { 40.0 } else { 50.0 })
  }
}

// Gives a reading, as the time since 1970, and then takes a frame.
pub fn frame_at(edit chart: Viewport, now: Duration, elapsed: Duration = 16ms) -> Frame {
  chart.set_clock(Moment.epoch() + now)
  chart.frame(elapsed)
}

pub fn span(frame: Frame) -> (Duration, Duration) {
  (frame.time.from - Moment.epoch(), frame.time.to - Moment.epoch())
}

// It has a wavy series "a" from 0s to 100s, and has taken a frame at 100s.
pub fn on_the_clock() -> Viewport {
  var chart = Viewport()
  feed_wavy(edit chart, "a", 0, 100)
  frame = frame_at(edit chart, 100s)
  expect span(frame) == (40s, 100s) and edges(frame) == (39.0, 51.0)
  chart
}

// Returns each stale series' name, and the second that it's been stale since.
pub fn stale(frame: Frame) -> List<(Text, Int)> {
  frame.stale.map(it => (it.series, it.since.seconds()))
}
