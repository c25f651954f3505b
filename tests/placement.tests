// Checks where gestures and fits put things on the chart, for numbers of any size and for ranges
// down to the thinnest. The claims don't say.

import random
import viewport { Axis, Options, TimeRange, ValueRange, Viewport }
import ./helpers { feed, second }

// The thinnest range has about 4,500 floats in it, so this share of it allows for a few roundings.
const slack = 0.002

fn power_of_ten(edit rng: random.Rng, from: F64, to: F64) -> F64 {
  F64(10.0).pow(from + rng.float() * (to - from))
}

// Returns two values of either sign, from too close to tell apart to far on each side of zero.
fn low_and_high(edit rng: random.Rng) -> (F64, F64) {
  middle = power_of_ten(edit rng, -100.0, 100.0) * [-1.0, 1.0][rng.below(2)]
  reach = middle.abs() * power_of_ten(edit rng, -17.0, 3.0)
  (middle - reach, (middle + reach).nextafter(F64.infinity()))
}

fn height(range: ValueRange) -> F64 { range.high - range.low }

// Whether the range has this height, or the least that it can if that's more.
fn has_height(range: ValueRange, wanted: F64) -> Bool {
  least = max(range.low.abs(), range.high.abs()) * 1e-12
  (height(range) / max(wanted, least)).is_near(1.0, 0.02)
}

fn with_values_held(edit rng: random.Rng) -> Viewport {
  var chart = Viewport()
  (low, high) = low_and_high(edit rng)
  chart.set_value_range(low, high)
  chart
}

test "a vertical zoom scales the range around its anchor" (seed: u64) {
  var rng = random.new(seed), chart = with_values_held(edit rng)
  for _ in 0..10 {
    anchor = [0.0, 1.0, rng.float()][rng.below(3)]
    factor = power_of_ten(edit rng, -2.0, [2.0, 15.0][rng.below(2)])
    before = chart.frame(0s).values
    chart.zoom(:value, factor, anchor)
    after = chart.frame(0s).values
    expect after.fraction_of(before.at(anchor)).is_near(anchor, slack)
    expect has_height(after, height(before) / factor)
  }
}

test "at the limit, zooming in does nothing at all" (seed: u64) {
  var rng = random.new(seed), chart = with_values_held(edit rng)
  chart.hold(:time)
  chart.zoom(:value, 1e300, rng.float())
  chart.zoom(:time, 1e300, rng.float())
  at_limit = chart.frame(0s)
  expect at_limit.time.width() == 1us
  for _ in 0..10 {
    for axis in Axis.all {
      chart.zoom(axis, power_of_ten(edit rng, 0.0, 2.0), rng.float())
    }

    expect chart.frame(0s) == at_limit
  }
}

test "a vertical pan moves both edges by its fraction" (seed: u64) {
  var rng = random.new(seed), chart = with_values_held(edit rng)
  fraction = rng.float() * 20.0 - 10.0
  before = chart.frame(0s).values
  chart.pan(:value, fraction)
  after = chart.frame(0s).values
  expect before.fraction_of(after.low).is_near(fraction, slack)
  expect before.fraction_of(after.high).is_near(1.0 + fraction, slack)
}

fn micros_across(range: TimeRange) -> F64 { F64(range.width().micros()) }

test "a zoom or a pan of time is right to the microsecond" (seed: u64, start: i32) {
  var rng = random.new(seed), chart = Viewport()
  width = power_of_ten(edit rng, 0.0, 13.0).to_int_clamped() * 1us
  chart.set_time_range(second(start), second(start) + width)
  before = chart.frame(0s).time

  anchor = rng.float()
  factor = power_of_ten(edit rng, -2.0, 6.0)
  chart.zoom(:time, factor, anchor)
  zoomed = chart.frame(0s).time
  expect (zoomed.at(anchor) - before.at(anchor)).abs() <= 1us
  expect micros_across(zoomed).is_near(micros_across(before) / factor, 1.0)

  fraction = rng.float() * 2.0 - 1.0
  chart.pan(:time, fraction)
  panned = chart.frame(0s).time
  expect panned.width() == zoomed.width()
  expect F64((panned.to - zoomed.to).micros()).is_near(micros_across(zoomed) * fraction, 1.0)
}

test "a fit has the data in the middle, with its margins and min_height" (seed: u64) {
  var rng = random.new(seed)
  (low, high) = low_and_high(edit rng)
  margin = 0.01 + rng.float() * 0.99
  min_height = [0.0, (high - low) * power_of_ten(edit rng, -1.0, 6.0)][rng.below(2)]
  var chart = Viewport(Options { margin, min_height })
  feed(edit chart, "cpu", 0, [low, high])
  range = chart.frame(0s).values
  expect range.fraction_of(low).is_near(1.0 - range.fraction_of(high), slack)
  expect has_height(range, max((high - low) * (1.0 + 2.0 * margin), min_height))
}
