// Checks the floor and the ceiling.

import random
import viewport { Frame, Options, Side, Viewport }
import ./helpers { chart_of, edges, feed, first_frame, frame_at, rounded, second, values_of }

const percent = Options { floor: 0.0, ceiling: 100.0 }

// Each marker's side, count and peak.
fn markers(frame: Frame) -> List<(Side, Int, F64)> {
  frame.overflow.map(it => (it.side, it.count, F64(it.peak.value)))
}

test "a fit is cut back to the limits, and is never pulled out to them" {
  expect edges(first_frame([1.0, 99.0], percent)) == (0.0, 100.0)
  expect edges(first_frame([40.0, 50.0], percent)) == (39.0, 51.0)
  expect edges(first_frame([2.0, 202.0], Options { floor: 0.0 })) == (0.0, 222.0)
  expect edges(first_frame([2.0, 202.0], Options { ceiling: 210.0 })) == (-18.0, 210.0)
  expect edges(first_frame([2.0, 202.0])) == (-18.0, 222.0)
}

test "an expansion eases to the limit, and stops there" {
  var chart = chart_of([40.0, 50.0], percent)
  _ = chart.frame(250ms)
  chart.add("cpu", second(2), 98.0)
  expect edges(chart.frame(125ms)) == (39.0, 93.875)
  expect edges(chart.frame(125ms)) == (39.0, 100.0)

  feed(edit chart, "cpu", 3, [100.0, 130.0])
  frame = chart.frame(250ms)
  expect edges(frame) == (39.0, 100.0) and frame.is_settled
  expect markers(frame) == [(:above, 1, 130.0)]
}

test "a sample beyond a limit is scaled as if at it, and keeps its real value" {
  var chart = chart_of([40.0, 900.0, 50.0], percent)
  above = chart.frame(250ms)
  expect edges(above) == (34.0, 100.0) and markers(above) == [(:above, 1, 900.0)]
  expect values_of(chart.line("cpu")) == [40.0, 900.0, 50.0]

  below = first_frame([-500.0, 50.0], percent)
  expect edges(below) == (0.0, 55.0) and markers(below) == [(:below, 1, -500.0)]
}

test "data that's all beyond one limit is a flat line at it" {
  expect edges(first_frame([900.0, 950.0], percent)) == (90.0, 100.0)
  expect edges(first_frame([-7.0, -3.0], percent)) == (0.0, 1.0)
}

test "a sample that stays beyond a limit doesn't put off a shrink" {
  var chart = chart_of([0.0, 100.0], percent)
  _ = chart.frame(250ms)
  feed(edit chart, "cpu", 100, [90.0, 900.0])
  expect edges(chart.frame(250ms)) == (0.0, 100.0)
  expect edges(chart.frame(3s)) == (89.0, 100.0)
}

test "a spell that saw only a sample beyond a limit shrinks to that limit once it's out of view" {
  var chart = Viewport(Options { ..percent, window: 2s })
  for value in [0.0, 100.0] { chart.add("cpu", second(0), value) }
  expect rounded(frame_at(edit chart, 0s, 250ms)) == (0.0, 100.0)

  chart.add("cpu", second(5), 900.0)
  marked = frame_at(edit chart, 5s, 250ms)
  expect rounded(marked) == (0.0, 100.0) and markers(marked) == [(:above, 1, 900.0)]
  empty = frame_at(edit chart, 7.5s, 2.5s)
  expect rounded(empty) == (0.0, 100.0) and empty.overflow.is_empty() and not empty.is_settled
  shrunk = frame_at(edit chart, 8s, 500ms)
  expect rounded(shrunk) == (90.0, 100.0) and shrunk.is_settled
}

test "spikes are judged by their real values" {
  var chart =
    chart_of([60.0, 62.0, 90.0, 900.0, 75.0, 60.0], Options { ..percent, spikes: :overflow })
  spiked = chart.frame(250ms)
  expect rounded(spiked) == (57.0, 93.0) and markers(spiked) == [(:above, 1, 900.0)]

  feed(edit chart, "cpu", 6, [900.0, 900.0])
  jumped = chart.frame(250ms)
  expect rounded(jumped) == (57.0, 100.0)
  expect markers(jumped) == [(:above, 1, 900.0), (:above, 2, 900.0)]
}

test "the other edge makes up min_height, as far as the limits allow" {
  tall = Options { ..percent, min_height: 10.0 }
  expect edges(first_frame([1.0, 3.0], tall)) == (0.0, 10.0)
  expect edges(first_frame([97.0, 99.0], tall)) == (90.0, 100.0)
  expect edges(first_frame([1.0, 3.0], Options { ..tall, ceiling: 8.0 })) == (0.0, 8.0)
  expect edges(first_frame([5.0, 7.0], Options { ..tall, ceiling: 8.0 })) == (0.0, 8.0)
}

test "a cut doesn't leave a range too thin to draw" {
  frame = first_frame([14.0, 9.999999999999998], Options { ceiling: 10.0 })
  expect edges(frame) == (10.0 - 1e-11, 10.0)
}

test "the height that's made up counts as needed, so it can keep a range from shrinking" {
  var chart = chart_of([0.0, 100.0], Options { ..percent, min_height: 60.0 })
  _ = chart.frame(250ms)
  feed(edit chart, "cpu", 100, [1.0, 3.0])
  for _ in 0..3 { expect edges(chart.frame(1h)) == (0.0, 100.0) }
}

test "a shrink goes by the height that's needed after the cut" {
  var chart = chart_of([0.0, 100.0], percent)
  _ = chart.frame(250ms)
  feed(edit chart, "cpu", 100, [0.0, 44.0])
  expect edges(chart.frame(250ms)) == (0.0, 100.0)
  expect edges(chart.frame(2s)) == (0.0, 100.0)
  expect rounded(chart.frame(1s)) == (0.0, 48.4)
}

test "limits that leave no height give the thinnest range that has their value" {
  largest = F64.max_value()
  (options, value) = each(
    (Options { floor: 5.0, ceiling: 5.0 }, 5.0),
    (Options { floor: -5.0, ceiling: -5.0 }, -5.0),
    (Options { floor: 0.0, ceiling: 0.0 }, 0.0),
    (Options { floor: largest }, largest),
    (Options { ceiling: -largest }, -largest),
  )
  frame = first_frame([-9.0, value, 9.0], options)
  (low, high) = edges(frame)
  expect low < high and (low == value or high == value)
  expect high - low <= max(value.abs() * 1.01e-12, 1e-300)
  expect frame.overflow.sum(it => it.count) == 2 and frame.is_settled
}

test "the placeholder is cut back, and the first data replaces it with no easing" {
  var chart = Viewport(Options { floor: 0.25 })
  expect edges(chart.frame(250ms)) == (0.25, 1.0)
  feed(edit chart, "cpu", 0, [0.3, 0.4])
  expect rounded(chart.frame(16ms)) == (0.29, 0.41)
}

test "the placeholder is only ever cut, unless that would leave none of it" {
  (options, expected) = each(
    (percent, (0.0, 1.0)),
    (Options { floor: -3.0, ceiling: 0.5 }, (0.0, 0.5)),
    (Options { floor: 0.25, min_height: 10.0 }, (0.25, 1.0)),
    (Options { floor: 1.0 }, (1.0, 2.0)),
    (Options { floor: 5.0 }, (5.0, 6.0)),
    (Options { floor: 5.0, ceiling: 5.5 }, (5.0, 5.5)),
    (Options { ceiling: 0.0 }, (-1.0, 0.0)),
    (Options { floor: -90.0, ceiling: -30.0 }, (-31.0, -30.0)),
    (Options { floor: 1e20 }, (1e20, 1e20 + 1e8)),
  )
  expect edges(first_frame([], options)) == expected
}

test "a range that's set can go beyond the limits, and eases back inside them" {
  var chart = chart_of([1.0, 99.0], percent)
  _ = chart.frame(250ms)
  chart.set_value_range(-40.0, 180.0)
  expect edges(chart.frame(250ms)) == (-40.0, 180.0)
  chart.follow(:value)
  expect edges(chart.frame(125ms)) == (-5.0, 110.0)
  expect edges(chart.frame(125ms)) == (0.0, 100.0)
}

test "so can a pan or a zoom, which stays until there's data in view" {
  var chart = chart_of([1.0, 99.0], percent)
  _ = chart.frame(250ms)
  chart.zoom(:value, 0.5)
  chart.pan(:value, 1.0)
  expect edges(chart.frame(250ms)) == (150.0, 350.0)

  chart.remove("cpu")
  chart.follow(:value)
  expect edges(chart.frame(1h)) == (150.0, 350.0)
  feed(edit chart, "cpu", 2, [1.0, 99.0])
  expect edges(chart.frame(125ms)) == (18.75, 131.25)
  expect edges(chart.frame(125ms)) == (0.0, 100.0)
}

test "no frame of a move passes a limit, however thin its range" (seed: u64) {
  var rng = random.new(seed)
  floor = (rng.float() - 0.5) * 1000.0
  height = floor.abs() * F64(10.0).powi(-rng.below(17))
  ceiling = (floor + height).nextafter(F64.infinity())
  var chart = Viewport(Options { floor, ceiling, window: 1s, quiet_spell: 100ms })
  for n in 0..200 {
    // Most samples are a hair from one limit or the other.
    near = if n % 100 < 50 { floor } else { ceiling }
    offset = (rng.float() - 0.3) * height * F64(10.0).powi(-rng.below(17))
    if n % 5 == 0 { chart.add("cpu", second(n / 5), near + offset) }
    (low, high) = edges(chart.frame(rng.below(100_000) * 1us))
    expect floor <= low < high <= ceiling
  }
}

test "limits that are next to each other are kept exactly, and can be drawn" {
  floor = each(1.0, -1.0, 0.0, 1.5e-323, -F64.max_value())
  ceiling = floor.nextafter(F64.infinity())
  var chart = chart_of([floor, 9.0], Options { floor, ceiling })
  _ = chart.frame(250ms)
  chart.toggle("cpu")
  chart.toggle("cpu")
  range = chart.frame(16ms).values
  expect range.low == floor and range.high == ceiling
  expect range.fraction_of(floor) == 0.0 and range.fraction_of(ceiling) == 1.0
}
