// Checks which samples are spikes, and that they take no room.

import random
import viewport { Frame, Options, Viewport }
import ./helpers { edges, feed, first_frame, second }

const calm: List<F64> = [0.0, 0.0, 10.0, 10.0, 0.0, 0.0]
const marking = Options { spikes: :overflow, ease: 0s }

fn peaks(frame: Frame) -> List<F64> { frame.overflow.map(marker => marker.peak.value) }

test "spikes are fitted unless the caller asks" {
  frame = first_frame(calm + [1000.0] + calm)
  expect edges(frame) == (-100.0, 1100.0) and frame.overflow.is_empty()
}

test "a lone spike is overflow, wherever it is and whichever way it points" {
  spike = each(1000.0, -1000.0)
  var values = copy calm
  values.extend(calm)
  values.insert(each(0, 6, 12), spike)
  frame = first_frame(values, marking)
  expect edges(frame) == (-1.0, 11.0) and peaks(frame) == [spike]
}

test "a spike up beside a spike down is two lone spikes" {
  expect peaks(first_frame(calm + [1000.0, -1000.0] + calm, marking)) == [1000.0, -1000.0]
}

test "a jump is overflow until a second sample confirms it" {
  var chart = Viewport(marking)
  feed(edit chart, "cpu", 0, calm + [999.0])
  expect peaks(chart.frame(0s)) == [999.0]
  chart.add("cpu", second(7), 999.0)
  frame = chart.frame(0s)
  expect edges(frame) == (-1.0, 1099.0) and frame.overflow.is_empty()
}

test "a lone sample within spike_distance is fitted" {
  expect edges(first_frame(calm + [20.0] + calm, marking)) == (-2.0, 22.0)
  expect peaks(first_frame(calm + [20.5] + calm, marking)) == [20.5]
  expect peaks(first_frame(calm + [40.0] + calm, Options { ..marking, spike_distance: 3.0 }))
    .is_empty()
}

test "a short series and a steady ramp have no spikes" {
  expect peaks(first_frame([0.0, 0.0, 1000.0, 0.0], marking)).is_empty()
  expect peaks(first_frame([0.0, 10.0, 20.0, 30.0, 40.0], marking)).is_empty()
}

test "a spike is judged against all the shown series" {
  var chart = Viewport(marking)
  feed(edit chart, "cpu", 0, calm + [150.0] + calm)
  feed(edit chart, "disk", 0, List.filled(13, 100.0))
  expect peaks(chart.frame(0s)).is_empty()
  chart.hide("disk")
  expect peaks(chart.frame(0s)) == [150.0]
}

// Twenty values that go between 40 and 50, with 900 at these places.
fn wavy(far_at: [Int]) -> List<F64> {
  List.filled_by(20, i => if far_at.has(i) { 900.0 } else if i % 2 == 0 { 40.0 } else { 50.0 })
}

test "values that keep coming back are fitted" {
  frame = first_frame(List.filled_by(60, i => F64(i % 3 * 5)), marking)
  expect edges(frame) == (-1.0, 11.0) and frame.overflow.is_empty()
}

test "three far samples are fitted if the last is at most ten places after the first" {
  close = first_frame(wavy([2, 7, 12]), marking)
  expect edges(close) == (-46.0, 986.0) and close.overflow.is_empty()
  apart = first_frame(wavy([2, 7, 13]), marking)
  expect edges(apart) == (39.0, 51.0) and peaks(apart) == [900.0, 900.0, 900.0]
}

test "the three can be on different sides" {
  var values = wavy([2, 7, 12])
  values[each(2, 7, 12)] = -100.0
  expect edges(first_frame(values, marking)) == (-200.0, 1000.0)
}

test "another spike in the same series stays one" {
  var values = wavy([2, 7, 12])
  values[18] = 5000.0
  frame = first_frame(values, marking)
  expect edges(frame) == (-46.0, 986.0) and peaks(frame) == [5000.0]
}

test "spikes of different series don't make a three" {
  var chart = Viewport(marking)
  feed(edit chart, "cpu", 0, wavy([2, 7]))
  feed(edit chart, "disk", 0, wavy([10]))
  frame = chart.frame(16ms)
  expect edges(frame) == (39.0, 51.0) and peaks(frame) == [900.0, 900.0, 900.0]
}

test "a far sample that's out of view isn't one of the three" {
  var chart = Viewport(Options { ..marking, window: 16s })
  feed(edit chart, "cpu", 0, wavy([2, 7, 12]))
  frame = chart.frame(16ms)
  expect edges(frame) == (39.0, 51.0) and peaks(frame) == [900.0, 900.0]
}

test "at most two of any eleven samples in a row are off the chart" (seed: u64) {
  var rng = random.new(seed)
  rarity = 2 + rng.below(10)
  values = List.filled_by(60, _ => {
    if rng.below(rarity) == 0 { (rng.float() - 0.5) * 2000.0 } else { rng.float() }
  })

  range = first_frame(values, marking).values
  for last in 10..values.size {
    expect values[last - 10..last + 1].count(value => not range.has(value)) <= 2
  }
}
