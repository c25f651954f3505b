// Checks that samples take their places, whether they come alone or in batches.

import viewport { Viewport }
import ./helpers { second, stored, ten_seconds, values_of }

test "a late sample takes its place in the line, and doesn't pull the view back" {
  var chart = Viewport()
  for (time, value) in [(5, 1.0), (9, 2.0), (5, 3.0), (2, 4.0)] {
    chart.add("cpu", second(time), value)
  }

  expect chart.frame(0s).time.to == second(9)
  expect values_of(chart.line("cpu")) == [4.0, 1.0, 3.0, 2.0]
}

test "a value that can't be drawn is refused" {
  var chart = Viewport()
  value = each(F64.nan(), F64.infinity(), -F64.infinity())
  expect chart.add("cpu", second(1), value) fails :not_finite
  expect chart.line("cpu").is_empty()
}

test "a batch is the same as its samples one at a time" (batch: List<(i8, u8)>) {
  var together = ten_seconds(), singly = ten_seconds()
  together.hold(:time)
  singly.hold(:time)
  samples = batch.map(((time, value)) => (second(time % 16), F64(value)))
  together.add_all("cpu", samples)
  for (time, value) in samples { singly.add("cpu", time, value) }
  expect together.frame(0s) == singly.frame(0s) and stored(together) == stored(singly)
}

test "batches that overlap are all unseen, and keep ties in the order that they came" {
  var chart = Viewport()
  chart.set_time_range(second(-10), second(-9))
  chart.add_all("cpu", [(second(10), 1.0), (second(11), 2.0)])
  chart.add_all("cpu", [(second(10), 3.0), (second(9), 4.0)])
  chart.add_all("cpu", [(second(8), 5.0), (second(7), 6.0), (second(8), 7.0)])
  expect chart.frame(250ms).unseen == 7
  chart.set_time_range(second(0), second(20))
  expect values_of(chart.line("cpu")) == [6.0, 5.0, 7.0, 4.0, 1.0, 3.0, 2.0]
}

test "a batch with a bad value adds nothing" {
  var chart = ten_seconds()
  expect chart.add_all("cpu", [(second(10), 1.0), (second(11), F64.nan())]) fails :not_finite
  expect stored(chart).size == 10
}
