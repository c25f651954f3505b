import viewport { Options, Sample, Viewport }
import ./helpers { feed, rounded, second, span, stored, values_of }

// Each second from 0 to 9 has its own number as its value, and the view starts at 7s.
fn ten_seconds() -> Viewport {
  var chart = Viewport(Options { window: 2s, ease: 0s })
  feed(edit chart, "cpu", 0, List.filled_by(10, i => F64(i)))
  _ = chart.frame(0s)
  chart
}

test "a batch is the same as its samples one at a time" (batch: List<(i8, u8)>) {
  var together = ten_seconds(), singly = ten_seconds()
  together.hold(:time)
  singly.hold(:time)
  samples = batch.map(((time, value)) => (second(time % 16), F64(value)))
  together.add_all("cpu", samples)
  for (time, value) in samples { singly.add("cpu", time, value) }
  expect together.frame(0s) == singly.frame(0s) and stored(together) == stored(singly)
}

test "batches that overlap are all unseen, and keep ties in the order that they came" {
  var chart = Viewport()
  chart.set_time_range(second(-10), second(-9))
  chart.add_all("cpu", [(second(10), 1.0), (second(11), 2.0)])
  chart.add_all("cpu", [(second(10), 3.0), (second(9), 4.0)])
  chart.add_all("cpu", [(second(8), 5.0), (second(7), 6.0), (second(8), 7.0)])
  expect chart.frame(250ms).unseen == 7
  chart.set_time_range(second(0), second(20))
  expect values_of(chart.line("cpu")) == [6.0, 5.0, 7.0, 4.0, 1.0, 3.0, 2.0]
}

test "a batch with a bad value adds nothing" {
  var chart = ten_seconds()
  expect chart.add_all("cpu", [(second(10), 1.0), (second(11), F64.nan())]) fails :not_finite
  expect stored(chart).size == 10
}

test "old samples are forgotten, whether or not they're hidden" {
  var chart = ten_seconds()
  if each(false, true) { chart.hide("cpu") }
  chart.forget_before(second(5))
  expect values_of(stored(chart)) == [5.0, 6.0, 7.0, 8.0, 9.0]
}

test "what someone is studying isn't forgotten" {
  var chart = ten_seconds()
  chart.set_time_range(second(3), second(4))
  before = chart.frame(0s)
  chart.forget_before(second(8))
  expect values_of(chart.line("cpu")) == [2.0, 3.0, 4.0, 5.0]
  expect chart.frame(0s) == before and stored(chart)[0].value == 2.0
}

test "the view comes back from a timestamp far in the future" {
  var chart = ten_seconds()
  chart.add("cpu", second(4_000_000_000), 8.0)
  expect chart.frame(0s).time.to == second(4_000_000_000)
  chart.forget_after(second(9))
  expect chart.frame(0s).time.to == second(9) and stored(chart).size == 10
}

test "a removed series leaves nothing behind" {
  var chart = ten_seconds()
  before = chart.frame(0s)
  chart.add("disk", second(10), 1000.0)
  _ = chart.frame(0s)
  chart.remove("disk")
  expect chart.frame(0s) == before and chart.is_shown("disk") and chart.line("disk").is_empty()
}

test "a rewind reaches hidden series too" {
  var chart = ten_seconds()
  chart.hide("cpu")
  chart.forget_after(second(2))
  expect values_of(stored(chart)) == [0.0, 1.0, 2.0]
}

test "a hidden series that's been emptied is still hidden, and takes new samples" {
  var chart = Viewport()
  feed(edit chart, "a", 0, [40.0, 50.0])
  chart.add("b", second(5), 900.0)
  chart.hide("b")
  _ = chart.frame(250ms)
  chart.forget_after(second(2))
  chart.forget_before(second(2))

  chart.add("b", second(3), 60.0)
  hidden = chart.frame(250ms)
  expect not chart.is_shown("b") and span(hidden).1 == 1s and rounded(hidden) == (39.0, 51.0)
  chart.show("b")
  shown = chart.frame(250ms)
  expect span(shown).1 == 3s and rounded(shown) == (39.0, 62.1)
  expect chart.line("b") == [Sample { time: second(3), value: 60.0 }]
}

test "an unseen sample that forgetting keeps still counts" {
  var chart = ten_seconds()
  feed(edit chart, "cpu", 10, [10.0, 11.0, 12.0, 13.0])

  // No frame shows this range. Its line would start at 11s, so that sample is kept.
  chart.set_time_range(second(12), second(13))
  chart.forget_before(second(12))
  chart.set_time_range(second(8), second(9))
  expect values_of(stored(chart)) == [11.0, 12.0, 13.0] and chart.frame(0s).unseen == 3
}

test "of unseen samples with the same time, only the one that's kept counts" {
  var chart = ten_seconds()
  for value in [20.0, 21.0, 22.0] { chart.add("cpu", second(6), value) }
  chart.forget_before(second(7))
  chart.set_time_range(second(0), second(1))
  expect values_of(stored(chart)) == [22.0, 7.0, 8.0, 9.0] and chart.frame(0s).unseen == 1
}
