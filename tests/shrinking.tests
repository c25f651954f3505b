import random
import viewport { Options, Spikes, Viewport }
import ./helpers { after_a_burst, edges, feed, rounded, second }

test "the range shrinks when the quiet spell ends, and no sooner" {
  var chart = after_a_burst()
  feed(edit chart, "cpu", 2, [0.0, 10.0])

  // The time before the frame that first sees the calm isn't known to have been quiet.
  expect edges(chart.frame(1h)) == (-100.0, 1100.0)
  expect edges(chart.frame(3s - 1us)) == (-100.0, 1100.0)
  expect edges(chart.frame(1us)) == (-1.0, 11.0)
}

test "data that uses much of the range starts the spell again" {
  var chart = after_a_burst()
  feed(edit chart, "cpu", 2, [0.0, 10.0])
  _ = chart.frame(0s)
  _ = chart.frame(2s)
  feed(edit chart, "cpu", 4, [900.0])
  _ = chart.frame(0s)
  feed(edit chart, "cpu", 5, [0.0, 10.0])
  _ = chart.frame(0s)
  expect edges(chart.frame(2s)) == (-100.0, 1100.0)
  expect edges(chart.frame(1s)) == (-1.0, 11.0)
}

test "a jump to another level starts the spell again" {
  var chart = after_a_burst()
  feed(edit chart, "cpu", 2, [0.0, 10.0])
  _ = chart.frame(0s)
  feed(edit chart, "cpu", 4, [900.0, 910.0])
  expect edges(chart.frame(3s)) == (-100.0, 1100.0)
  expect edges(chart.frame(3s)) == (899.0, 911.0)
}

test "making room starts the spell again" {
  var chart = Viewport(Options { window: 1s })
  feed(edit chart, "cpu", 0, [0.0, 100.0])
  expect rounded(chart.frame(250ms)) == (-10.0, 110.0)
  feed(edit chart, "cpu", 10, [100.0, 101.0])
  for elapsed in [250ms, 2s] { expect rounded(chart.frame(elapsed)) == (-10.0, 110.0) }

  chart.add("cpu", second(12), 120.0)
  for elapsed in [250ms, 2999ms] { expect rounded(chart.frame(elapsed)) == (-10.0, 133.0) }

  starting = chart.frame(1ms)
  expect starting.values.low > -10.0 and starting.values.high < 133.0 and not starting.is_settled
  shrunk = chart.frame(250ms)
  expect rounded(shrunk) == (99.1, 121.9) and shrunk.is_settled
}

test "the range shrinks to all that the spell saw" {
  var chart = after_a_burst()
  feed(edit chart, "cpu", 2, [0.0, 100.0])
  _ = chart.frame(0s)
  feed(edit chart, "cpu", 4, [0.0, 10.0])
  expect edges(chart.frame(3s)) == (-10.0, 110.0)
}

test "a range that's more than half used never shrinks" {
  var chart = after_a_burst()
  feed(edit chart, "cpu", 2, [0.0, 501.0])
  for _ in 0..3 { expect edges(chart.frame(1h)) == (-100.0, 1100.0) }
}

test "a noisy wave soon stops moving the range" {
  var chart = Viewport(Options { window: 20s }), moves = 0, last = (0.0, 0.0)
  for n in 0..2000 {
    chart.add("cpu", second(n), (F64(n) / 3.0).sin() * 50.0 + F64(n * 7919 % 13))
    now = edges(chart.frame(1s))
    if n > 100 and now != last { moves += 1 }
    last = now
  }

  expect moves <= 1
}

test "a steady climb isn't left as a sliver at the top" {
  var chart = Viewport(Options { window: 10s })
  for n in 0..5000 {
    chart.add("total", Moment.from_ms(n * 100), F64(n))
    (low, high) = edges(chart.frame(100ms))
    expect high - low < 500.0  // The samples in view are 100 apart.
  }
}

type FrameMs = Int where 5 <= it <= 200

test "a stream that calms down shrinks the range on time" (seed: u64, frame_ms: FrameMs) {
  spikes = each(Spikes.all)
  var chart = after_a_burst(Options { window: 2s, spikes }), rng = random.new(seed)

  // The burst is out of view from the first of these frames on.
  step = frame_ms * 1ms
  for n in 0..4000 / frame_ms {
    chart.add("cpu", second(10) + step * n, 1.0 + rng.float() * 10.0)
    (low, high) = edges(chart.frame(step))
    if step * n < 3s { expect (low, high) == (-100.0, 1100.0) }
    if step * n >= 3s + 250ms + step { expect high - low < 15.0 }
  }
}

test "a lively moment in each quiet spell keeps the range for good" (seed: u64) {
  var chart = after_a_burst(), rng = random.new(seed), next_peak = 10
  for n in 10..600 {
    // A peak is in view for a second, and the next comes within three more.
    is_peak = n == next_peak
    if is_peak { next_peak += 1 + rng.below(40) }
    chart.add("cpu", Moment.from_ms(n * 100), if is_peak { 520.0 } else { rng.float() })
    expect edges(chart.frame(100ms)) == (-100.0, 1100.0)
  }
}
