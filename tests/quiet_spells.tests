// Checks when the vertical range shrinks, and to what.

import random
import viewport { Frame, Options, Spikes, Viewport }
import ./helpers { after_a_burst, edges, feed, first_frame, frame_at, rounded, second }

// The range that `after_a_burst` leaves.
const tall = (-100.0, 1100.0)

test "the range shrinks when the quiet spell ends, and no sooner" {
  var chart = after_a_burst()
  feed(edit chart, "cpu", 2, [0.0, 10.0])

  // The time before the frame that first sees the calm isn't known to have been quiet.
  expect edges(chart.frame(1h)) == tall
  expect edges(chart.frame(3s - 1us)) == tall
  expect edges(chart.frame(1us)) == (-1.0, 11.0)
}

test "data that uses much of the range starts the spell again" {
  var chart = after_a_burst()
  feed(edit chart, "cpu", 2, [0.0, 10.0])
  _ = chart.frame(0s)
  _ = chart.frame(2s)
  feed(edit chart, "cpu", 4, [900.0])
  _ = chart.frame(0s)
  feed(edit chart, "cpu", 5, [0.0, 10.0])
  _ = chart.frame(0s)
  expect edges(chart.frame(2s)) == tall
  expect edges(chart.frame(1s)) == (-1.0, 11.0)
}

test "a jump to another level starts the spell again" {
  var chart = after_a_burst()
  feed(edit chart, "cpu", 2, [0.0, 10.0])
  _ = chart.frame(0s)
  feed(edit chart, "cpu", 4, [900.0, 910.0])
  expect edges(chart.frame(3s)) == tall
  expect edges(chart.frame(3s)) == (899.0, 911.0)
}

test "making room starts the spell again" {
  var chart = Viewport(Options { window: 1s })
  feed(edit chart, "cpu", 0, [0.0, 100.0])
  expect rounded(chart.frame(250ms)) == (-10.0, 110.0)
  feed(edit chart, "cpu", 10, [100.0, 101.0])
  for elapsed in [250ms, 2s] { expect rounded(chart.frame(elapsed)) == (-10.0, 110.0) }

  chart.add("cpu", second(12), 120.0)
  for elapsed in [250ms, 2999ms] { expect rounded(chart.frame(elapsed)) == (-10.0, 133.0) }

  starting = chart.frame(1ms)
  expect starting.values.low > -10.0 and starting.values.high < 133.0 and not starting.is_settled
  shrunk = chart.frame(250ms)
  expect rounded(shrunk) == (99.1, 121.9) and shrunk.is_settled
}

test "the range shrinks to all that the spell saw" {
  var chart = after_a_burst()
  feed(edit chart, "cpu", 2, [0.0, 100.0])
  _ = chart.frame(0s)
  feed(edit chart, "cpu", 4, [0.0, 10.0])
  expect edges(chart.frame(3s)) == (-10.0, 110.0)
}

test "a range that's more than half used never shrinks" {
  var chart = after_a_burst()
  feed(edit chart, "cpu", 2, [0.0, 501.0])
  for _ in 0..3 { expect edges(chart.frame(1h)) == tall }
}

test "a noisy wave soon stops moving the range" {
  var chart = Viewport(Options { window: 20s }), moves = 0, last = (0.0, 0.0)
  for n in 0..2000 {
    chart.add("cpu", second(n), (F64(n) / 3.0).sin() * 50.0 + F64(n * 7919 % 13))
    now = edges(chart.frame(1s))
    if n > 100 and now != last { moves += 1 }
    last = now
  }

  expect moves <= 1
}

test "a steady climb isn't left as a sliver at the top" {
  var chart = Viewport(Options { window: 10s })
  for n in 0..5000 {
    chart.add("total", Moment.from_ms(n * 100), F64(n))
    (low, high) = edges(chart.frame(100ms))
    expect high - low < 500.0  // The samples in view are 100 apart.
  }
}

type FrameMs = Int where 5 <= it <= 200

test "a stream that calms down shrinks the range on time" (seed: u64, frame_ms: FrameMs) {
  spikes = each(Spikes.all)
  var chart = after_a_burst(Options { window: 2s, spikes }), rng = random.new(seed)

  // The burst is out of view from the first of these frames on.
  step = frame_ms * 1ms
  for n in 0..4000 / frame_ms {
    chart.add("cpu", second(10) + step * n, 1.0 + rng.float() * 10.0)
    (low, high) = edges(chart.frame(step))
    if step * n < 3s { expect (low, high) == tall }
    if step * n >= 3s + 250ms + step { expect high - low < 15.0 }
  }
}

test "a lively moment in each quiet spell keeps the range for good" (seed: u64) {
  var chart = after_a_burst(), rng = random.new(seed), next_peak = 10
  for n in 10..600 {
    // A peak is in view for a second, and the next comes within three more.
    is_peak = n == next_peak
    if is_peak { next_peak += 1 + rng.below(40) }
    chart.add("cpu", Moment.from_ms(n * 100), if is_peak { 520.0 } else { rng.float() })
    expect edges(chart.frame(100ms)) == tall
  }
}

test "a chart that's waiting to shrink isn't settled" {
  var chart = Viewport(Options { window: 1s, ease: 0s })
  feed(edit chart, "cpu", 0, [0.0, 10.0])
  _ = chart.frame(0s)
  feed(edit chart, "cpu", 2, [1000.0, 1010.0])
  expect not chart.frame(0s).is_settled
  frame = chart.frame(3s)
  expect edges(frame) == (999.0, 1011.0) and frame.is_settled
}

test "no edge moves in until a quiet spell after the last expansion" (seed: u64) {
  var chart = Viewport(Options { window: 2s, ease: 0s }), rng = random.new(seed)
  var last = chart.frame(0s).values, calm_for = 0s, loudness = 1.0
  for n in 0..400 {
    if rng.below(50) == 0 { loudness = (rng.float() * 8.0).exp() }
    chart.add("cpu", Moment.from_ms(n * 100), (rng.float() - 0.3) * loudness)
    values = chart.frame(100ms).values
    calm_for += 100ms
    if n > 0 and (values.low > last.low or values.high < last.high) { expect calm_for >= 3s }
    if values != last { calm_for = 0s }
    last = values
  }
}

// In the tests from here on, the view empties between samples.

// Adds the values at this time, gives a reading and takes a frame of 100 ms.
fn tick(edit chart: Viewport, ms: Int, values: [F64]) -> Frame {
  for value in values { chart.add("cpu", Moment.from_ms(ms), value) }
  frame_at(edit chart, ms * 1ms, 100ms)
}

fn is_between(frame: Frame, from: (F64, F64), to: (F64, F64)) -> Bool {
  min(from.0, to.0) < frame.values.low < max(from.0, to.0)
    and min(from.1, to.1) < frame.values.high < max(from.1, to.1)
}

test "the range shrinks though the view empties between samples" {
  (options, gap, due) =
    each((Options { window: 2s }, 5000, 8000), (Options { quiet_spell: 2m }, 90_000, 210_000))

  var chart = after_a_burst(options)
  for ms in 0..=3_600_000 by 100 {
    frame = tick(edit chart, ms, if ms > 0 and ms % gap == 0 { [5.0] } else { [] })
    if ms < due { expect edges(frame) == tall }
    if ms == due { expect is_between(frame, tall, (4.5, 5.5)) }
    if ms >= due + 200 { expect edges(frame) == (4.5, 5.5) }
    expect frame.is_settled == not (gap <= ms < due + 200)
  }
}

test "a spell that ends on an empty view fits all that it saw" {
  var chart = after_a_burst(Options { window: 2s })
  for ms in 0..=60_000 by 100 {
    frame = tick(edit chart, ms, if ms == 5000 { [5.0] } else if ms == 7500 { [15.0] } else { [] })
    if ms < 8000 { expect edges(frame) == tall }
    if ms == 8000 { expect is_between(frame, tall, (4.0, 16.0)) }
    if 8200 <= ms < 11_000 { expect edges(frame) == (4.0, 16.0) }
    if ms == 11_000 { expect is_between(frame, (4.0, 16.0), (13.5, 16.5)) }
    if ms >= 11_200 { expect edges(frame) == (13.5, 16.5) }
    expect frame.is_settled == not (5000 <= ms < 11_200)
  }
}

test "an empty view begins no spell" {
  var chart = after_a_burst(Options { window: 2s })
  for ms in 0..=60_000 by 100 {
    frame = tick(edit chart, ms, [])
    expect edges(frame) == tall and frame.is_settled
  }
}

type Ending = lively_data | hide | remove | hold

test "whatever ends a spell also ends one that's running on an empty view" {
  ending = each(Ending.all)
  var chart = after_a_burst(Options { window: 2s })
  for ms in 0..=60_000 by 100 {
    if ms == 7500 {
      match ending {
        :lively_data => chart.add_all("cpu", [0.0, 1000.0].map(it => (Moment.from_ms(ms), it)))
        :hide => chart.hide("cpu")
        :remove => chart.remove("cpu")
        :hold => chart.hold(:value)
      }
    }

    frame = tick(edit chart, ms, if ms == 5000 { [5.0] } else { [] })
    expect edges(frame) == tall and frame.is_settled == not (5000 <= ms < 7500)
  }
}

fn any_timing(edit rng: random.Rng) -> Options {
  Options { window: (1 + rng.below(40)) * 100ms, quiet_spell: rng.below(6000) * 1ms, ease: 0s }
}

test "calm data gets its range after one quiet spell, however seldom it comes" (seed: u64) {
  var rng = random.new(seed)
  options = any_timing(edit rng)
  rarity = 1 + rng.below(200)
  var chart = after_a_burst(options)
  _ = tick(edit chart, 0, [])

  // The burst is out of view by the first of these frames, and the spell begins there.
  for ms in 0..20_000 by 100 {
    has_sample = ms == 0 or rng.below(rarity) == 0
    frame = tick(edit chart, 5000 + ms, if has_sample { [1.0 + rng.float() * 10.0] } else { [] })
    is_due = ms > 0 and ms * 1ms >= options.quiet_spell
    if is_due { expect frame.values.high < 20.0 } else { expect edges(frame) == tall }
  }
}

// A plain model of the quiet spell, for a chart with no easing.
type Model { options: Options, range: (F64, F64) = tall, spell: Spell? = none }
type Spell { length: Duration, seen: List<F64> }

// Returns the range that a new chart gives these values, with all of them in view.
fn range_for(values: [F64]) -> (F64, F64) {
  edges(first_frame(values, Options { window: values.size * 1s }))
}

fn Model.is_too_tall_for(self, values: [F64]) -> Bool {
  (low, high) = range_for(values)
  high - low < (@range.1 - @range.0) * @options.shrink_below
}

fn Model.check(edit self, frame: Frame, in_view: [F64], elapsed: Duration) {
  earlier = @spell.take()
  if in_view.any(value => not (@range.0 <= value <= @range.1)) {
    expect frame.values.has(@range.0) and frame.values.has(@range.1)
    @range = edges(frame)
  } else if earlier is some(spell) and @is_too_tall_for(spell.seen + in_view) {
    longer = Spell { length: spell.length + elapsed, seen: spell.seen + in_view }
    if longer.length < @options.quiet_spell {
      @spell = longer
    } else {
      @range = range_for(longer.seen)
    }
  }

  if @spell is none and not in_view.is_empty() and @is_too_tall_for(in_view) {
    @spell = Spell { length: 0s, seen: copy in_view }
  }

  expect edges(frame) == @range and frame.is_settled == (@spell is none)
}

test "spells follow a plain model, whatever empties the view" (seed: u64) {
  var rng = random.new(seed), model = Model { options: any_timing(edit rng) }
  var chart = after_a_burst(model.options), now = second(0)
  _ = tick(edit chart, 0, [])
  rarity = 1 + rng.below(20)
  for _ in 0..200 {
    elapsed = [0ms, 100ms, 300ms, 2s][rng.below(4)]
    now += elapsed
    if rng.below(rarity) == 0 { chart.add("cpu", now, (rng.float() * 7.0).exp()) }
    match rng.below(40) {
      0 => chart.forget_after(now - 5s)
      1 => chart.pan(:time, rng.float() * 6.0 - 3.0)
      2..=5 => chart.follow(:time)
      else => {}
    }

    chart.set_clock(now)
    frame = chart.frame(elapsed)
    in_view = chart.line("cpu").filter(it => frame.time.has(it.time)).map(it => it.value)
    model.check(frame, in_view, elapsed)
  }
}
