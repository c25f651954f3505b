// Checks the quiet spell when the view empties between samples.

import viewport { Frame, Options, Viewport }
import ./helpers { edges, frame_at, second }

const tall = (-100.0, 1100.0)

// Its first frame will have the tall range.
fn with_a_burst(options: Options = Options { window: 2s }) -> Viewport {
  var chart = Viewport(options)
  for value in [0.0, 1000.0] { chart.add("cpu", second(0), value) }
  chart
}

// Adds the values at this time, gives a reading and takes a frame of 100 ms.
fn tick(edit chart: Viewport, ms: Int, values: [F64]) -> Frame {
  for value in values { chart.add("cpu", Moment.from_ms(ms), value) }
  frame_at(edit chart, ms * 1ms, 100ms)
}

fn is_between(frame: Frame, from: (F64, F64), to: (F64, F64)) -> Bool {
  from.0 < frame.values.low < to.0 and to.1 < frame.values.high < from.1
}

test "the range shrinks though the view empties between samples" {
  (options, gap, due) =
    each((Options { window: 2s }, 5000, 8000), (Options { quiet_spell: 2m }, 90_000, 210_000))

  var chart = with_a_burst(options)
  for ms in 0..=3_600_000 by 100 {
    frame = tick(edit chart, ms, if ms > 0 and ms % gap == 0 { [5.0] } else { [] })
    if ms < due { expect edges(frame) == tall }
    if ms == due { expect is_between(frame, tall, (4.5, 5.5)) }
    if ms >= due + 200 { expect edges(frame) == (4.5, 5.5) }
    expect frame.is_settled == not (gap <= ms < due + 200)
  }
}

test "a spell that ends on an empty view fits all that it saw" {
  var chart = with_a_burst()
  for ms in 0..=60_000 by 100 {
    frame = tick(edit chart, ms, if ms == 5000 { [5.0] } else if ms == 7500 { [15.0] } else { [] })
    if ms < 8000 { expect edges(frame) == tall }
    if ms == 8000 { expect is_between(frame, tall, (4.0, 16.0)) }
    if 8200 <= ms < 11_000 { expect edges(frame) == (4.0, 16.0) }
    if ms == 11_000 { expect is_between(frame, (4.0, 16.0), (13.5, 16.5)) }
    if ms >= 11_200 { expect edges(frame) == (13.5, 16.5) }
    expect frame.is_settled == not (5000 <= ms < 11_200)
  }
}

test "an empty view begins no spell" {
  var chart = with_a_burst()
  for ms in 0..=60_000 by 100 {
    frame = tick(edit chart, ms, [])
    expect edges(frame) == tall and frame.is_settled
  }
}

type Ending = lively_data | hide | remove | hold

test "whatever ends a spell also ends one that's running on an empty view" {
  ending = each(Ending.all)
  var chart = with_a_burst()
  for ms in 0..=60_000 by 100 {
    if ms == 7500 {
      match ending {
        :lively_data => chart.add_all("cpu", [0.0, 1000.0].map(it => (Moment.from_ms(ms), it)))
        :hide => chart.hide("cpu")
        :remove => chart.remove("cpu")
        :hold => chart.hold(:value)
      }
    }

    frame = tick(edit chart, ms, if ms == 5000 { [5.0] } else { [] })
    expect edges(frame) == tall and frame.is_settled == not (5000 <= ms < 7500)
  }
}
