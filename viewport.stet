// Steers the visible range of a streaming chart.
//
// Give a Viewport samples as they arrive, and call `frame` each time that you draw.

pub module

must only panic explicitly

import ./src/extent { extent_within }
import ./src/options
import ./src/overflow { accounts_for, overflow_within }
import ./src/series { Series, newest_time }
import ./src/time_axis { TimeAxis }
import ./src/time_range
import ./src/value_axis { ValueAxis }
import ./src/value_range

pub type Options = options.Options
pub type Overflow = overflow.Overflow
pub type Sample = series.Sample
pub type Side = overflow.Side
pub type TimeRange = time_range.TimeRange
pub type ValueRange = value_range.ValueRange

// Numbers and durations with limits.
pub type Amount = options.Amount
pub type Finite = series.Finite
pub type Margin = options.Margin
pub type Period = options.Period
pub type Share = options.Share
pub type Width = time_range.Width

// What to draw.
pub data Frame {
  time: TimeRange,
  values: ValueRange,
  // The samples in `time` that are outside `values`.
  overflow: List<Overflow>,
  // Whether later frames will be the same as this one, until the next sample or gesture.
  is_settled: Bool,
}

// Why a call was refused. A refused call changes nothing.
pub type Problem = not_finite

Problem is Shown {
  fn text(self) -> Text {
    match self {
      :not_finite => "the number is infinite or NaN"
    }
  }
}

pub type Viewport {
  options: Options,
  shown: Map<Text, Series>,
  time_axis: TimeAxis,
  value_axis: ValueAxis,
}

pub fn Viewport.new(options: Options = Options {}) -> Viewport {
  Viewport { options, shown: Map(), time_axis: TimeAxis(options.window), value_axis: ValueAxis() }
}

// Adds a sample to the named series, which is created if it's new. Samples may come in any order.
pub fn Viewport.add(edit self, name: Str, time: Moment, value: F64) fails Problem {
  claim fails == not value.is_finite()
  claim if fails { identical(self, old self) }

  if not value.is_finite() { fail :not_finite }
  @shown.get_or_insert(name, Series()).add(Sample { time, value })
}

// Brings the axes up to date, and returns what to draw. `elapsed` is the time since the last frame.
pub fn Viewport.frame(edit self, elapsed: Period) -> Frame {
  claim every name, line in @shown {
    accounts_for(result.overflow, name, line.samples, result.time, result.values)
  }

  @time_axis.advance(newest_time(@shown), elapsed, @options.ease)

  // Scaling for where the view is heading makes room for a sample as it scrolls in, and ignores
  // whatever flies past on a long move.
  @value_axis.advance(extent_within(@shown, @time_axis.goal), elapsed, @options)
  time = @time_axis.range
  values = @value_axis.range
  Frame {
    time,
    values,
    overflow: overflow_within(@shown, time, values),
    is_settled: @time_axis.is_settled() and @value_axis.is_settled(),
  }
}

// Returns the samples to draw for a series, oldest first. They include the nearest one beyond each
// side of the view, so that the line reaches the edges.
pub fn Viewport.line(self, name: Str) -> [Sample] {
  found = @shown.get(name) else return []
  found.across(@time_axis.range)
}
