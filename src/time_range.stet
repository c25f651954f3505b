// Ranges on the time axis.

pub type Width = Duration where it > 0s

// The times from the left of a chart to its right, including both.
pub type TimeRange { pub readonly from: Moment, pub readonly to: Moment } where from < to

TimeRange is Equal

// Returns none unless from is before to.
pub fn TimeRange.of(from: Moment, to: Moment) -> TimeRange? {
  claim if result is some(range) { range.from == from and range.to == to } else { from >= to }

  if from < to { TimeRange { from, to } } else { none }
}

// Returns the range of this width that ends at `to`, or as soon after as a Moment allows.
pub fn TimeRange.ending_at(to: Moment, width: Width) -> TimeRange {
  claim result.ends_at(to, width)

  // A Moment's arithmetic stops at its limits, so from + width isn't always `to`.
  from = to - width
  TimeRange { from, to: from + width }
}

// Whether the range has this end and width. One that would start before the first Moment only has
// to include the end.
pub spec fn TimeRange.ends_at(self, to: Moment, width: Width) -> Bool {
  @has(to) and if to - (to - width) == width { @to == to and @width() == width }
}

// Whether the range starts at the first Moment, which may have pushed its end later.
pub spec fn TimeRange.is_earliest(self) -> Bool { @from - 1us == @from }

pub fn TimeRange.has(self, time: Moment) -> Bool { @from <= time <= @to }

pub fn TimeRange.width(self) -> Width { @to - @from }

// Says where to draw a time, from 0 at the left to 1 at the right.
pub fn TimeRange.fraction_of(self, time: Moment) -> F64 {
  F64((time - @from).micros()) / F64(@width().micros())
}

// Returns the time that's drawn this far across, from 0 at the left to 1 at the right.
pub fn TimeRange.at(self, fraction: F64) -> Moment { @from + scaled(@width(), fraction) }

// Returns the range moved later by a fraction of its width.
pub fn TimeRange.panned(self, fraction: F64) -> TimeRange {
  claim result.width() == @width()

  TimeRange.ending_at(@to + scaled(@width(), fraction), @width())
}

// Returns the range magnified by a factor, with the time at the anchor staying where it's drawn.
pub fn TimeRange.zoomed(self, factor: F64, anchor: F64) -> TimeRange {
  // Rounding up on the way out lets a small factor escape from a range of a few microseconds.
  exact = F64(@width().micros()) / factor
  width = (if factor < 1.0 { exact.ceil() } else { exact.round() }).to_int_clamped(1) * 1us
  TimeRange.ending_at(@to + scaled(width - @width(), 1.0 - anchor), width)
}

// Returns the range on the way to the goal that has this share of the distance still to go.
pub fn TimeRange.toward(self, goal: TimeRange, share_left: F64) -> TimeRange {
  claim if @to == goal.to and share_left.is_finite() {
    result.to == goal.to or result.is_earliest()
  }

  if share_left == 0.0 { return goal }
  if share_left == 1.0 { return self }

  // Moving each edge by itself would let rounding change the width of a scrolling view.
  width = goal.width() + scaled(@width() - goal.width(), share_left)
  TimeRange.ending_at(goal.to + scaled(@to - goal.to, share_left), max(width, 1us))
}

// Like a Duration's own arithmetic, this stops at the longest Duration.
fn scaled(length: Duration, factor: F64) -> Duration {
  claim if length == 0s and factor.is_finite() { result == 0s }

  (F64(length.micros()) * factor).round().to_int_clamped() * 1us
}
