// The horizontal axis, which keeps the newest sample at its right edge.

import ./time_range { TimeRange, Width }

pub type TimeAxis { pub readonly range: TimeRange, window: Width }

pub fn TimeAxis.new(window: Width) -> TimeAxis {
  TimeAxis { range: TimeRange.ending_at(Moment.epoch(), window), window }
}

pub fn TimeAxis.advance(edit self, newest: Moment?) {
  if newest is some(time) { @range = TimeRange.ending_at(time, @window) }
}
