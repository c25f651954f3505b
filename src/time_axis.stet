// The horizontal axis, which keeps the newest sample at its right edge.

import ./glide { Glide }
import ./options { Period }
import ./time_range { TimeRange, Width }

pub type TimeAxis {
  // What's on screen, and where it's heading.
  pub readonly range: TimeRange,
  pub readonly goal: TimeRange,
  glide: Glide = Glide {},
  window: Width,
  has_had_data: Bool = false,
}

pub fn TimeAxis.new(window: Width) -> TimeAxis {
  range = TimeRange.ending_at(Moment.epoch(), window)
  TimeAxis { range, goal: range, window }
}

pub fn TimeAxis.advance(edit self, newest: Moment?, elapsed: Period, ease: Period) {
  goal = TimeRange.ending_at(newest else @goal.to, @window)

  // The first data is shown at once, and not by scrolling from 1970.
  if goal != @goal and @has_had_data { @glide.left = ease }
  if newest is not none { @has_had_data = true }
  @goal = goal
  @range = @range.toward(goal, @glide.step(elapsed))
}

pub fn TimeAxis.is_settled(self) -> Bool { @glide.is_done() }
