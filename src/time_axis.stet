// The horizontal axis. While it's following, it keeps the newest sample at its right edge.

import ./glide { Glide }
import ./mode { Mode }
import ./options { Period }
import ./time_range { TimeRange, Width }

pub type TimeAxis {
  pub readonly mode: Mode = :following,
  // What's on screen, and where it's heading.
  pub readonly range: TimeRange,
  pub readonly goal: TimeRange,
  pub readonly glide: Glide = Glide {},
  pub readonly window: Width,
  // False while the range is only a placeholder, which isn't worth easing from.
  pub readonly is_placed: Bool = false,
}
  claim @mode is :following or @glide.is_done()
  claim not @glide.is_done() or @range == @goal

pub fn TimeAxis.new(window: Width) -> TimeAxis {
  range = TimeRange.ending_at(Moment.epoch(), window)
  TimeAxis { range, goal: range, window }
}

// Whether the axis is already heading for where this newest sample would send it.
pub spec fn TimeAxis.has_seen(self, newest: Moment?) -> Bool {
  @mode is :inspecting or @goal == TimeRange.ending_at(newest else @goal.to, @window)
}

pub fn TimeAxis.advance(edit self, newest: Moment?, elapsed: Period, ease: Period) {
  claim @glide.left <= max(max(old @glide.left, ease) - elapsed, 0s) or @mode is :inspecting
  claim if @glide.is_done() { @range == @goal }
  claim @is_placed == (old @is_placed or (@mode is :following and newest is not none))
  claim @has_seen(newest)
  claim if (old self).has_seen(newest) {
    @goal == old @goal
      and @glide.left == max(old @glide.left - elapsed, 0s)
      and if (old @glide).is_done() { @range == old @range }
  }

  if @mode is :inspecting { return }
  goal = TimeRange.ending_at(newest else @goal.to, @window)
  if goal != @goal and @is_placed { @glide.left = ease }
  if newest is not none { @is_placed = true }
  @goal = goal
  @range = @range.toward(goal, @glide.step(elapsed))
}

// Holds a range that's worked out from the one on screen, so a placeholder is still a placeholder.
pub fn TimeAxis.hold(edit self, range: TimeRange) {
  self = TimeAxis { ..self, mode: :inspecting, range, goal: range, glide: Glide {} }
}

// Holds a range that the caller chose.
pub fn TimeAxis.set(edit self, range: TimeRange) {
  @hold(range)
  @is_placed = true
}

pub fn TimeAxis.follow(edit self) { @mode = :following }

pub fn TimeAxis.set_window(edit self, window: Width) { @window = window }

pub fn TimeAxis.is_settled(self) -> Bool { @glide.is_done() }
