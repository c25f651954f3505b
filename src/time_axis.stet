// The horizontal axis. While it's following, it keeps the live edge at its right, or the newest
// sample if the chart is off the clock.

import ./glide { Glide }
import ./mode { Mode }
import ./options { Period }
import ./time_range { TimeRange, Width }

pub type TimeAxis {
  pub readonly mode: Mode = :following,
  // What's on screen, and where it's heading.
  pub readonly range: TimeRange,
  pub readonly goal: TimeRange,
  pub readonly glide: Glide = Glide {},
  pub readonly window: Width,
  // False while the range is only a placeholder, which isn't worth easing from.
  pub readonly is_placed: Bool = false,
  // Whether the axis has been following on the clock ever since the last frame.
  pub readonly is_carried: Bool = false,
}
  claim @mode is :following or @glide.is_done()
  claim not @glide.is_done() or @range == @goal
  claim @mode is :following or not @is_carried

pub fn TimeAxis.new(window: Width) -> TimeAxis {
  range = TimeRange.ending_at(Moment.epoch(), window)
  TimeAxis { range, goal: range, window }
}

// Whether the axis is already heading for where this edge or newest sample would send it.
pub spec fn TimeAxis.is_heading_for(self, live_edge: Moment?, newest: Moment?) -> Bool {
  @mode is :inspecting or @goal == TimeRange.ending_at(live_edge else newest else @goal.to, @window)
}

// There's no live edge while the chart is off the clock.
pub fn TimeAxis.advance(
  edit self,
  live_edge: Moment?,
  newest: Moment?,
  elapsed: Period,
  ease: Period,
) {
  claim @glide.left <= max(max(old @glide.left, ease) - elapsed, 0s) or @mode is :inspecting
  claim if @glide.is_done() { @range == @goal }
  claim @is_placed == (old @is_placed or (@mode is :following and newest is not none))
  claim @is_heading_for(live_edge, newest)
  claim if (old self).is_heading_for(live_edge, newest) {
    @goal == old @goal
      and @glide.left == max(old @glide.left - elapsed, 0s)
      and if (old @glide).is_done() { @range == old @range }
  }

  if @mode is :inspecting { return }
  if @is_carried and live_edge is some(edge) { @carry_to(edge) }
  @is_carried = live_edge is not none

  goal = TimeRange.ending_at(live_edge else newest else @goal.to, @window)
  if goal != @goal and @is_placed { @glide.left = ease }
  if newest is not none { @is_placed = true }
  @goal = goal
  @range = @range.toward(goal, @glide.step(elapsed))
}

// Moves the view and its goal along together, so that a move which is under way just carries on.
fn TimeAxis.carry_to(edit self, live_edge: Moment) {
  goal = TimeRange.ending_at(live_edge, @goal.width())
  @range = TimeRange.ending_at(@range.to + (goal.to - @goal.to), @range.width())
  @goal = goal
}

// Holds a range that's worked out from the one on screen, so a placeholder is still a placeholder.
pub fn TimeAxis.hold(edit self, range: TimeRange) {
  self = TimeAxis {
    ..self,
    mode: :inspecting,
    range,
    goal: range,
    glide: Glide {},
    is_carried: false,
  }
}

// Holds a range that the caller chose.
pub fn TimeAxis.set(edit self, range: TimeRange) {
  @hold(range)
  @is_placed = true
}

pub fn TimeAxis.follow(edit self) { @mode = :following }

pub fn TimeAxis.leave_clock(edit self) { @is_carried = false }

pub fn TimeAxis.set_window(edit self, window: Width) { @window = window }

pub fn TimeAxis.is_settled(self) -> Bool { @glide.is_done() }
