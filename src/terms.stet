// The terms that the claims in viewport.stet and proved.stet use. None of this runs.

part of viewport

pub spec fn Viewport.settings(self) -> Options { @options }

// The time on the chart's clock, or none while it's off the clock.
pub spec fn Viewport.reading(self) -> Moment? { @clock }

// All that a series holds, whether it's shown or hidden.
pub spec fn Viewport.samples_of(self, name: Str) -> [Sample] {
  if @shown.get(name) is some(found) { return found.samples() }
  if @hidden.get(name) is some(found) { found.samples() } else { [] }
}

// The samples of a series that are still unseen, whether it's shown or hidden.
pub spec fn Viewport.unseen_of(self, name: Str) -> [Sample] {
  if @shown.get(name) is some(found) { return found.unseen() }
  if @hidden.get(name) is some(found) { found.unseen() } else { [] }
}

// Whether a series has at most one spare slot for every two that are in use.
spec fn Viewport.is_lean(self, name: Str) -> Bool {
  if @shown.get(name) is some(found) { return found.is_lean() }
  if @hidden.get(name) is some(found) { found.is_lean() }
}

// The 0 is never used, since a batch with such a value is refused.
spec fn samples_in(batch: [(Moment, F64)]) -> [Sample] {
  batch.map(((time, value)) => Sample { time, value: Finite.of(value) else 0.0 })
}

// Whether every series but the named one is as it was.
spec fn keeps_others(name: Str, before: Viewport, after: Viewport) -> Bool {
  every other: Text {
    other == name
      or (identical(after.samples_of(other), before.samples_of(other))
        and identical(after.unseen_of(other), before.unseen_of(other))
        and after.is_shown(other) == before.is_shown(other))
  }
}

// Whether two viewports are the same apart from what their hidden series hold.
pub spec fn differ_only_in_hidden(a: Viewport, b: Viewport) -> Bool {
  identical(a.options, b.options)
    and identical(a.shown, b.shown)
    and a.clock == b.clock
    and identical(a.time_axis, b.time_axis)
    and identical(a.value_axis, b.value_axis)
}

spec fn keeps_held(axis: Axis, before: Viewport, after: Viewport) -> Bool {
  match axis {
    :time => before.time_axis.mode is :following
      or (after.time_axis.mode is :inspecting and after.time_axis.range == before.time_axis.range)
    :value => before.value_axis.mode is :following
      or (after.value_axis.mode is :inspecting
        and after.value_axis.range == before.value_axis.range)
  }
}

// Whether an axis has the same mode, and the same range too if it's held.
pub spec fn stays(axis: Axis, before: Viewport, after: Viewport) -> Bool {
  keeps_held(axis, before, after) and match axis {
    :time => after.time_axis.mode == before.time_axis.mode
    :value => after.value_axis.mode == before.value_axis.mode
  }
}

spec fn keeps_ranges(before: Viewport, after: Viewport) -> Bool {
  after.time_axis.range == before.time_axis.range
    and after.value_axis.range == before.value_axis.range
}

// Whether a gesture has left its own axis inspecting, and the other axis as it was.
spec fn holds_only(axis: Axis, before: Viewport, after: Viewport) -> Bool {
  match axis {
    :time => after.time_axis.mode is :inspecting and identical(after.value_axis, before.value_axis)
    :value => after.value_axis.mode is :inspecting and identical(after.time_axis, before.time_axis)
  }
}

// Whether an axis has never followed any data, or been given a range.
pub spec fn Viewport.has_placeholder(self, axis: Axis) -> Bool {
  match axis {
    :time => not @time_axis.is_placed
    :value => not @value_axis.is_placed
  }
}

// Whether an axis is following, and is still waiting for its first data.
pub spec fn Viewport.is_loading(self, axis: Axis) -> Bool {
  @has_placeholder(axis) and match axis {
    :time => @time_axis.mode is :following
    :value => @value_axis.mode is :following
  }
}

// Whether no series has a sample, shown or hidden.
pub spec fn Viewport.is_empty(self) -> Bool {
  every name: Text { @samples_of(name).is_empty() }
}

// Whether no shown sample is later than the span, and the span is the window that ends at one of
// them, if there are any. On the clock, it's the window that ends at the live edge instead.
pub spec fn Viewport.is_at_newest(self, span: TimeRange) -> Bool {
  if @clock is some(now) { return span.ends_at(now - @options.delay, @time_axis.window) }
  every _, line in @shown {
    every sample in line.samples() {
      sample.time <= span.to and any _, other in @shown {
        any newest in other.samples() { span.ends_at(newest.time, @time_axis.window) }
      }
    }
  }
}

// Whether the chart is on the clock, and its live window starts no earlier than the first Moment.
pub spec fn Viewport.has_live_window(self) -> Bool {
  @clock is some(now)
    and now - @options.delay - (now - @options.delay - @time_axis.window) == @time_axis.window
}

// Whether the chart is on the clock, and the span ends exactly at the live edge.
pub spec fn Viewport.is_at_live_edge(self, span: TimeRange) -> Bool {
  @clock is some(now) and span.to == now - @options.delay
}

// Whether the last frame ended at the live edge, and time has been following on the clock since.
pub spec fn Viewport.is_live(self) -> Bool {
  @time_axis.is_carried
    and @time_axis.range.to == @time_axis.goal.to
    and @clock is some(now)
    and @time_axis.goal.to <= now - @options.delay
}

// Whether time has been following on the clock, with the same window, ever since the last frame.
pub spec fn Viewport.is_in_step(self) -> Bool {
  @time_axis.is_carried and @clock is not none and @time_axis.goal.width() == @time_axis.window
}

// How long the time axis still needs to finish its move.
pub spec fn Viewport.time_arrives_in(self) -> Period { @time_axis.glide.left }

// Whether a series is shown, and its newest sample at or before the clock has this time, which is
// more than the stale limit before the clock.
pub spec fn Viewport.is_stale_since(self, name: Str, since: Moment) -> Bool {
  @is_shown(name)
    and @clock is some(now)
    and is_newest_until(@samples_of(name), since, now)
    and now - since > @options.stale_limit
}

// Where a series' live window begins. That window ends at the live edge or, off the clock, at the
// newest sample that would be shown if this series were.
pub spec fn Viewport.live_start(self, name: Str) -> Moment {
  live_start_of(@samples_of(name), @time_axis, @live_edge(), newest_time(@shown))
}

// Whether time is following, and the view ends before a series' live window begins.
pub spec fn Viewport.is_left_behind(self, name: Str) -> Bool {
  is_behind(@time_axis, @live_start(name))
}

// The time from which a series keeps its samples, whatever the cutoff. It's the start of the live
// window, or of the view if that's earlier and hasn't been left behind.
pub spec fn Viewport.kept_from(self, name: Str) -> Moment {
  start_of_kept(@time_axis, @live_start(name))
}

// Whether all but the first of a series' samples are from the cutoff on, or are no older than the
// window and the view are wide together. Age is counted from the live edge or, off the clock, from
// the series' newest sample.
pub spec fn Viewport.has_only_recent(self, name: Str, cutoff: Moment) -> Bool {
  samples = @samples_of(name)
  every i in 1..samples.size {
    samples[i].time >= cutoff
      or (@live_edge() else samples[samples.size - 1].time).micros() - samples[i].time.micros()
        <= @time_axis.window.micros() + @time_axis.range.width().micros()
  }
}

// Whether the vertical range is within the floor and the ceiling, or is as near that as a range can
// be if they leave no height.
pub spec fn Viewport.is_within_limits(self) -> Bool { @options.limits().covers(@value_axis.range) }

// The vertical range that the chart is easing to, or has reached. There's none while that axis is
// held, or is waiting for data to fit afresh.
pub spec fn Viewport.target(self) -> ValueRange? { @value_axis.scale.target }

// How long the vertical range still needs to reach its target.
pub spec fn Viewport.arrives_in(self) -> Period { @value_axis.glide.left }

// How long the current quiet spell has lasted, or 0 if there is none.
pub spec fn Viewport.quiet_for(self) -> Period { @value_axis.scale.quiet_for() }

// Whether a shown sample that isn't a spike has this value, in the times that the view is heading
// for.
spec fn Viewport.needs_room_for(self, value: F64) -> Bool {
  match @options.spikes {
    :fit => is_in_view(value, @shown, @time_axis.goal)
    :overflow => is_ordinary(value, @shown, @time_axis.goal, @options.spike_distance)
  }
}

spec fn Viewport.has_nothing_in_view(self) -> Bool {
  every _, line in @shown { line.within(@time_axis.goal).is_empty() }
}

// The value that a sample counts as for scaling, which is the limit if it's beyond one.
spec fn Viewport.counted(self, value: F64) -> F64 {
  value.clamp(@options.limits().low, @options.limits().high)
}

spec fn Viewport.all_counted(self, samples: [Sample]) -> [Sample] {
  samples.map(sample => Sample { time: sample.time, value: @counted(sample.value) })
}

// Whether every shown sample in the span counts as inside the range, or is a lone spike.
spec fn Viewport.has_all_but_spikes(self, span: TimeRange, range: ValueRange) -> Bool {
  every _, line in @shown {
    only_lone_are_beyond(@all_counted(line.within(span)), range.low, range.high)
      and every at, sample in line.within(span) {
        range.has(@counted(sample.value))
          or (@options.spikes is :overflow
            and has_spike_at(at, line, @shown, span, @options.spike_distance))
      }
  }
}

// Whether at most two of any eleven samples in a row count as outside the range, in the times that
// the view is heading for.
spec fn Viewport.leaves_out_few(self, range: ValueRange) -> Bool {
  every _, line in @shown {
    few_are_beyond(@all_counted(line.within(@time_axis.goal)), range.low, range.high)
  }
}

// Whether every sample that needs room counts as inside the range.
pub spec fn Viewport.has_room(self, range: ValueRange) -> Bool {
  every value: F64 { not @needs_room_for(value) or range.has(@counted(value)) }
}

// Whether two such samples count as at least `shrink_below` of the range's height apart.
pub spec fn Viewport.is_lively(self, range: ValueRange) -> Bool {
  any low: F64 {
    any high: F64 {
      @needs_room_for(low)
        and @needs_room_for(high)
        and range.is_filled(@counted(low), @counted(high), @options.shrink_below)
    }
  }
}

// Whether what's in view, with its margins and without spikes, and cut back to the limits, needs at
// least `shrink_below` of the range's height. Any range will do for an empty view.
pub spec fn Viewport.is_snug(self, range: ValueRange) -> Bool {
  (every value: F64 { not @needs_room_for(value) }) or any needed: Extent {
    @needs_room_for(needed.low)
      and @needs_room_for(needed.high)
      and (every value: F64 { not @needs_room_for(value) or needed.has(value) })
      and extent_is_snug(needed.clamped(@options.limits()), range, @options)
  }
}

// Whether the vertical range has gone on including what it both showed and was heading for.
pub spec fn keeps_room(before: Viewport, after: Viewport) -> Bool {
  if before.target() is some(earlier) {
    after.target() is some(later)
      and later.covers(earlier)
      and after.value_axis.range.low <= max(before.value_axis.range.low, earlier.low)
      and after.value_axis.range.high >= min(before.value_axis.range.high, earlier.high)
  }
}

// Whether the axes and the series are as a frame leaves them.
pub spec fn Viewport.is_drawn(self) -> Bool {
  @time_axis.is_heading_for(@live_edge(), newest_time(@shown))
    and @value_axis.has_answered(room_needed(@shown, @time_axis.goal, @options), @options)
    and every _, line in @shown { line.is_marked(@time_axis.range.to) }
}

// The most microseconds until the chart is settled, if all it gets is frames that are a step apart.
pub spec fn Viewport.wait(self, step: Period) -> Int {
  claim result >= 0
  claim result <= 2 * (@options.quiet_spell.micros() + @options.ease.micros()) + 3 * step.micros()

  if @time_axis.is_settled() {
    return @value_axis.wait(room_needed(@shown, @time_axis.goal, @options), step, @options)
  }

  @time_axis.glide.left.micros()
    + 2 * @options.quiet_spell.micros()
    + @options.ease.micros()
    + 3 * step.micros()
}
