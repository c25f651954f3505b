// What `Viewport.frame` claims, by subject. `before` is the chart as the call found it, and `after`
// is the chart as it left it. None of this runs.

part of viewport

// A frame has arrived if it's settled, or if the easing has had its time.
spec fn has_arrived(frame: Frame, elapsed: Period, settings: Options) -> Bool {
  frame.is_settled or elapsed >= settings.ease
}

// Each sample of a shown series in the time span is inside the vertical range, or has a marker.
spec fn loses_no_sample(after: Viewport, frame: Frame) -> Bool {
  every name, line in after.shown {
    accounts_for(frame.overflow, name, line.samples(), frame.time, frame.values)
  }
}

// The frame has the ranges and the modes that the chart is left with.
spec fn shows_the_axes(after: Viewport, frame: Frame) -> Bool {
  frame.time == after.time_axis.range
    and frame.values == after.value_axis.range
    and frame.time_mode == after.time_axis.mode
    and frame.value_mode == after.value_axis.mode
}

// No move takes longer than the easing time, and a frame that has arrived has none under way.
spec fn ends_its_moves(after: Viewport, frame: Frame, elapsed: Period) -> Bool {
  after.time_arrives_in() <= after.options.ease
    and after.arrives_in() <= after.options.ease
    and if has_arrived(frame, elapsed, after.options) {
      after.time_arrives_in() == 0s and after.arrives_in() == 0s
    }
}

// A placeholder lasts until its axis first follows some data.
spec fn replaces_placeholders(before: Viewport, after: Viewport, frame: Frame) -> Bool {
  follows_no_time = frame.time_mode is :inspecting or newest_time(before.shown) is none
  after.has_placeholder(:time) == (before.has_placeholder(:time) and follows_no_time)
    and after.has_placeholder(:value) == (before.has_placeholder(:value) and after.target() is none)
    and every axis: Axis {
      if before.is_empty() and before.has_placeholder(axis) { after.has_placeholder(axis) }
    }
}

// Once its move is over, a time axis that's following ends at the live edge or, off the clock, at
// the newest shown sample.
spec fn reaches_the_live_window(after: Viewport, frame: Frame) -> Bool {
  if frame.time_mode is :following and after.time_arrives_in() == 0s {
    after.is_at_newest(frame.time)
  }
}

// A following view that has reached the live edge stays exactly there.
spec fn stays_at_the_live_edge(before: Viewport, after: Viewport, frame: Frame) -> Bool {
  is_at_edge = after.is_at_live_edge(frame.time)
  if after.has_live_window() {
    (if frame.time_mode is :following and is_at_edge { after.is_live() })
      and (if before.is_live() { is_at_edge or frame.time.is_earliest() })
  }
}

// On the clock, neither its advance nor a sample starts a move, or puts off its end.
spec fn keeps_in_step(before: Viewport, after: Viewport, frame: Frame, elapsed: Period) -> Bool {
  after.is_in_step() == (frame.time_mode is :following and after.clock is not none)
    and if before.is_in_step() {
      after.time_arrives_in() == max(before.time_arrives_in() - elapsed, 0s)
    }
}

// The target has room for new data at once, and leaves out few samples whatever counts as a spike.
spec fn makes_room(after: Viewport, frame: Frame) -> Bool {
  (every value: F64 {
    if frame.value_mode is :following and after.needs_room_for(value) {
      after.target() is some(target) and target.has(after.counted(value))
    }
  }) and if after.target() is some(target) { after.leaves_out_few(target) }
}

// Once its move is over, the vertical range is the target.
spec fn reaches_the_target(after: Viewport, frame: Frame) -> Bool {
  if after.target() is some(target) and after.arrives_in() == 0s { frame.values == target }
}

// In a frame that has arrived, only spikes, limits or a range set by hand can leave anything out.
spec fn fits_the_data(after: Viewport, frame: Frame, elapsed: Period) -> Bool {
  settings = after.options
  if frame.value_mode is :following and has_arrived(frame, elapsed, settings) {
    after.has_all_but_spikes(frame.time, frame.values)
      and if settings.spikes is :fit and settings.floor is none and settings.ceiling is none {
        frame.overflow.is_empty()
      }
  }
}

// Wherever a move starts, it ends within the limits, and so within the floor and the ceiling.
spec fn respects_the_limits(after: Viewport, frame: Frame) -> Bool {
  (if after.target() is not none and after.arrives_in() == 0s { after.is_within_limits() })
    and if after.is_within_limits() and after.options.leaves_height() {
      (if after.options.floor is some(floor) { frame.values.low >= floor })
        and (if after.options.ceiling is some(ceiling) { frame.values.high <= ceiling })
    }
}

// Room is only given up when a quiet spell has lasted its time, and never while the data's lively.
// Short of a shrink, data that fits the target doesn't move it, or put off its arrival.
spec fn waits_to_shrink(before: Viewport, after: Viewport, elapsed: Period) -> Bool {
  is_too_soon = before.quiet_for() + elapsed < after.options.quiet_spell
  if before.target() is some(target) {
    (if is_too_soon or after.is_lively(target) { keeps_room(before, after) })
      and if is_too_soon and after.has_room(target) {
        after.target() == target and after.arrives_in() == max(before.arrives_in() - elapsed, 0s)
      }
  }
}

// The spell grows only as time passes, and starts again with lively data or a new target.
spec fn times_the_spell(before: Viewport, after: Viewport, elapsed: Period) -> Bool {
  after.quiet_for() <= before.quiet_for() + elapsed
    and if after.target() is some(target) {
      if after.is_lively(target) or before.target() != target { after.quiet_for() == 0s }
    }
}

// An empty view neither begins a spell nor cuts one short.
spec fn runs_on_while_empty(before: Viewport, after: Viewport, elapsed: Period) -> Bool {
  if after.has_nothing_in_view() {
    runs_on(before.value_axis.scale, after.value_axis.scale, elapsed, after.options)
  }
}

// The chart doesn't settle while a spell is running, or on a range that's too tall.
spec fn settles_only_when_snug(after: Viewport, frame: Frame) -> Bool {
  if frame.is_settled {
    after.quiet_for() == 0s
      and after.value_axis.scale.quiet is none
      and if frame.value_mode is :following { after.is_snug(frame.values) }
  }
}

// With no other calls between them, each frame is a step toward settling.
spec fn nears_settling(before: Viewport, after: Viewport, frame: Frame, elapsed: Period) -> Bool {
  after.is_drawn()
    and (if elapsed > 0s { frame.is_settled == (after.wait(elapsed) == 0) })
    and if before.is_drawn() {
      after.wait(elapsed) <= max(before.wait(elapsed) - elapsed.micros(), 0)
    }
}

// A sample stays unseen just when it's beyond the right edge that's returned.
spec fn counts_the_unseen(before: Viewport, after: Viewport, frame: Frame) -> Bool {
  (every name: Text {
    identical(after.unseen_of(name), beyond(before.unseen_of(name), frame.time.to))
  })
    and frame.unseen == match frame.time_mode {
      :following => 0
      :inspecting => after.shown.values().sum(line => line.unseen().size)
    }
}

// The list has just the stale series, once each and in order of name.
spec fn lists_the_stale(after: Viewport, frame: Frame) -> Bool {
  (every entry in frame.stale { after.is_stale_since(entry.series, entry.since) })
    and (every name: Text {
      every since: Moment {
        if after.is_stale_since(name, since) {
          any entry in frame.stale { entry.series == name and entry.since == since }
        }
      }
    })
    and every i in 1..frame.stale.size { frame.stale[i - 1].series < frame.stale[i].series }
}
