// Laws about more than one call. This file is only here for its proofs.

import ./viewport {
  Axis, Finite, Frame, Options, Period, Sample, ValueRange, Viewport, Width, differ_only_in_hidden,
  keeps_room, stays,
}

// Each call that can change a viewport.
pub type Call =
  | add(Text, Moment, F64)
  | add_all(Text, List<(Moment, F64)>)
  | forget_before(Moment)
  | forget_after(Moment)
  | remove(Text)
  | set_clock(Moment)
  | clear_clock
  | frame(Period)
  | hide(Text)
  | show(Text)
  | toggle(Text)
  | pan(Axis, F64)
  | zoom(Axis, F64, F64)
  | set_time_range(Moment, Moment)
  | set_value_range(F64, F64)
  | hold(Axis)
  | follow(Axis)
  | set_window(Width)

// Makes a call, and carries on if it's refused.
inline fn make(edit chart: Viewport, call: Call) {
  claim every name: Text {
    every sample: Sample {
      if stores(old chart, name, sample) and not may_drop(call, name, sample.time) {
        stores(chart, name, sample)
      }
    }
  }

  claim every axis: Axis { steers(call, axis) or stays(axis, old chart, chart) }
  claim identical(chart.settings(), (old chart).settings())
  claim if not may_rescale(call) {
    quiet = (old chart).quiet_for().micros() + micros_in(call)
    chart.quiet_for().micros() <= quiet
      and if quiet < chart.settings().quiet_spell.micros() { keeps_room(old chart, chart) }
  }

  match call {
    :add(name, time, value) => chart.add(name, time, value) catch _ {}
    :add_all(name, batch) => chart.add_all(name, batch) catch _ {}
    :forget_before(cutoff) => chart.forget_before(cutoff)
    :forget_after(cutoff) => chart.forget_after(cutoff)
    :remove(name) => chart.remove(name)
    :set_clock(now) => chart.set_clock(now)
    :clear_clock => chart.clear_clock()
    :frame(elapsed) => _ = chart.frame(elapsed)
    :hide(name) => chart.hide(name)
    :show(name) => chart.show(name)
    :toggle(name) => chart.toggle(name)
    :pan(axis, fraction) => chart.pan(axis, fraction) catch _ {}
    :zoom(axis, factor, anchor) => chart.zoom(axis, factor, anchor) catch _ {}
    :set_time_range(from, to) => chart.set_time_range(from, to) catch _ {}
    :set_value_range(low, high) => chart.set_value_range(low, high) catch _ {}
    :hold(axis) => chart.hold(axis)
    :follow(axis) => chart.follow(axis)
    :set_window(window) => chart.set_window(window)
  }
}

spec fn stores(chart: Viewport, name: Str, sample: Sample) -> Bool {
  any stored in chart.samples_of(name) { identical(stored, sample) }
}

// Whether a call asks for a series' samples at this time to be dropped.
spec fn may_drop(call: Call, name: Str, time: Moment) -> Bool {
  match call {
    :forget_before(cutoff) => time < cutoff
    :forget_after(cutoff) => time > cutoff
    :remove(removed) => removed == name
    else => false
  }
}

// Whatever happens after a sample is added, a frame that spans its time shows it or marks it,
// unless the caller has hidden it or asked for it to be dropped.
pub fn no_sample_goes_missing(
  edit chart: Viewport,
  name: Str,
  sample: Sample,
  calls: [Call],
  elapsed: Period,
) -> Frame {
  claim if (every call in calls { not may_drop(call, name, sample.time) })
      and chart.is_shown(name)
      and result.time.has(sample.time) {
    result.values.has(sample.value)
      or any marker in result.overflow { marker.reports(name, sample, result.values) }
  }

  chart.add(name, sample.time, sample.value) catch _ { panic("a sample's value is finite") }
  for at, call in calls {
    invariant if every earlier in calls[..at] { not may_drop(earlier, name, sample.time) } {
      stores(chart, name, sample)
    }

    make(edit chart, call)
  }

  chart.frame(elapsed)
}

// Whatever their hidden series hold, two viewports give the same frame, with the same markers and
// unseen count, and go on being alike.
pub fn hidden_series_change_no_frame(edit a: Viewport, edit b: Viewport, elapsed: Period) -> Bool {
  claim if differ_only_in_hidden(old a, old b) { result and differ_only_in_hidden(a, b) }

  first = a.frame(elapsed)
  second = b.frame(elapsed)
  first == second
}

// They go on being alike through any other calls too, until a hidden series is shown.
pub fn hidden_series_change_no_call(edit a: Viewport, edit b: Viewport, call: Call) {
  claim if are_alike(old a, old b) and not shows_hidden(call, old a) { are_alike(a, b) }

  if call is :add_all(name, batch) { return add_to_both(edit a, edit b, name, batch) }
  if call is :frame(elapsed) { return draw_both(edit a, edit b, elapsed) }
  make(edit a, call)
  make(edit b, call)
}

// These two cases are a long search when they're proved along with the others.
fn draw_both(edit a: Viewport, edit b: Viewport, elapsed: Period) {
  claim if are_alike(old a, old b) { are_alike(a, b) }

  _ = hidden_series_change_no_frame(edit a, edit b, elapsed)
}

fn add_to_both(edit a: Viewport, edit b: Viewport, name: Str, batch: [(Moment, F64)]) {
  claim if are_alike(old a, old b) { are_alike(a, b) }

  a.add_all(name, batch) catch _ {}
  b.add_all(name, batch) catch _ {}
}

spec fn are_alike(a: Viewport, b: Viewport) -> Bool {
  differ_only_in_hidden(a, b) and every name: Text { a.is_shown(name) == b.is_shown(name) }
}

spec fn shows_hidden(call: Call, chart: Viewport) -> Bool {
  call is :show(name) | :toggle(name) and not chart.is_shown(name)
}

// Whether a call is the person's own, on this axis.
spec fn steers(call: Call, axis: Axis) -> Bool {
  match call {
    :pan(moved, _) | :zoom(moved, _, _) | :hold(moved) | :follow(moved) => moved == axis
    :set_time_range(_, _) => axis is :time
    :set_value_range(_, _) => axis is :value
    else => false
  }
}

// An axis stays as it is, held or following, until the person next steers it.
fn make_all(edit chart: Viewport, calls: [Call]) {
  claim every axis: Axis {
    if every call in calls { not steers(call, axis) } { stays(axis, old chart, chart) }
  }

  for call in calls { make(edit chart, call) }
}

// A range that's set by hand is returned as it was given, until the person next steers that axis.
pub fn a_time_range_is_the_one_asked_for(
  edit chart: Viewport,
  from: Moment,
  to: Moment,
  calls: [Call],
  elapsed: Period,
) -> Frame {
  claim if from < to and every call in calls { not steers(call, :time) } {
    succeeds and result.time.from == from and result.time.to == to
  }

  chart.set_time_range(from, to)
  make_all(edit chart, calls)
  chart.frame(elapsed)
}

// So is a vertical one, unless it's too thin to draw.
pub fn a_value_range_is_the_one_asked_for(
  edit chart: Viewport,
  low: F64,
  high: F64,
  calls: [Call],
  elapsed: Period,
) -> Frame {
  claim if ValueRange.is_tall_enough(low, high)
      and every call in calls { not steers(call, :value) } {
    succeeds and result.values.low == low and result.values.high == high
  }

  chart.set_value_range(low, high)
  make_all(edit chart, calls)
  chart.frame(elapsed)
}

// Returns the frame before the axis is held, and a later one.
pub fn a_held_axis_stays_where_it_was(
  edit chart: Viewport,
  axis: Axis,
  calls: [Call],
  elapsed: (Period, Period),
) -> (Frame, Frame) {
  claim if every call in calls { not steers(call, axis) } {
    match axis {
      :time => result.1.time == result.0.time
      :value => result.1.values == result.0.values
    }
  }

  before = chart.frame(elapsed.0)
  chart.hold(axis)
  make_all(edit chart, calls)
  (before, chart.frame(elapsed.1))
}

// The frame's own claims say that the same is true once the easing time has passed.
pub fn time_that_is_handed_back_goes_to_the_live_window(
  edit chart: Viewport,
  calls: [Call],
  elapsed: Period,
) -> Frame {
  claim if every call in calls { not steers(call, :time) } {
    result.time_mode is :following and if result.is_settled { chart.is_at_newest(result.time) }
  }

  chart.follow(:time)
  make_all(edit chart, calls)
  chart.frame(elapsed)
}

// Whether a call steers time or takes the chart off the clock.
spec fn breaks_step(call: Call) -> Bool { steers(call, :time) or call is :clear_clock }

fn make_while_live(edit chart: Viewport, call: Call) {
  claim if (old chart).is_live() and not breaks_step(call) and call is not :frame(_) {
    chart.is_live()
  }

  make(edit chart, call)
}

// If a frame is following and ends at the live edge, so does the next, whatever samples, readings
// and windows come between them. Only running into the first Moment can push it later.
pub fn a_view_at_the_live_edge_stays_there(
  edit chart: Viewport,
  calls: [Call],
  elapsed: (Period, Period),
) -> ProofOnly<Bool> {
  claim result

  first = chart.frame(elapsed.0)
  spec start = chart
  for at, call in calls {
    invariant if start.is_live()
        and every earlier in calls[..at] { not breaks_step(earlier) and earlier is not :frame(_) } {
      chart.is_live()
    }

    make_while_live(edit chart, call)
  }

  next = chart.frame(elapsed.1)
  proof_only(
    if first.time_mode is :following
        and start.is_at_live_edge(first.time)
        and (every call in calls { not breaks_step(call) and call is not :frame(_) })
        and start.has_live_window()
        and chart.has_live_window() {
      next.time_mode is :following and (chart.is_at_live_edge(next.time) or next.time.is_earliest())
    }
  )
}

spec fn starts_move(call: Call) -> Bool { breaks_step(call) or call is :set_window(_) }

fn make_in_step(edit chart: Viewport, call: Call) {
  claim if (old chart).is_in_step() and not starts_move(call) {
    chart.is_in_step()
      and chart.time_arrives_in().micros()
        == max((old chart).time_arrives_in().micros() - micros_in(call), 0)
  }

  make(edit chart, call)
}

// Take a frame that's following on the clock. Once the easing time has passed, every frame is the
// live window, at any frame rate and whatever samples and readings come.
pub fn the_view_catches_up_with_the_clock(
  edit chart: Viewport,
  calls: [Call],
  elapsed: (Period, Period),
) -> ProofOnly<Bool> {
  claim result

  first = chart.frame(elapsed.0)
  spec start = chart
  for at, call in calls {
    invariant if start.is_in_step() and every earlier in calls[..at] { not starts_move(earlier) } {
      chart.is_in_step()
        and chart.time_arrives_in().micros()
          <= max(start.settings().ease.micros() - calls[..at].sum(micros_in), 0)
    }

    make_in_step(edit chart, call)
  }

  last = chart.frame(elapsed.1)
  proof_only(
    if first.time_mode is :following
        and start.reading() is not none
        and (every call in calls { not starts_move(call) })
        and calls.sum(micros_in) + elapsed.1.micros() >= start.settings().ease.micros() {
      chart.reading() is not none and chart.is_at_newest(last.time)
    }
  )
}

// Whether a call asks outright for an axis to stop following.
spec fn stops(call: Call, axis: Axis) -> Bool {
  match call {
    :hold(held) => held == axis
    :set_time_range(_, _) => axis is :time
    :set_value_range(_, _) => axis is :value
    else => false
  }
}

spec fn adds(call: Call) -> Bool { call is :add(_, _, _) | :add_all(_, _) }

// These claims would slow the other laws' proofs if they were on `make`.
fn make_while_loading(edit chart: Viewport, call: Call) {
  claim if (old chart).is_empty() and not adds(call) { chart.is_empty() }
  claim every axis: Axis {
    if (old chart).is_loading(axis)
        and not stops(call, axis)
        and ((old chart).is_empty() or call is not :frame(_)) {
      chart.is_loading(axis)
    }
  }

  make(edit chart, call)
}

// Take a new chart through any calls before its samples come, and any more before they're drawn.
// The frame that draws them has each axis following, unless it was held or given a range.
pub fn a_loading_chart_goes_to_its_data(
  options: Options,
  axis: Axis,
  waiting: [Call],
  arriving: [Call],
  elapsed: Period,
) -> Frame {
  claim if (every call in waiting { not stops(call, axis) and not adds(call) })
      and (every call in arriving { not stops(call, axis) and call is not :frame(_) }) {
    match axis {
      :time => result.time_mode is :following
      :value => result.value_mode is :following
    }
  }

  var chart = Viewport(options)
  for at, call in waiting {
    invariant if every earlier in waiting[..at] { not stops(earlier, axis) and not adds(earlier) } {
      chart.is_empty() and chart.is_loading(axis)
    }

    make_while_loading(edit chart, call)
  }

  for at, call in arriving {
    invariant if (every earlier in waiting { not stops(earlier, axis) and not adds(earlier) })
        and (every earlier in arriving[..at] {
          not stops(earlier, axis) and earlier is not :frame(_)
        }) {
      chart.is_loading(axis)
    }

    make_while_loading(edit chart, call)
  }

  chart.frame(elapsed)
}

// Whether a call may put the vertical range somewhere of the person's choosing.
spec fn moves_values(call: Call) -> Bool {
  call is :pan(:value, _) | :zoom(:value, _, _) | :set_value_range(_, _)
}

fn make_within_limits(edit chart: Viewport, call: Call) {
  claim identical(chart.settings(), (old chart).settings())
  claim if (old chart).is_within_limits() and not moves_values(call) { chart.is_within_limits() }

  make(edit chart, call)
}

// Take a new chart through any calls that don't pan, zoom or set the vertical axis. No frame goes
// below the floor or above the ceiling, unless they leave no height for one.
pub fn no_frame_goes_beyond_the_limits(options: Options, calls: [Call], elapsed: Period) -> Frame {
  claim if options.leaves_height() and every call in calls { not moves_values(call) } {
    (if options.floor is some(floor) { result.values.low >= floor })
      and (if options.ceiling is some(ceiling) { result.values.high <= ceiling })
  }

  var chart = Viewport(options)
  for at, call in calls {
    invariant if every earlier in calls[..at] { not moves_values(earlier) } {
      chart.is_within_limits()
    }

    make_within_limits(edit chart, call)
  }

  chart.frame(elapsed)
}

// Whether a call may ask for another vertical range.
spec fn may_rescale(call: Call) -> Bool {
  steers(call, :value) or call is :hide(_) | :toggle(_) | :remove(_)
}

spec fn micros_in(call: Call) -> Int {
  if call is :frame(elapsed) { elapsed.micros() } else { 0 }
}

// Take a frame that's settled, has lively data or starts a move. Until a whole quiet spell has
// passed, every later frame has each value that this one both showed and was heading for.
pub fn room_is_kept_for_a_quiet_spell(
  edit chart: Viewport,
  calls: [Call],
  elapsed: (Period, Period),
  value: F64,
) -> ProofOnly<Bool> {
  claim result

  spec earlier_target = chart.target()
  first = chart.frame(elapsed.0)
  spec start = chart
  for at, call in calls {
    invariant if (every earlier in calls[..at] { not may_rescale(earlier) })
        and start.quiet_for() == 0s
        and calls[..at].sum(micros_in) < start.settings().quiet_spell.micros() {
      keeps_room(start, chart) and chart.quiet_for().micros() <= calls[..at].sum(micros_in)
    }

    make(edit chart, call)
  }

  last = chart.frame(elapsed.1)
  proof_only(
    if start.target() is some(target)
        and (first.is_settled or start.is_lively(target) or earlier_target != target)
        and (every call in calls { not may_rescale(call) })
        and calls.sum(micros_in) + elapsed.1.micros() < start.settings().quiet_spell.micros()
        and first.values.has(value)
        and target.has(value) {
      last.values.has(value)
    }
  )
}

// At any steady frame rate, a chart that's left alone settles within two quiet spells, two easing
// times and three frames. By then a range that was too tall has shrunk.
pub fn the_range_shrinks_in_the_end(edit chart: Viewport, step: Period, count: Size) -> Frame {
  spec options = (old chart).settings()

  claim if step > 0s
      and count * step.micros()
        >= 2 * (options.quiet_spell.micros() + options.ease.micros()) + 3 * step.micros() {
    result.is_settled and (result.value_mode is :inspecting or chart.is_snug(result.values))
  }

  var frame = chart.frame(step)
  spec first_wait = chart.wait(step)
  for drawn in 0..count {
    invariant chart.is_drawn() and chart.wait(step) <= max(first_wait - drawn * step.micros(), 0)

    frame = chart.frame(step)
  }

  frame
}
