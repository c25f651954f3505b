// Laws about more than one call. This file is only here for its proofs.

import ./src/overflow { reports }
import ./viewport { Axis, Finite, Frame, Period, Sample, Viewport, Width, differ_only_in_hidden }

// Each call that can change a viewport.
pub type Call =
  | add(Text, Moment, F64)
  | add_all(Text, List<(Moment, F64)>)
  | forget_before(Moment)
  | forget_after(Moment)
  | remove(Text)
  | frame(Period)
  | hide(Text)
  | show(Text)
  | toggle(Text)
  | pan(Axis, F64)
  | zoom(Axis, F64, F64)
  | set_time_range(Moment, Moment)
  | set_value_range(F64, F64)
  | hold(Axis)
  | follow(Axis)
  | set_window(Width)

// Makes a call, and carries on if it's refused.
inline fn make(edit chart: Viewport, call: Call) {
  claim every name: Text {
    every sample: Sample {
      if stores(old chart, name, sample) and not may_drop(call, name, sample.time) {
        stores(chart, name, sample)
      }
    }
  }

  match call {
    :add(name, time, value) => chart.add(name, time, value) catch _ {}
    :add_all(name, batch) => chart.add_all(name, batch) catch _ {}
    :forget_before(cutoff) => chart.forget_before(cutoff)
    :forget_after(cutoff) => chart.forget_after(cutoff)
    :remove(name) => chart.remove(name)
    :frame(elapsed) => _ = chart.frame(elapsed)
    :hide(name) => chart.hide(name)
    :show(name) => chart.show(name)
    :toggle(name) => chart.toggle(name)
    :pan(axis, fraction) => chart.pan(axis, fraction) catch _ {}
    :zoom(axis, factor, anchor) => chart.zoom(axis, factor, anchor) catch _ {}
    :set_time_range(from, to) => chart.set_time_range(from, to) catch _ {}
    :set_value_range(low, high) => chart.set_value_range(low, high) catch _ {}
    :hold(axis) => chart.hold(axis)
    :follow(axis) => chart.follow(axis)
    :set_window(window) => chart.set_window(window)
  }
}

spec fn stores(chart: Viewport, name: Str, sample: Sample) -> Bool {
  any stored in chart.samples_of(name) { identical(stored, sample) }
}

// Whether a call asks for a series' samples at this time to be dropped.
spec fn may_drop(call: Call, name: Str, time: Moment) -> Bool {
  match call {
    :forget_before(cutoff) => time < cutoff
    :forget_after(cutoff) => time > cutoff
    :remove(removed) => removed == name
    else => false
  }
}

// Whatever happens after a sample is added, a frame that spans its time shows it or marks it,
// unless the caller has hidden it or asked for it to be dropped.
pub fn no_sample_goes_missing(
  edit chart: Viewport,
  name: Str,
  sample: Sample,
  calls: [Call],
  elapsed: Period,
) -> Frame {
  claim if (every call in calls { not may_drop(call, name, sample.time) })
      and chart.is_shown(name)
      and result.time.has(sample.time) {
    result.values.has(sample.value)
      or any marker in result.overflow { reports(marker, name, sample, result.values) }
  }

  chart.add(name, sample.time, sample.value) catch _ { panic("a sample's value is finite") }
  for at, call in calls {
    invariant if every earlier in calls[..at] { not may_drop(earlier, name, sample.time) } {
      stores(chart, name, sample)
    }

    make(edit chart, call)
  }

  chart.frame(elapsed)
}

// Whatever their hidden series hold, two viewports give the same frame, with the same markers and
// unseen count, and go on being alike.
pub fn hidden_series_change_no_frame(edit a: Viewport, edit b: Viewport, elapsed: Period) -> Bool {
  claim if differ_only_in_hidden(old a, old b) { result and differ_only_in_hidden(a, b) }

  first = a.frame(elapsed)
  second = b.frame(elapsed)
  first == second
}

// They go on being alike through any other calls too, until a hidden series is shown.
pub fn hidden_series_change_no_call(edit a: Viewport, edit b: Viewport, call: Call) {
  claim if differ_only_in_hidden(old a, old b)
      and (every name: Text { (old a).is_shown(name) == (old b).is_shown(name) })
      and not shows_hidden(call, old a) {
    differ_only_in_hidden(a, b) and every name: Text { a.is_shown(name) == b.is_shown(name) }
  } by {
    cases call
  }

  make(edit a, call)
  make(edit b, call)
}

spec fn shows_hidden(call: Call, chart: Viewport) -> Bool {
  call is :show(name) | :toggle(name) and not chart.is_shown(name)
}
