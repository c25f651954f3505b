// Decides which samples a chart can do without.
//
// The view only moves when a frame is taken, so this goes by the live window as well. On the clock,
// that ends at the live edge. Off it, it ends at the newest sample which would be shown if the
// series at hand were.

import ./sample_list { Sample, count_at, drops_only_before, keeps_one_before, until }
import ./series { Series }
import ./time_axis { TimeAxis }
import ./time_range { TimeRange }

// Where a chart is in time. There's no live edge while it's off the clock.
pub data Timeline { axis: TimeAxis, live_edge: Moment?, newest_shown: Moment? }

// Where the live window begins. A series with no samples has nothing to keep, so any time will do.
pub spec fn live_start_of(
  samples: [Sample],
  axis: TimeAxis,
  live_edge: Moment?,
  newest_shown: Moment?,
) -> Moment {
  if live_edge is some(edge) { return edge - axis.window }
  last = samples.last() else return axis.range.from
  max(last.time, newest_shown else last.time) - axis.window
}

pub spec fn is_behind(axis: TimeAxis, live_start: Moment) -> Bool {
  axis.mode is :following and axis.range.to < live_start
}

pub spec fn start_of_kept(axis: TimeAxis, live_start: Moment) -> Moment {
  if is_behind(axis, live_start) { live_start } else { min(axis.range.from, live_start) }
}

// What `Viewport.forget_before` claims, for one series.
spec fn forgets(before: Series, after: Series, cutoff: Moment, timeline: Timeline) -> Bool {
  axis = timeline.axis
  live_start = live_start_of(before.samples(), axis, timeline.live_edge, timeline.newest_shown)
  start = start_of_kept(axis, live_start)
  limit = min(cutoff, start)
  (is_behind(axis, live_start) or identical(after.across(axis.range), before.across(axis.range)))
    and ((axis.mode is :inspecting and timeline.live_edge is none)
      or keeps_one_before(before.samples(), after.samples(), start))
    and drops_only_before(before.samples(), after.samples(), limit)
    and drops_only_before(before.unseen(), after.unseen(), limit)
    and (every time: Moment {
      count_at(after.unseen(), time)
        == min(count_at(before.unseen(), time), count_at(after.samples(), time))
    })
    and (every i in 1..after.samples().size { after.samples()[i].time >= limit })
    and after.is_lean()
}

pub fn forget_all_before(edit all: Map<Text, Series>, cutoff: Moment, timeline: Timeline) {
  claim every name: Text {
    all.has(name) == (old all).has(name)
      and if all.get(name) is some(now) and (old all).get(name) is some(before) {
        forgets(before, now, cutoff, timeline)
      }
  }

  for _, edit series in all { drop_unneeded(edit series, cutoff, timeline) }
}

fn drop_unneeded(edit series: Series, cutoff: Moment, timeline: Timeline) {
  claim forgets(old series, series, cutoff, timeline)

  if timeline.live_window_of(series) is some(live) {
    // A view that's held may start later than the live window, which still mustn't lose a sample.
    series.drop_before(min(cutoff, live.from), timeline.drawn_from(live))
  }

  series.trim()
}

// Returns none for a series with no samples.
fn Timeline.live_window_of(self, series: Series) -> TimeRange? {
  last = try series.samples().last()?.time
  TimeRange.ending_at(@live_edge else max(last, @newest_shown else last), @axis.window)
}

// Returns the earliest time from which a line has to stay whole. That's the start of the view or of
// the live window, whichever is earlier, unless one of them doesn't count.
fn Timeline.drawn_from(self, live: TimeRange) -> Moment {
  view = @axis.range
  match @axis.mode {
    // Only on the clock does a held view need the sample before the live window, to say since when
    // a series is stale.
    :inspecting if @live_edge is none => view.from
    // This view has been left behind, and keeping it would let a chart that isn't drawn grow.
    :following if view.to < live.from => live.from
    else => min(view.from, live.from)
  }
}

pub fn forget_all_after(edit all: Map<Text, Series>, cutoff: Moment) {
  claim every name: Text {
    all.has(name) == (old all).has(name)
      and if all.get(name) is some(now) and (old all).get(name) is some(before) {
        identical(now.samples(), until(before.samples(), cutoff))
          and identical(now.unseen(), until(before.unseen(), cutoff))
      }
  }

  for _, edit series in all { series.drop_after(cutoff) }
}
