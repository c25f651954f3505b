// Steers the visible range of a streaming chart.
//
// Give a Viewport samples as they arrive, and call `frame` each time that you draw.

pub module

must only panic explicitly

part src/terms, src/frame_promises, src/proofs/viewport

import ./src/all_series { count_unseen, mark_all_seen, newest_time }
import ./src/extent { Extent, extent_within, is_in_view }
import ./src/finite
import ./src/forgetting {
  Timeline, forget_all_after, forget_all_before, is_behind, live_start_of, start_of_kept,
}
import ./src/mode
import ./src/options
import ./src/overflow { accounts_for, overflow_within }
import ./src/sample_list {
  beyond, count_at, drops_only_before, is_newest_until, keeps_one_before, until,
}
import ./src/scale { extent_is_inside, extent_is_lively, extent_is_snug, runs_on }
import ./src/series { Series }
import ./src/spikes {
  extent_without_spikes, few_are_beyond, has_spike_at, is_ordinary, only_lone_are_beyond,
}
import ./src/stale { stale_at }
import ./src/time_axis { TimeAxis }
import ./src/time_range
import ./src/value_axis { ValueAxis }
import ./src/value_range

pub type Mode = mode.Mode
pub type Options = options.Options
pub type Overflow = overflow.Overflow
pub type Sample = sample_list.Sample
pub type Side = overflow.Side
pub type Spikes = options.Spikes
pub type Stale = stale.Stale
pub type TimeRange = time_range.TimeRange
pub type ValueRange = value_range.ValueRange

// Numbers and durations with limits.
pub type Amount = options.Amount
pub type Finite = finite.Finite
pub type Margin = options.Margin
pub type Period = options.Period
pub type Share = options.Share
pub type Width = time_range.Width

pub type Axis = time | value

// What to draw.
pub data Frame {
  time: TimeRange,
  values: ValueRange,
  time_mode: Mode,
  value_mode: Mode,
  // The samples in `time` that are outside `values`.
  overflow: List<Overflow>,
  // How many of the shown series' samples no frame's right edge has reached since they arrived.
  // It's 0 while the time axis is following.
  unseen: Int,
  // The shown series that are stale, in order of name. It's empty while the chart is off the clock.
  stale: List<Stale> = [],
  // Whether later frames will be the same as this one, until the next sample, reading or gesture.
  is_settled: Bool,
}

// Why a call was refused. A refused call changes nothing.
pub type Problem = not_finite | zoom_not_positive | empty_range

Problem is Shown {
  fn text(self) -> Text {
    match self {
      :not_finite => "the number is infinite or NaN"
      :zoom_not_positive => "a zoom factor has to be more than 0"
      :empty_range => "a range has to end after it starts"
    }
  }
}

pub type Viewport {
  options: Options,
  // Hidden series are kept apart, so that the code which steers the axes is never given them.
  shown: Map<Text, Series>,
  hidden: Map<Text, Series>,
  // The latest reading, or none while the chart is off the clock.
  clock: Moment?,
  time_axis: TimeAxis,
  value_axis: ValueAxis,
}
  claim every name, _ in @hidden { not @shown.has(name) }
  claim @time_axis.glide.left <= @options.ease and @value_axis.glide.left <= @options.ease
  claim @value_axis.scale.suits(@options)

  // Only the person's own gestures move or release an axis that they've set.
  claim every pub method except [pan, zoom, set_time_range, set_value_range, follow] {
    keeps_held(:time, old self, self) and keeps_held(:value, old self, self)
  }

  // Only a gesture stops an axis from following.
  claim every pub method except [pan, zoom, set_time_range, set_value_range, hold, follow] {
    stays(:time, old self, self) and stays(:value, old self, self)
  }

  // Only the person's own gestures take the vertical range beyond the limits.
  claim every pub method except [pan, zoom, set_value_range] {
    if (old self).is_within_limits() { @is_within_limits() }
  }

  // Only a frame or a set range replaces a placeholder, and nothing brings one back.
  claim every pub method except [frame, set_time_range, set_value_range] {
    every axis: Axis { @has_placeholder(axis) == (old self).has_placeholder(axis) }
  }

  // Adding and forgetting leave the vertical axis to the next frame.
  claim every pub method except [
    frame,
    pan,
    zoom,
    set_value_range,
    hold,
    follow,
    hide,
    toggle,
    remove,
  ] { identical(@value_axis, (old self).value_axis) }

  // The settings stay as the caller chose them.
  claim every pub method { identical(@options, (old self).options) }
  claim every pub method except [set_window] { @time_axis.window == (old self).time_axis.window }

  // Only the caller moves the clock, and a frame's elapsed time doesn't.
  claim every pub method except [set_clock, clear_clock] { @clock == (old self).clock }

  // No frame, gesture or legend click changes what any series holds.
  claim every pub method except [add, add_all, forget_before, forget_after, remove] {
    every name: Text { identical(@samples_of(name), (old self).samples_of(name)) }
  }

  // Only the legend and `remove` change which series are shown.
  claim every pub method except [hide, show, toggle, remove] {
    every name: Text { @is_shown(name) == (old self).is_shown(name) }
  }

  // Short of being added again, a sample that has been seen is never unseen.
  claim every pub method except [add, add_all] {
    every name: Text {
      every sample: Sample {
        @unseen_of(name).count_of(sample) <= (old self).unseen_of(name).count_of(sample)
      }
    }
  }

  // Only a frame sees a sample, so no gesture or legend click changes which ones are unseen.
  claim every pub method except [frame, add, add_all, forget_before, forget_after, remove] {
    every name: Text { identical(@unseen_of(name), (old self).unseen_of(name)) }
  }

pub fn Viewport.new(options: Options = Options {}) -> Viewport {
  claim identical(result.options, options) and result.time_axis.window == options.window
  claim result.time_axis.mode is :following and result.value_axis.mode is :following
  claim result.reading() is none and result.is_within_limits()
  claim result.is_empty() and every axis: Axis { result.has_placeholder(axis) }

  Viewport {
    options,
    shown: Map(),
    hidden: Map(),
    clock: none,
    time_axis: TimeAxis(options.window),
    value_axis: ValueAxis(options.limits()),
  }
}

// Adds a sample to the named series, which is created if it's new. Samples may come in any order.
pub fn Viewport.add(edit self, name: Str, time: Moment, value: F64) fails Problem {
  claim fails == not value.is_finite()
  claim if succeeds {
    is_permutation(@samples_of(name), (old self).samples_of(name) + [Sample { time, value }])
      and is_permutation(@unseen_of(name), (old self).unseen_of(name) + [Sample { time, value }])
  }

  claim keeps_others(name, old self, self)
  claim if fails { identical(self, old self) }
  claim if not (old self).is_shown(name) { differ_only_in_hidden(self, old self) }

  if not value.is_finite() { fail :not_finite }
  edit home = if @is_shown(name) { @shown } else { @hidden }
  home.get_or_insert(name, Series()).add(Sample { time, value })
}

// Adds a batch of times and values, or none of them if any value is refused. For samples that
// land among those that the series holds, this is much faster than adding one at a time.
pub fn Viewport.add_all(edit self, name: Str, batch: [(Moment, F64)]) fails Problem {
  claim fails == batch.any(((_, value)) => not value.is_finite())
  claim if succeeds {
    is_permutation(@samples_of(name), (old self).samples_of(name) + samples_in(batch))
      and is_permutation(@unseen_of(name), (old self).unseen_of(name) + samples_in(batch))
  }

  claim keeps_others(name, old self, self)
  claim if fails { identical(self, old self) }
  claim if not (old self).is_shown(name) { differ_only_in_hidden(self, old self) }

  samples = batch.map(((time, value)) => Sample {
    time,
    value: Finite.of(value) else fail Problem.not_finite,
  })

  prove identical(samples, samples_in(batch))
  edit home = if @is_shown(name) { @shown } else { @hidden }
  home.get_or_insert(name, Series()).add_all(samples)
}

// Frees the samples before a time. It keeps the live window, which ends at the live edge or,
// off the clock, at the newest shown sample. It also keeps all from the view onward, unless the
// view is following and the live window has left it behind.
pub fn Viewport.forget_before(edit self, cutoff: Moment) {
  // All that's drawn stays as it is, unless it's left behind, and so does all from the cutoff on.
  claim every name: Text {
    (old self).is_left_behind(name) or identical(@line(name), (old self).line(name))
  }

  claim every name: Text {
    drops_only_before(
      (old self).samples_of(name),
      @samples_of(name),
      min(cutoff, (old self).kept_from(name)),
    )
      and drops_only_before(
        (old self).unseen_of(name),
        @unseen_of(name),
        min(cutoff, (old self).kept_from(name)),
      )
  }

  // No sample is taken from a view that's held, or from the live window.
  claim every name: Text {
    every sample in (old self).samples_of(name) {
      if (@time_axis.mode is :inspecting and @time_axis.range.has(sample.time))
          or sample.time >= (old self).live_start(name) {
        any kept in @samples_of(name) { identical(kept, sample) }
      }
    }
  }

  // While time is following or the chart is on the clock, a line across the live window keeps the
  // sample that it starts at.
  claim every name: Text {
    if @time_axis.mode is :following or @clock is not none {
      keeps_one_before((old self).samples_of(name), @samples_of(name), (old self).kept_from(name))
    }
  }

  // No series becomes stale, stops being stale, or is stale since another time. That goes for later
  // readings too, and for a hidden series once it's shown.
  claim every name: Text {
    every since: Moment {
      @is_stale_since(name, since) == (old self).is_stale_since(name, since)
    }
  }

  claim every name: Text {
    every since: Moment {
      every later: Moment {
        if @clock is some(now) and later >= now {
          is_newest_until(@samples_of(name), since, later)
            == is_newest_until((old self).samples_of(name), since, later)
        }
      }
    }
  }

  // An unseen sample stops counting just when it's dropped.
  claim every name: Text {
    every time: Moment {
      count_at(@unseen_of(name), time)
        == min(count_at((old self).unseen_of(name), time), count_at(@samples_of(name), time))
    }
  }

  // The rest is freed, apart from the sample that a line starts at.
  claim every name: Text {
    every i in 1..@samples_of(name).size {
      @samples_of(name)[i].time >= min(cutoff, (old self).kept_from(name))
    }
  }

  // While time is following, that bounds each series, however long ago the last frame was.
  claim if @time_axis.mode is :following {
    every name: Text { @has_only_recent(name, cutoff) }
  }

  // What's been dropped or seen doesn't go on taking up memory.
  claim every name: Text { @is_lean(name) }

  timeline = Timeline {
    axis: @time_axis,
    live_edge: @live_edge(),
    newest_shown: newest_time(@shown),
  }

  forget_all_before(edit @shown, cutoff, timeline)
  forget_all_before(edit @hidden, cutoff, timeline)
}

// Drops the samples after a time, to rewind a replay or to undo a timestamp that was far too late.
pub fn Viewport.forget_after(edit self, cutoff: Moment) {
  claim every name: Text {
    identical(@samples_of(name), until((old self).samples_of(name), cutoff))
      and identical(@unseen_of(name), until((old self).unseen_of(name), cutoff))
  }

  forget_all_after(edit @shown, cutoff)
  forget_all_after(edit @hidden, cutoff)
}

// Drops a series with its samples, and forgets whether it was hidden.
pub fn Viewport.remove(edit self, name: Str) {
  claim @samples_of(name).is_empty() and @unseen_of(name).is_empty() and @is_shown(name)
  claim keeps_others(name, old self, self)
  claim if not (old self).is_shown(name) { differ_only_in_hidden(self, old self) }
  claim if (old @shown).has(name) { @target() is none }

  @hide(name)
  @hidden.swap_remove(name)
}

// Tells the chart what time it is, which puts it on the clock. From the next frame, a time axis
// that's following scrolls with these readings and not with the samples. A reading that's earlier
// than the clock is ignored.
pub fn Viewport.set_clock(edit self, now: Moment) {
  claim @clock == if old @clock is some(before) and now < before { before } else { now }
  claim identical(self, Viewport { ..old self, clock: @clock })

  @clock = max(now, @clock else now)
}

// Takes the chart off the clock, so that it follows the samples again. The next reading can be of
// any time.
pub fn Viewport.clear_clock(edit self) {
  claim @clock is none and keeps_ranges(old self, self)

  @clock = none
  @time_axis.leave_clock()
}

fn Viewport.live_edge(self) -> Moment? { (try @clock) - @options.delay }

// Brings the axes up to date, and returns what to draw. `elapsed` is the time since the last frame.
// Its claims are spelled out in src/frame_promises.stet, in this order.
pub fn Viewport.frame(edit self, elapsed: Period) -> Frame {
  // Both axes.
  claim loses_no_sample(self, result)
  claim shows_the_axes(self, result)
  claim ends_its_moves(self, result, elapsed)
  claim replaces_placeholders(old self, self, result)

  // Time.
  claim reaches_the_live_window(self, result)
  claim stays_at_the_live_edge(old self, self, result)
  claim keeps_in_step(old self, self, result, elapsed)

  // Room for the data, and the limits.
  claim makes_room(self, result)
  claim reaches_the_target(self, result)
  claim fits_the_data(self, result, elapsed)
  claim respects_the_limits(self, result)

  // The quiet spell, and settling.
  claim waits_to_shrink(old self, self, elapsed)
  claim times_the_spell(old self, self, elapsed)
  claim runs_on_while_empty(old self, self, elapsed)
  claim settles_only_when_snug(self, result)
  claim nears_settling(old self, self, result, elapsed)

  // Unseen samples and stale series.
  claim counts_the_unseen(old self, self, result)
  claim lists_the_stale(self, result)

  @time_axis.advance(@live_edge(), newest_time(@shown), elapsed, @options.ease)
  time = @time_axis.range
  mark_all_seen(edit @shown, time.to)
  mark_all_seen(edit @hidden, time.to)

  // Scaling for where the view is heading makes room for a sample as it scrolls in, and ignores
  // whatever flies past on a long move.
  @value_axis.advance(room_needed(@shown, @time_axis.goal, @options), elapsed, @options)
  values = @value_axis.range
  proof the_extent_stands_for_the_samples(self)

  Frame {
    time,
    values,
    time_mode: @time_axis.mode,
    value_mode: @value_axis.mode,
    overflow: overflow_within(@shown, time, values),
    unseen: if @time_axis.mode is :inspecting { count_unseen(@shown) } else { 0 },
    stale: if @clock is some(now) { stale_at(@shown, now, @options.stale_limit) } else { [] },
    is_settled: @time_axis.is_settled() and @value_axis.is_settled(),
  }
}

// Spikes are judged by the real values, and only then does what's left count as within the limits.
fn room_needed(shown: Map<Text, Series>, span: TimeRange, settings: Options) -> Extent? {
  claim extent_is_inside(result, settings.limits())

  real_extent(shown, span, settings)?.clamped(settings.limits())
}

fn real_extent(shown: Map<Text, Series>, span: TimeRange, settings: Options) -> Extent? {
  match settings.spikes {
    :fit => extent_within(shown, span)
    :overflow => extent_without_spikes(shown, span, settings.spike_distance)
  }
}

// Returns the samples to draw for a series, oldest first. They include the nearest one beyond each
// side of the view, so that the line reaches the edges. A hidden series has none.
pub fn Viewport.line(self, name: Str) -> [Sample] {
  claim if not @is_shown(name) { result.is_empty() }
  claim every sample in @samples_of(name) {
    if @is_shown(name) and @time_axis.range.has(sample.time) {
      any drawn in result { identical(drawn, sample) }
    }
  }

  found = @shown.get(name) else return []
  found.across(@time_axis.range)
}

// A series is shown unless it has been hidden, which can be done before its first sample.
pub fn Viewport.is_shown(self, name: Str) -> Bool { not @hidden.has(name) }

// Hides a series, which goes on collecting samples. The vertical range doesn't wait for a quiet
// spell to give up the room that the series took.
pub fn Viewport.hide(edit self, name: Str) {
  claim not @is_shown(name) and keeps_others(name, old self, self)
  claim if not (old self).is_shown(name) { identical(self, old self) }
  claim if (old @shown).has(name) { @target() is none }

  if @shown.swap_remove(name) is some(found) {
    @hidden[name] = found
    @value_axis.refit()
  } else if @is_shown(name) {
    @hidden[name] = Series()
  }
}

pub fn Viewport.show(edit self, name: Str) {
  claim @is_shown(name) and keeps_others(name, old self, self)

  if @hidden.swap_remove(name) is some(found) { @shown[name] = found }
}

// Does what a click on the legend does.
pub fn Viewport.toggle(edit self, name: Str) {
  claim @is_shown(name) != (old self).is_shown(name) and keeps_others(name, old self, self)

  // A click that hides a series discards the range, and one that shows it gives up no room.
  claim if (old @shown).has(name) { @target() is none }
  claim if @is_shown(name) { identical(@value_axis, old @value_axis) }

  if @is_shown(name) { @hide(name) } else { @show(name) }
}

// Gestures act at once, on the ranges of the last frame, and leave their axis inspecting. But a pan
// or a zoom does nothing to an axis that's following and has yet to show any data.

// Moves an axis later or higher by a fraction of its length. A fraction of 0 does nothing, so a
// sideways drag can be passed to both axes.
pub fn Viewport.pan(edit self, axis: Axis, fraction: F64) fails Problem {
  spec is_ignored = fraction == 0.0 or (old self).is_loading(axis)

  claim fails == not fraction.is_finite()
  claim if succeeds and not is_ignored { holds_only(axis, old self, self) }
  claim if fails or is_ignored { identical(self, old self) }

  if not fraction.is_finite() { fail :not_finite }
  if fraction == 0.0 or not @takes_gestures(axis) { return }
  match axis {
    :time => @time_axis.hold(@time_axis.range.panned(fraction))
    :value => @value_axis.hold(@value_axis.range.panned(fraction))
  }
}

// Zooms in if the factor is more than 1, and out if it's less. The anchor is the point that stays
// still, from 0 at the left or bottom to 1 at the right or top. A factor of 1 does nothing.
pub fn Viewport.zoom(edit self, axis: Axis, factor: F64, anchor: F64 = 0.5) fails Problem {
  spec is_ignored = factor == 1.0 or (old self).is_loading(axis)

  claim succeeds == (factor.is_finite() and factor > 0.0 and anchor.is_finite())
  claim if succeeds and not is_ignored { holds_only(axis, old self, self) }
  claim if fails or is_ignored { identical(self, old self) }

  if not factor.is_finite() or not anchor.is_finite() { fail :not_finite }
  if factor <= 0.0 { fail :zoom_not_positive }
  if factor == 1.0 or not @takes_gestures(axis) { return }
  match axis {
    :time => @time_axis.hold(@time_axis.range.zoomed(factor, anchor))
    :value => @value_axis.hold(@value_axis.range.zoomed(factor, anchor))
  }
}

// An axis that's waiting for its first data has nothing to study, and a stray scroll mustn't stop
// it from going to that data.
fn Viewport.takes_gestures(self, axis: Axis) -> Bool {
  match axis {
    :time => @time_axis.is_placed or @time_axis.mode is :inspecting
    :value => @value_axis.is_placed or @value_axis.mode is :inspecting
  }
}

pub fn Viewport.set_time_range(edit self, from: Moment, to: Moment) fails Problem {
  claim succeeds == (from < to)
  claim if succeeds {
    holds_only(:time, old self, self) and not @has_placeholder(:time)
  }

  claim if succeeds { @time_axis.range.from == from and @time_axis.range.to == to }
  claim if fails { identical(self, old self) }

  @time_axis.set(TimeRange.of(from, to) else fail :empty_range)
}

pub fn Viewport.set_value_range(edit self, low: F64, high: F64) fails Problem {
  claim succeeds == (low < high and low.is_finite() and high.is_finite())
  claim if succeeds {
    holds_only(:value, old self, self) and not @has_placeholder(:value)
  }

  claim if succeeds { @value_axis.range.has(low) and @value_axis.range.has(high) }
  claim if ValueRange.is_tall_enough(low, high) {
    @value_axis.range.low == low and @value_axis.range.high == high
  }

  claim if fails { identical(self, old self) }

  if not low.is_finite() or not high.is_finite() { fail :not_finite }
  if low >= high { fail :empty_range }
  @value_axis.set(ValueRange.covering(low, high))
}

// Stops an axis where it is, as a pause button does.
pub fn Viewport.hold(edit self, axis: Axis) {
  claim holds_only(axis, old self, self) and keeps_ranges(old self, self)

  match axis {
    :time => @time_axis.hold(@time_axis.range)
    :value => @value_axis.hold(@value_axis.range)
  }
}

// Hands an axis back to the data. It eases there over the next frames, unless it has yet to leave
// the placeholder that it started with.
pub fn Viewport.follow(edit self, axis: Axis) {
  claim keeps_ranges(old self, self)
  claim match axis {
    :time => @time_axis.mode is :following and identical(@value_axis, old @value_axis)
    :value => @value_axis.mode is :following and identical(@time_axis, old @time_axis)
  }

  match axis {
    :time => @time_axis.follow()
    :value => @value_axis.follow()
  }
}

// Changes how much time is in view while the time axis is following.
pub fn Viewport.set_window(edit self, window: Width) {
  claim @time_axis.window == window

  @time_axis.set_window(window)
}
