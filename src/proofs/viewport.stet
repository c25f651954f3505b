// The vertical axis is steered by the extent from `room_needed`, but `frame` makes its claims about
// the samples themselves. These lemmas go from one to the other, which is a long search in `frame`.

part of viewport

proof fn the_real_extent_is_in_reach(chart: Viewport, range: ValueRange) {
  require extent_is_inside(room_needed(chart.shown, chart.time_axis.goal, chart.options), range)

  claim extent_is_inside(
    real_extent(chart.shown, chart.time_axis.goal, chart.options),
    chart.reach_of(range),
  )
}

proof fn only_spikes_are_left_out(chart: Viewport, range: ValueRange) {
  require if room_needed(chart.shown, chart.time_axis.goal, chart.options) is some(needed) {
    needed.is_inside(range)
  }

  claim chart.has_all_but_spikes(chart.time_axis.goal, range)

  the_real_extent_is_in_reach(chart, range)
}

proof fn few_are_left_out(chart: Viewport, range: ValueRange) {
  require extent_is_inside(room_needed(chart.shown, chart.time_axis.goal, chart.options), range)

  claim leaves_out_few(chart.shown, chart.time_axis.goal, chart.reach_of(range))

  the_real_extent_is_in_reach(chart, range)
}

proof fn is_snug_around_the_samples(chart: Viewport, range: ValueRange) {
  require if room_needed(chart.shown, chart.time_axis.goal, chart.options) is some(needed) {
    extent_is_snug(needed, range, chart.options)
  }

  claim chart.is_snug(range)
}

proof fn lively_samples_make_a_lively_extent(chart: Viewport, range: ValueRange) {
  require chart.is_lively(range)

  claim room_needed(chart.shown, chart.time_axis.goal, chart.options) is some(needed)
    and extent_is_lively(needed, range, chart.options)

  // Without this, it's a long search.
  prove every value: F64 {
    if chart.needs_room_for(value) {
      room_needed(chart.shown, chart.time_axis.goal, chart.options) is some(needed)
        and needed.has(chart.counted(value))
    }
  } by {
    room_for_the_extent_is_room_for_a_sample(chart, value)
  }
}

proof fn room_for_the_samples_is_room_for_the_extent(chart: Viewport, range: ValueRange) {
  require chart.has_room(range)

  claim extent_is_inside(room_needed(chart.shown, chart.time_axis.goal, chart.options), range)
}

proof fn room_for_the_extent_is_room_for_a_sample(chart: Viewport, value: F64) {
  require chart.needs_room_for(value)

  claim room_needed(chart.shown, chart.time_axis.goal, chart.options) is some(needed)
    and needed.has(chart.counted(value))

  prove real_extent(chart.shown, chart.time_axis.goal, chart.options) is some(real)
    and real.has(value)
}

proof fn an_empty_chart_has_nothing_to_follow(chart: Viewport) {
  require chart.is_empty()

  claim newest_time(chart.shown) is none
  claim room_needed(chart.shown, chart.time_axis.goal, chart.options) is none
}
