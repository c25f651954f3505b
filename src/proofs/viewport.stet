// The vertical axis is steered by the extent from `room_needed`, but `frame` makes its claims about
// the samples themselves. These lemmas go from one to the other, which is a long search in `frame`.

part of viewport

// All that `frame` needs from the lemmas below.
proof fn the_extent_stands_for_the_samples(chart: Viewport) {
  spec in_view = room_needed(chart.shown, chart.time_axis.goal, chart.options)
  spec on_screen = chart.value_axis.range

  claim every range: ValueRange {
    if chart.is_lively(range) {
      in_view is some(needed) and extent_is_lively(needed, range, chart.options)
    }
  } by {
    lively_samples_make_a_lively_extent(chart, range)
  }

  claim every range: ValueRange {
    if chart.has_room(range) { extent_is_inside(in_view, range) }
  } by {
    room_for_the_samples_is_room_for_the_extent(chart, range)
  }

  claim every value: F64 {
    if chart.needs_room_for(value) { in_view is some(needed) and needed.has(chart.counted(value)) }
  } by {
    room_for_the_extent_is_room_for_a_sample(chart, value)
  }

  claim every range: ValueRange {
    if extent_is_inside(in_view, range) {
      chart.has_all_but_spikes(chart.time_axis.goal, range) and chart.leaves_out_few(range)
    }
  } by {
    only_spikes_are_left_out(chart, range)
  }

  claim if in_view is none
      or (in_view is some(needed) and extent_is_snug(needed, on_screen, chart.options)) {
    chart.is_snug(on_screen)
  } by {
    is_snug_around_the_samples(chart, on_screen)
  }

  claim if chart.is_empty() { newest_time(chart.shown) is none and in_view is none } by {
    an_empty_chart_has_nothing_to_follow(chart)
  }
}

// Spikes are judged by the real values, so the next lemmas go by way of the real values that a
// range has room for.
proof fn counting_keeps_samples_inside(chart: Viewport, samples: [Sample], range: ValueRange) {
  require range.low <= chart.options.limits().high and range.high >= chart.options.limits().low

  spec real = range.opened(chart.options.limits())

  claim every sample in samples {
    if real.has(sample.value) { range.has(chart.counted(sample.value)) }
  }

  claim if only_lone_are_beyond(samples, real.low, real.high) {
    only_lone_are_beyond(chart.all_counted(samples), range.low, range.high)
  }

  claim if few_are_beyond(samples, real.low, real.high) {
    few_are_beyond(chart.all_counted(samples), range.low, range.high)
  }

  prove every at, sample in samples {
    (if sample.value >= real.low { chart.all_counted(samples)[at].value >= range.low })
      and (if sample.value <= real.high { chart.all_counted(samples)[at].value <= range.high })
  }
}

proof fn only_spikes_are_left_out(chart: Viewport, range: ValueRange) {
  require extent_is_inside(room_needed(chart.shown, chart.time_axis.goal, chart.options), range)

  claim chart.has_all_but_spikes(chart.time_axis.goal, range)
  claim chart.leaves_out_few(range)

  spec span = chart.time_axis.goal
  spec real = range.opened(chart.options.limits())
  prove extent_is_inside(real_extent(chart.shown, span, chart.options), real)
  prove every _, line in chart.shown {
    only_lone_are_beyond(line.within(span), real.low, real.high)
  }

  prove every _, line in chart.shown {
    every at, sample in line.within(span) {
      real.has(sample.value)
        or (chart.options.spikes is :overflow
          and has_spike_at(at, line, chart.shown, span, chart.options.spike_distance))
    }
  }

  prove every _, line in chart.shown { few_are_beyond(line.within(span), real.low, real.high) }
  if room_needed(chart.shown, span, chart.options) is not none {
    prove every _, line in chart.shown {
      only_lone_are_beyond(chart.all_counted(line.within(span)), range.low, range.high)
        and few_are_beyond(chart.all_counted(line.within(span)), range.low, range.high)
        and every sample in line.within(span) {
          if real.has(sample.value) { range.has(chart.counted(sample.value)) }
        }
    } by {
      counting_keeps_samples_inside(chart, line.within(span), range)
    }
  }
}

proof fn is_snug_around_the_samples(chart: Viewport, range: ValueRange) {
  require if room_needed(chart.shown, chart.time_axis.goal, chart.options) is some(needed) {
    extent_is_snug(needed, range, chart.options)
  }

  claim chart.is_snug(range)
}

proof fn lively_samples_make_a_lively_extent(chart: Viewport, range: ValueRange) {
  require chart.is_lively(range)

  claim room_needed(chart.shown, chart.time_axis.goal, chart.options) is some(needed)
    and extent_is_lively(needed, range, chart.options)

  // Without this, it's a long search.
  prove every value: F64 {
    if chart.needs_room_for(value) {
      room_needed(chart.shown, chart.time_axis.goal, chart.options) is some(needed)
        and needed.has(chart.counted(value))
    }
  } by {
    room_for_the_extent_is_room_for_a_sample(chart, value)
  }
}

proof fn room_for_the_samples_is_room_for_the_extent(chart: Viewport, range: ValueRange) {
  require chart.has_room(range)

  claim extent_is_inside(room_needed(chart.shown, chart.time_axis.goal, chart.options), range)
}

proof fn room_for_the_extent_is_room_for_a_sample(chart: Viewport, value: F64) {
  require chart.needs_room_for(value)

  claim room_needed(chart.shown, chart.time_axis.goal, chart.options) is some(needed)
    and needed.has(chart.counted(value))

  prove real_extent(chart.shown, chart.time_axis.goal, chart.options) is some(real)
    and real.has(value)
}

proof fn an_empty_chart_has_nothing_to_follow(chart: Viewport) {
  require chart.is_empty()

  claim newest_time(chart.shown) is none
  claim room_needed(chart.shown, chart.time_axis.goal, chart.options) is none
}
