// Leaves lone spikes out of the scaling.
//
// The median of three samples in a row ignores one wild value but not two, so the medians give the
// bulk of the data. Whatever is far beyond that bulk has no neighbor out there with it.

import ./extent { Extent, has_value, include, is_in_view }
import ./series { Finite, Sample, Series }
import ./time_range { TimeRange }
import ./value_range { ValueRange }

// With fewer samples than this in view, a series has no bulk to tell a spike from.
const fewest_to_judge = 5

// Whether each sample in the span that's outside the range is both lone and far from the rest.
pub spec fn only_spikes_overflow(
  all: Map<Text, Series>,
  span: TimeRange,
  range: ValueRange,
  distance: F64,
) -> Bool {
  every _, series in all {
    only_lone_are_beyond(series.within(span), range.low, range.high)
      and every sample in series.within(span) {
        range.has(sample.value) or is_spike(sample.value, all, span, distance)
      }
  }
}

// Whether the only samples beyond these edges are lone ones. That takes a series with five in view,
// and no other beyond the same edge within two places.
spec fn only_lone_are_beyond(samples: [Sample], low: F64, high: F64) -> Bool {
  if samples.size < 5 {
    return every sample in samples { low <= sample.value <= high }
  }

  every j in 0..samples.size {
    every i in max(j - 2, 0)..j {
      (samples[i].value <= high or samples[j].value <= high)
        and (samples[i].value >= low or samples[j].value >= low)
    }
  }
}

// Whether at most two of any eleven samples in a row that a series has in the span are outside the
// range.
pub spec fn leaves_out_few(all: Map<Text, Series>, span: TimeRange, range: ValueRange) -> Bool {
  every _, series in all { few_are_beyond(series.within(span), range.low, range.high) }
}

spec fn few_are_beyond(samples: [Sample], low: F64, high: F64) -> Bool {
  every k in 0..samples.size {
    every j in 0..k {
      every i in max(k - 10, 0)..j {
        low <= samples[i].value <= high
          or low <= samples[j].value <= high
          or low <= samples[k].value <= high
      }
    }
  }
}

// Whether a value is more than `distance` times the bulk's height beyond it. `bulk_within` claims
// that the bulk has all but lone samples.
pub spec fn is_spike(value: F64, all: Map<Text, Series>, span: TimeRange, distance: F64) -> Bool {
  bulk_within(all, span) is some(bulk) and is_far(value, bulk, distance)
}

spec fn is_far(value: F64, bulk: Extent, distance: F64) -> Bool {
  reach = (bulk.high / 2.0 - bulk.low / 2.0) * distance * 2.0
  not (bulk.low <= value <= bulk.high or bulk.low - reach <= value <= bulk.high + reach)
}

spec fn has_all_but_lone(extent: Extent?, samples: [Sample]) -> Bool {
  found = extent else return samples.size == 0
  only_lone_are_beyond(samples, found.low, found.high)
}

// Returns the extent of the samples in the span that aren't spikes, or none if the span is empty.
pub fn extent_without_spikes(all: Map<Text, Series>, span: TimeRange, distance: F64) -> Extent? {
  claim every _, series in all { has_all_but_lone(result, series.within(span)) }
  claim every _, series in all {
    every sample in series.within(span) {
      result is some(extent)
        and (extent.has(sample.value) or is_spike(sample.value, all, span, distance))
    }
  }

  claim if result is some(extent) {
    is_in_view(extent.low, all, span)
      and not is_spike(extent.low, all, span, distance)
      and is_in_view(extent.high, all, span)
      and not is_spike(extent.high, all, span, distance)
  }

  bulk = try bulk_within(all, span)
  var extent = bulk
  for _, series in all {
    extent = with_near(extent, series.within(span), bulk, distance)
  }

  extent
}

// Returns the extent, grown to take in the samples that aren't far from the bulk.
fn with_near(start: Extent, samples: [Sample], bulk: Extent, distance: F64) -> Extent {
  proved require start.covers(bulk)

  claim result.covers(start)
  claim every sample in samples {
    result.has(sample.value) or is_far(sample.value, bulk, distance)
  }

  claim result.low == start.low
    or (has_value(samples, result.low) and not is_far(result.low, bulk, distance))
  claim result.high == start.high
    or (has_value(samples, result.high) and not is_far(result.high, bulk, distance))

  reach = bulk.half_height() * distance * 2.0
  var extent = start
  for sample in samples {
    if bulk.low - reach <= sample.value <= bulk.high + reach {
      extent = extent.joined(Extent.of(sample.value))
    }
  }

  extent
}

fn bulk_within(all: Map<Text, Series>, span: TimeRange) -> Extent? {
  claim every _, series in all { has_all_but_lone(result, series.within(span)) }
  claim if result is some(found) {
    is_in_view(found.low, all, span) and is_in_view(found.high, all, span)
  }

  var bulk: Extent? = none
  for _, series in all { include_bulk(edit bulk, series.within(span)) }
  bulk
}

fn include_bulk(edit bulk: Extent?, samples: [Sample]) {
  claim has_all_but_lone(bulk, samples)
  claim if old bulk is some(before) { bulk is some(after) and after.covers(before) }
  claim if bulk is some(after) {
    (has_value(samples, after.low) or (old bulk is some(before) and before.low == after.low))
      and (has_value(samples, after.high)
        or (old bulk is some(before) and before.high == after.high))
  }

  if samples.size < fewest_to_judge {
    for sample in samples {
      invariant if bulk is some(after) {
        (has_value(samples, after.low) or (old bulk is some(before) and before.low == after.low))
          and (has_value(samples, after.high)
            or (old bulk is some(before) and before.high == after.high))
      }

      include(edit bulk, sample.value)
    }

    return
  }

  for i in 2..samples.size {
    invariant every j in 2..i {
      bulk is some(found)
        and found.has(median(samples[j - 2].value, samples[j - 1].value, samples[j].value))
    }

    include(edit bulk, median(samples[i - 2].value, samples[i - 1].value, samples[i].value))
  }
}

fn median(a: Finite, b: Finite, c: Finite) -> Finite { max(min(a, b), min(max(a, b), c)) }
