// Leaves lone spikes out of the scaling.
//
// The median of three samples in a row ignores one wild value but not two, so the medians give the
// bulk of the data. Whatever is far beyond that bulk has no neighbor out there with it. It's a
// spike, unless it's one of three such samples that are close enough together to be a pattern.

import ./extent { Extent, has_value, include, is_in_view }
import ./finite { Finite }
import ./sample_list { Sample }
import ./series { Series }
import ./time_range { TimeRange }

// With fewer samples than this in view, a series has no bulk to tell a spike from.
const fewest_to_judge = 5

// Three far samples are a pattern if the last is at most this many places after the first.
const longest_pattern = 10

// Whether the sample at this place, among those that a series has in the span, is a spike.
pub spec fn has_spike_at(
  at: Int,
  series: Series,
  all: Map<Text, Series>,
  span: TimeRange,
  distance: F64,
) -> Bool {
  bulk_within(all, span) is some(bulk) and is_spike(series.within(span), at, bulk, distance)
}

// Whether the only samples beyond these edges are lone ones. That takes a series with five in view,
// and no other beyond the same edge within two places.
pub spec fn only_lone_are_beyond(samples: [Sample], low: F64, high: F64) -> Bool {
  if samples.size < 5 {
    return every sample in samples { low <= sample.value <= high }
  }

  every j in 0..samples.size {
    every i in max(j - 2, 0)..j {
      (samples[i].value <= high or samples[j].value <= high)
        and (samples[i].value >= low or samples[j].value >= low)
    }
  }
}

// Whether at most two of any eleven samples in a row are beyond these edges.
pub spec fn few_are_beyond(samples: [Sample], low: F64, high: F64) -> Bool {
  every k in 0..samples.size {
    every j in 0..k {
      every i in max(k - 10, 0)..j {
        low <= samples[i].value <= high
          or low <= samples[j].value <= high
          or low <= samples[k].value <= high
      }
    }
  }
}

// Whether a sample in the span that isn't a spike has this value. `bulk_within` claims that the
// bulk has all but lone samples.
pub spec fn is_ordinary(
  value: F64,
  all: Map<Text, Series>,
  span: TimeRange,
  distance: F64,
) -> Bool {
  bulk_within(all, span) is some(bulk)
    and any _, series in all { has_ordinary(series.within(span), value, bulk, distance) }
}

spec fn has_ordinary(samples: [Sample], value: F64, bulk: Extent, distance: F64) -> Bool {
  any at, sample in samples {
    sample.value == value and not is_spike(samples, at, bulk, distance)
  }
}

// Whether the sample at this place is far from the bulk, and is part of no pattern.
spec fn is_spike(samples: [Sample], at: Int, bulk: Extent, distance: F64) -> Bool {
  is_far_at(samples, at, bulk, distance) and every k in 0..samples.size {
    every j in 0..k {
      every i in 0..j {
        if at == i or at == j or at == k { not is_pattern(samples, i, j, k, bulk, distance) }
      }
    }
  }
}

spec fn is_pattern(samples: [Sample], i: Int, j: Int, k: Int, bulk: Extent, distance: F64) -> Bool {
  i < j < k <= i + 10
    and is_far_at(samples, i, bulk, distance)
    and is_far_at(samples, j, bulk, distance)
    and is_far_at(samples, k, bulk, distance)
}

spec fn is_far_at(samples: [Sample], at: Int, bulk: Extent, distance: F64) -> Bool {
  0 <= at < samples.size and is_far(samples[at].value, bulk, distance)
}

// Whether a value is more than `distance` times the bulk's height beyond it.
spec fn is_far(value: F64, bulk: Extent, distance: F64) -> Bool {
  reach = (bulk.high / 2.0 - bulk.low / 2.0) * distance * 2.0
  not (bulk.low <= value <= bulk.high or bulk.low - reach <= value <= bulk.high + reach)
}

spec fn has_all_but_lone(extent: Extent?, samples: [Sample]) -> Bool {
  found = extent else return samples.size == 0
  only_lone_are_beyond(samples, found.low, found.high)
}

// Returns the extent of the samples in the span that aren't spikes, or none if the span is empty.
pub fn extent_without_spikes(all: Map<Text, Series>, span: TimeRange, distance: F64) -> Extent? {
  claim every _, series in all { has_all_but_lone(result, series.within(span)) }
  claim every _, series in all {
    every at, sample in series.within(span) {
      result is some(extent)
        and bulk_within(all, span) is some(bulk)
        and (extent.has(sample.value) or is_spike(series.within(span), at, bulk, distance))
    }
  }

  claim if result is some(extent) {
    is_ordinary(extent.low, all, span, distance) and is_ordinary(extent.high, all, span, distance)
  }

  bulk = try bulk_within(all, span)
  var extent = bulk
  for _, series in all {
    extent = with_ordinary(extent, series.within(span), bulk, distance)
  }

  extent
}

// Returns the extent, grown to take in the samples that aren't spikes.
fn with_ordinary(start: Extent, samples: [Sample], bulk: Extent, distance: F64) -> Extent {
  proved require start.covers(bulk)

  claim result.covers(start)
  claim every at, sample in samples {
    result.has(sample.value) or is_spike(samples, at, bulk, distance)
  }

  claim result.low == start.low or has_ordinary(samples, result.low, bulk, distance)
  claim result.high == start.high or has_ordinary(samples, result.high, bulk, distance)

  reach = bulk.half_height() * distance * 2.0
  var extent = start

  // The places of the last two far samples. A sample that's in a pattern is also in one that skips
  // no far sample, so there's no need to look further back.
  var earlier: Size? = none, latest: Size? = none
  for at, sample in samples {
    invariant extent.covers(start)
    invariant is_last_far(latest, samples, at, bulk, distance)
    invariant is_last_far(earlier, samples, latest else 0, bulk, distance)
    invariant every i in 0..at {
      extent.has(samples[i].value) or is_far_at(samples, i, bulk, distance)
    }

    invariant every k in 0..at {
      every j in 0..k {
        every i in 0..j {
          if is_pattern(samples, i, j, k, bulk, distance) {
            extent.has(samples[i].value)
              and extent.has(samples[j].value)
              and extent.has(samples[k].value)
          }
        }
      }
    }

    invariant extent.low == start.low or has_ordinary(samples, extent.low, bulk, distance)
    invariant extent.high == start.high or has_ordinary(samples, extent.high, bulk, distance)

    if bulk.has(sample.value) { continue }
    if bulk.low - reach <= sample.value <= bulk.high + reach {
      extent = extent.joined(Extent.of(sample.value))
      continue
    }

    if earlier is some(first) and latest is some(second) and at - first <= longest_pattern {
      prove is_pattern(samples, first, second, at, bulk, distance)
      extent = extent
        .joined(Extent.of(samples[first].value))
        .joined(Extent.of(samples[second].value))
        .joined(Extent.of(sample.value))
    }

    earlier = latest
    latest = at
  }

  extent
}

// Whether this is the place of the last far sample before `end`, or none if there isn't one.
spec fn is_last_far(
  place: Size?,
  samples: [Sample],
  end: Int,
  bulk: Extent,
  distance: F64,
) -> Bool {
  (if place is some(at) { at < end and is_far_at(samples, at, bulk, distance) })
    and every i in 0..end {
      if is_far_at(samples, i, bulk, distance) { place is some(at) and i <= at }
    }
}

fn bulk_within(all: Map<Text, Series>, span: TimeRange) -> Extent? {
  claim every _, series in all { has_all_but_lone(result, series.within(span)) }
  claim if result is some(found) {
    is_in_view(found.low, all, span) and is_in_view(found.high, all, span)
  }

  var bulk: Extent? = none
  for _, series in all { include_bulk(edit bulk, series.within(span)) }
  bulk
}

fn include_bulk(edit bulk: Extent?, samples: [Sample]) {
  claim has_all_but_lone(bulk, samples)
  claim if old bulk is some(before) { bulk is some(after) and after.covers(before) }
  claim if bulk is some(after) {
    (has_value(samples, after.low) or (old bulk is some(before) and before.low == after.low))
      and (has_value(samples, after.high)
        or (old bulk is some(before) and before.high == after.high))
  }

  if samples.size < fewest_to_judge {
    for sample in samples { include(edit bulk, sample.value) }
    return
  }

  for i in 2..samples.size {
    invariant every j in 2..i {
      bulk is some(found)
        and found.has(median(samples[j - 2].value, samples[j - 1].value, samples[j].value))
    }

    include(edit bulk, median(samples[i - 2].value, samples[i - 1].value, samples[i].value))
  }
}

fn median(a: Finite, b: Finite, c: Finite) -> Finite { higher(lower(a, b), lower(higher(a, b), c)) }

// Unlike `min` and `max`, these need no claim to show that the result is finite.
fn lower(a: Finite, b: Finite) -> Finite {
  if a < b { a } else { b }
}

fn higher(a: Finite, b: Finite) -> Finite {
  if a > b { a } else { b }
}
