// Leaves lone spikes out of the scaling.
//
// The median of three samples in a row ignores one wild value but not two, so the medians give the
// bulk of the data. Whatever is far beyond that bulk has no neighbor out there with it.

import ./extent { Extent, include }
import ./series { Finite, Sample, Series }
import ./time_range { TimeRange }

// With fewer samples than this in view, a series has no bulk to tell a spike from.
const fewest_to_judge = 5

// Returns the extent of the samples in the span that aren't spikes, or none if the span is empty.
pub fn extent_without_spikes(all: Map<Text, Series>, span: TimeRange, distance: F64) -> Extent? {
  bulk = try bulk_within(all, span)
  reach = bulk.half_height() * distance * 2.0

  var extent = bulk
  for _, series in all {
    for sample in series.within(span) {
      if bulk.low - reach <= sample.value <= bulk.high + reach {
        extent = extent.joined(Extent.of(sample.value))
      }
    }
  }

  extent
}

fn bulk_within(all: Map<Text, Series>, span: TimeRange) -> Extent? {
  var bulk: Extent? = none
  for _, series in all { include_bulk(edit bulk, series.within(span)) }
  bulk
}

fn include_bulk(edit bulk: Extent?, samples: [Sample]) {
  if samples.size < fewest_to_judge {
    for sample in samples { include(edit bulk, sample.value) }
    return
  }

  for i in 2..samples.size {
    include(edit bulk, median(samples[i - 2].value, samples[i - 1].value, samples[i].value))
  }
}

fn median(a: Finite, b: Finite, c: Finite) -> Finite { max(min(a, b), min(max(a, b), c)) }
