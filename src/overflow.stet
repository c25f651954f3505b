// Finds the samples that are in the time span but off the top or bottom of the chart.

import ./sample_list { Sample, is_in_order }
import ./series { Series }
import ./time_range { TimeRange }
import ./value_range { ValueRange }

pub type Side = above | below

// A run of one series' samples that are all beyond the same edge, from its first sample's time to
// its last one's. The peak is the one that's furthest out.
pub data Overflow { series: Text, side: Side, from: Moment, to: Moment, count: Int, peak: Sample }

// Whether the marker stands for this sample, which is outside the range.
pub spec fn Overflow.reports(self, name: Str, sample: Sample, range: ValueRange) -> Bool {
  @series == name and @from <= sample.time <= @to and match @side {
    :above => range.high < sample.value <= @peak.value
    :below => @peak.value <= sample.value < range.low
  }
}

// Whether each of a series' samples in the span is inside the range or reported.
pub spec fn accounts_for(
  markers: [Overflow],
  name: Str,
  samples: [Sample],
  span: TimeRange,
  range: ValueRange,
) -> Bool {
  every sample in samples {
    if span.from <= sample.time <= span.to and not (range.low <= sample.value <= range.high) {
      any marker in markers { marker.reports(name, sample, range) }
    }
  }
}

spec fn fits(all: Map<Text, Series>, span: TimeRange, range: ValueRange) -> Bool {
  every _, series in all {
    every sample in series.within(span) { range.has(sample.value) }
  }
}

pub fn overflow_within(
  all: Map<Text, Series>,
  span: TimeRange,
  range: ValueRange,
) -> List<Overflow> {
  claim every name, series in all { accounts_for(result, name, series.samples(), span, range) }
  claim every marker in result {
    span.has(marker.peak.time) and not range.has(marker.peak.value)
  }

  claim if fits(all, span, range) { result.is_empty() }

  var markers = List<Overflow>()
  for name, series in all {
    markers.append(runs_outside(name, series.within(span), range))
  }

  markers
}

fn runs_outside(name: Str, samples: [Sample], range: ValueRange) -> List<Overflow> {
  proved require is_in_order(samples)

  claim every sample in samples {
    range.has(sample.value) or any marker in result { marker.reports(name, sample, range) }
  }

  claim every marker in result {
    not range.has(marker.peak.value) and any sample in samples { identical(sample, marker.peak) }
  }

  var markers = List<Overflow>(), start = 0
  while start < samples.size {
    side = side_of(samples[start].value, range)
    var end = start + 1
    while end < samples.size and side_of(samples[end].value, range) == side { end += 1 }
    if side is some(edge) { markers.push(marker_for(name, edge, samples[start..end])) }
    start = end
  }

  markers
}

fn side_of(value: F64, range: ValueRange) -> Side? {
  if value > range.high { :above } else if value < range.low { :below } else { none }
}

fn marker_for(name: Str, side: Side, run: [Sample]) -> Overflow {
  require not run.is_empty()

  var peak = run[0]
  for sample in run {
    if is_further(side, sample.value, peak.value) { peak = sample }
  }

  Overflow {
    series: name,
    side,
    from: run[0].time,
    to: run[run.size - 1].time,
    count: run.size,
    peak,
  }
}

fn is_further(side: Side, value: F64, than: F64) -> Bool {
  match side {
    :above => value > than
    :below => value < than
  }
}
