// How much vertical room some samples need.

import ./finite { Finite }
import ./options { Options }
import ./sample_list { Sample }
import ./series { Series }
import ./time_range { TimeRange }
import ./value_range { ValueRange, least_height_at }

// The lowest and highest of some values. Unlike a range, it may have no height.
pub type Extent { pub readonly low: F64, pub readonly high: F64 }
  claim @low <= @high and @low.is_finite() and @high.is_finite()

pub fn Extent.of(value: Finite) -> Extent { Extent { low: value, high: value } }

pub fn Extent.joined(self, other: Extent) -> Extent {
  Extent { low: min(@low, other.low), high: max(@high, other.high) }
}

pub fn Extent.has(self, value: F64) -> Bool { @low <= value <= @high }

pub spec fn Extent.covers(self, other: Extent) -> Bool { @has(other.low) and @has(other.high) }

pub fn Extent.half_height(self) -> F64 { @high / 2.0 - @low / 2.0 }

pub fn Extent.is_inside(self, range: ValueRange) -> Bool { range.has(@low) and range.has(@high) }

// Returns the extent that the values would have if each that's beyond a limit were at that limit.
pub fn Extent.clamped(self, limits: ValueRange) -> Extent {
  claim result.is_inside(limits)

  Extent { low: @low.clamp(limits.low, limits.high), high: @high.clamp(limits.low, limits.high) }
}

// Returns the range that shows this extent with a margin on each side, cut back to the limits.
pub fn Extent.fitted(self, options: Options) -> ValueRange {
  claim options.limits().covers(result)
  claim if @is_inside(options.limits()) { @is_inside(result) }

  margin = if @low == @high and options.min_height == 0.0 {
    // A flat line has no height to go by.
    if @low == 0.0 { 1.0 } else { @low.abs() * options.margin }
  } else {
    @half_height() * options.margin * 2.0
  }

  least = max(options.min_height, least_height_at(@high))
  room = max(margin, least / 2.0 - @half_height())
  uncut = ValueRange.covering(lowered(@low, room), raised(@high, room))
  uncut.cut_to(options.limits(), options.min_height)
}

// Returns the range, with each edge that this extent has crossed moved out past it, as far as the
// limits allow.
pub fn Extent.stretching(self, range: ValueRange, options: Options) -> ValueRange {
  claim options.limits().covers(result)
  claim if @is_inside(options.limits()) { @is_inside(result) }
  claim if options.limits().covers(range) { result.covers(range) }

  // The margin is a share of the whole range, so a steady climb needs ever fewer expansions, and
  // leaves time for a quiet spell.
  room = (max(@high, range.high) / 2.0 - min(@low, range.low) / 2.0) * options.margin * 2.0
  low = if @low < range.low { lowered(@low, room) } else { range.low }
  high = if @high > range.high { raised(@high, room) } else { range.high }
  ValueRange.covering(low, high).cut_to(options.limits())
}

fn lowered(edge: F64, room: F64) -> F64 { edge.min_ignoring_nan(edge - room) }
fn raised(edge: F64, room: F64) -> F64 { edge.max_ignoring_nan(edge + room) }

pub spec fn has_value(samples: [Sample], value: F64) -> Bool {
  any sample in samples { sample.value == value }
}

pub spec fn is_in_view(value: F64, all: Map<Text, Series>, span: TimeRange) -> Bool {
  any _, series in all { has_value(series.within(span), value) }
}

spec fn has_edges_in_view(extent: Extent?, all: Map<Text, Series>, span: TimeRange) -> Bool {
  if extent is some(found) {
    is_in_view(found.low, all, span) and is_in_view(found.high, all, span)
  }
}

// Returns the extent of the samples in the span, or none if there aren't any.
pub fn extent_within(all: Map<Text, Series>, span: TimeRange) -> Extent? {
  claim every _, series in all {
    every sample in series.within(span) { result is some(extent) and extent.has(sample.value) }
  }

  claim if result is some(extent) {
    is_in_view(extent.low, all, span) and is_in_view(extent.high, all, span)
  }

  var extent: Extent? = none
  for _, series in all {
    // The prover can work this out, but only by a long search.
    invariant has_edges_in_view(extent, all, span)

    for at, sample in series.within(span) {
      invariant every done in series.within(span)[..at] {
        extent is some(found) and found.has(done.value)
      }

      include(edit extent, sample.value)
    }
  }

  extent
}

pub fn include(edit extent: Extent?, value: Finite) {
  point = Extent.of(value)
  extent = extent?.joined(point) else point
}
