// Ranges on the vertical axis. Any finite F64 can be an edge, so the distance between two edges may
// overflow, and the arithmetic here works on half of it.

import ./finite { Finite }

// A range is at least this tall relative to its edges, which leaves thousands of floats inside it
// to draw with, and lets a small zoom or pan have an effect. Only a floor and a ceiling that are
// closer together make a thinner one.
const least_relative_height = 1e-12
const least_height = 1e-300

// The values from the bottom of a chart to its top, including both.
pub type ValueRange { pub readonly low: F64, pub readonly high: F64 }
  claim @low < @high and @low.is_finite() and @high.is_finite()

ValueRange is Equal

// Returns the range with just these edges, however thin, or none if it would have no height.
pub fn ValueRange.of(low: Finite, high: Finite) -> ValueRange? {
  if low < high { ValueRange { low, high } } else { none }
}

// Returns the range from low to high. It stops at the largest floats, and is made taller if it
// would be too thin to draw.
pub fn ValueRange.covering(low: F64, high: F64) -> ValueRange {
  claim if low <= high {
    result.low <= max(low, -F64.max_value()) and min(high, F64.max_value()) <= result.high
  }

  claim if ValueRange.is_tall_enough(low, high) { result.low == low and result.high == high }

  bottom = nearest_finite(low)
  top = max(nearest_finite(high), bottom)

  // Growing toward zero can't overflow.
  if top > 0.0 {
    ValueRange { low: min(bottom, just_below(top)), high: top }
  } else {
    ValueRange { low: bottom, high: max(top, just_above(bottom)) }
  }
}

// Whether a range can have just these edges.
pub spec fn ValueRange.is_tall_enough(low: F64, high: F64) -> Bool {
  low.is_finite()
    and high.is_finite()
    and low < high
    and if high > 0.0 {
      low <= high - max(high * 1e-12, 1e-300)
    } else {
      -high <= -low - max(-low * 1e-12, 1e-300)
    }
}

// Returns how tall a range around this value has to be. `covering` makes up a shortfall at one
// edge, so a caller that cares where things are drawn has to ask for this much itself.
pub fn least_height_at(value: F64) -> F64 { max(value.abs() * least_relative_height, least_height) }

fn nearest_finite(value: F64) -> F64 {
  value.max_ignoring_nan(-F64.max_value()).min_ignoring_nan(F64.max_value())
}

fn just_below(edge: F64) -> F64 {
  claim if edge.is_finite() { result < edge }
  claim if edge >= 0.0 and edge.is_finite() { result.is_finite() }

  // nextafter shows that the result is below the edge however the subtraction rounds.
  edge.nextafter(-F64.infinity()).min_ignoring_nan(edge - least_height_at(edge))
}

fn just_above(edge: F64) -> F64 { -just_below(-edge) }

pub fn ValueRange.has(self, value: F64) -> Bool { @low <= value <= @high }

pub fn ValueRange.covers(self, other: ValueRange) -> Bool { @has(other.low) and @has(other.high) }

pub fn ValueRange.joined(self, other: ValueRange) -> ValueRange {
  ValueRange { low: min(@low, other.low), high: max(@high, other.high) }
}

// Returns the range with each edge that has reached its limit opened as far as it can go. It's a
// step in the proofs about spikes, and the claims that callers see don't use it.
pub spec fn ValueRange.opened(self, limits: ValueRange) -> ValueRange {
  ValueRange {
    low: if @low <= limits.low { -F64.max_value() } else { @low },
    high: if @high >= limits.high { F64.max_value() } else { @high },
  }
}

pub fn ValueRange.half_height(self) -> F64 {
  claim result >= 0.0 and result.is_finite()
  claim every low: F64 {
    every high: F64 {
      if @has(low) and @has(high) { high / 2.0 - low / 2.0 <= result }
    }
  }

  prove every low: F64 {
    every high: F64 {
      if @has(low) and @has(high) {
        high / 2.0 - low / 2.0 <= @high / 2.0 - low / 2.0 <= @high / 2.0 - @low / 2.0
      }
    }
  }

  prove @high / 2.0 - @low / 2.0
    <= F64.max_value() / 2.0 - @low / 2.0
    <= F64.max_value() / 2.0 - -F64.max_value() / 2.0
  @high / 2.0 - @low / 2.0
}

// Whether two values are at least this share of the range's height apart.
pub spec fn ValueRange.is_filled(self, low: F64, high: F64, share: F64) -> Bool {
  high / 2.0 - low / 2.0 >= (@high / 2.0 - @low / 2.0) * share
}

// Says where to draw a value, from 0 at the bottom to 1 at the top.
pub fn ValueRange.fraction_of(self, value: F64) -> F64 {
  // Halving could leave nothing of the height between a floor and a ceiling that are this close.
  if @half_height() < F64.smallest_normal() { return (value - @low) / (@high - @low) }
  (value / 2.0 - @low / 2.0) / @half_height()
}

// Returns the value that's drawn this far up, from 0 at the bottom to 1 at the top.
pub fn ValueRange.at(self, fraction: F64) -> F64 { between(@low, @high, fraction) }

// Returns the range moved up by a fraction of its height.
pub fn ValueRange.panned(self, fraction: F64) -> ValueRange {
  ValueRange.covering(@at(fraction), @at(1.0 + fraction))
}

// Returns the range magnified by a factor, with the value at the anchor staying where it's drawn.
// Zooming in stops at the least height.
pub fn ValueRange.zoomed(self, factor: F64, anchor: F64) -> ValueRange {
  pivot = nearest_finite(@at(anchor))
  most = @half_height() / least_height_at(pivot) * 2.0

  // So near the limit, rounding is all that would move the range.
  if factor > 1.0 and most < 1.01 { return self }

  allowed = min(factor, max(most, 1.0))
  below = @half_height() * anchor / allowed
  above = @half_height() * (1.0 - anchor) / allowed
  ValueRange.covering(pivot - below - below, pivot + above + above)
}

// Returns the range with each edge that's beyond the limits cut back to them. If that leaves it
// shorter than `least`, or too thin to draw, the other edge makes that up, as far as the limits
// allow.
pub fn ValueRange.cut_to(self, limits: ValueRange, least: Finite = 0.0) -> ValueRange {
  claim limits.covers(result)
  claim if limits.covers(self) { identical(result, self) }

  // Nothing that's within the limits is cut off.
  claim result.low <= max(@low, limits.low) and result.high >= min(@high, limits.high)

  if @low < limits.low {
    high = max(@high, just_above(limits.low)).max_ignoring_nan(limits.low + least)
    ValueRange { low: limits.low, high: min(high, limits.high) }
  } else if @high > limits.high {
    low = min(@low, just_below(limits.high)).min_ignoring_nan(limits.high - least)
    ValueRange { low: max(low, limits.low), high: limits.high }
  } else {
    self
  }
}

// Returns the range on the way to the goal that has this share of the distance still to go.
pub fn ValueRange.toward(self, goal: ValueRange, share_left: F64) -> ValueRange {
  // What's in both ranges is in view all the way.
  claim result.low <= max(@low, goal.low) and result.high >= min(@high, goal.high)

  if share_left == 0.0 { return goal }
  if share_left == 1.0 { return self }

  // Rounding could otherwise take an edge past both of them.
  ValueRange.covering(
    between(goal.low, @low, share_left).min_ignoring_nan(max(@low, goal.low)),
    between(goal.high, @high, share_left).max_ignoring_nan(min(@high, goal.high)),
  )
}

fn between(from: F64, to: F64, fraction: F64) -> F64 {
  half = (to / 2.0 - from / 2.0) * fraction
  from + half + half
}
