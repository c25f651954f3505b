import ./finite { Finite }
import ./time_range { Width }
import ./value_range { ValueRange }

// Without some margin, every new high would move the range.
pub type Margin = F64 where 0.01 <= it <= 1.0
pub type Share = F64 where 0.0 <= it < 1.0
pub type Period = Duration where it >= 0s
pub type Amount = F64 where it >= 0.0 and it.is_finite()

// What to do about a lone sample that's far from the rest.
pub type Spikes = fit | overflow

pub data Options {
  // How much time is in view while the time axis is following.
  window: Width = 60s,
  // The room that's left above and below the data, as a share of its height.
  margin: Margin = 0.1,
  // Scaling never makes the range shorter than this, so that noise isn't blown up to fill the
  // chart. Only a floor and a ceiling that are closer together do.
  min_height: Amount = 0.0,
  // The range shrinks once the data and its margins have needed less than `shrink_below` of its
  // height for as long as `quiet_spell`.
  shrink_below: Share = 0.5,
  quiet_spell: Period = 3s,
  // How long an axis takes to reach a new range.
  ease: Period = 250ms,
  spikes: Spikes = :fit,
  // A lone sample is a spike if it's more than this many times the bulk's height beyond the bulk,
  // and isn't one of three such samples among eleven in a row.
  spike_distance: Amount = 1.0,
  // On the clock, the view ends this long before the latest reading, so that samples have time to
  // arrive.
  delay: Period = 0s,
  // On the clock, a series is stale once it has gone more than this long without a sample.
  stale_limit: Period = 10s,
  // Scaling never takes the range below the floor or above the ceiling. A sample beyond one counts
  // as if it were at that limit, and is reported as overflow.
  floor: Finite? = none,
  ceiling: Finite? = none,
} where are_in_order(floor, ceiling), "the floor can't be above the ceiling"

fn are_in_order(floor: Finite?, ceiling: Finite?) -> Bool {
  if floor is some(low) and ceiling is some(high) { low <= high } else { true }
}

// Whether any range fits between the floor and the ceiling. One that's left out is as far out as a
// float can be.
pub spec fn Options.leaves_height(self) -> Bool {
  (@floor else -F64.max_value()) < (@ceiling else F64.max_value())
}

// Returns the tallest range that scaling may use. A range has to have some height, so if the limits
// leave none, this is the thinnest one that has their value.
pub fn Options.limits(self) -> ValueRange {
  claim if @leaves_height() {
    result.low == (@floor else -F64.max_value()) and result.high == (@ceiling else F64.max_value())
  }

  claim if @floor is some(floor) { result.has(floor) }
  claim if @ceiling is some(ceiling) { result.has(ceiling) }

  low = @floor else -F64.max_value()
  high = @ceiling else F64.max_value()
  ValueRange.of(low, high) else ValueRange.covering(low, high)
}
