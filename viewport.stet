// Steers the visible range of a streaming chart.

pub module

must only panic explicitly

import ./src/time_range
import ./src/value_range

pub type Width = time_range.Width

pub type TimeRange = time_range.TimeRange
pub type ValueRange = value_range.ValueRange
