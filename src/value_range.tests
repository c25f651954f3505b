test "a range that's tall enough is kept exactly" {
  range = ValueRange.covering(-2.0, 6.0)
  expect range.low == -2.0 and range.high == 6.0
  expect range.fraction_of(0.0) == 0.25 and range.at(0.25) == 0.0
}

test "a range around a single value can be drawn" {
  value = each(0.0, -0.0, 5e-324, 1.0, -1.0, 1e17, F64.max_value(), -F64.max_value())
  range = ValueRange.covering(value, value)
  expect range.has(value) and range.half_height() > 0.0
  expect range.low < range.at(0.5) < range.high
}

test "the tallest range can be drawn" {
  range = ValueRange.covering(-F64.infinity(), F64.infinity())
  expect range.fraction_of(0.0) == 0.5 and range.fraction_of(F64.max_value()) == 1.0
  expect range.at(0.5) == 0.0
}

test "a zoom goes out to the tallest range, and in again" {
  largest = F64.max_value()
  tallest = ValueRange.covering(-2.0, 6.0).zoomed(5e-324, 0.5)
  expect tallest == ValueRange.covering(-largest, largest)
  expect tallest.zoomed(2.0, 1.0) == ValueRange.covering(0.0, largest)
  expect ValueRange.covering(-2.0, 6.0).zoomed(5e-324, 0.0) == ValueRange.covering(-2.0, largest)
}

test "any two floats give a range that can be drawn" (low: F64, high: F64) {
  range = ValueRange.covering(low, high)
  expect range.fraction_of(range.low) == 0.0 and range.fraction_of(range.high) == 1.0
}

test "rounding doesn't take an edge in past both ends of its move" {
  range = ValueRange.covering(1.5e-323, 1.0)
  expect range.toward(ValueRange.covering(5e-324, 1.0), 0.9).covers(range)
}
