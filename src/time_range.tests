test "a range maps times to fractions and back" {
  range = TimeRange.ending_at(Moment.from_seconds(100), 20s)
  expect range.from == Moment.from_seconds(80)
  expect range.fraction_of(Moment.from_seconds(85)) == 0.25
  expect range.at(0.25) == Moment.from_seconds(85)
}

test "an empty or backward range is refused" {
  expect TimeRange.of(Moment.from_seconds(5), Moment.from_seconds(each(4, 5))) is none
}

test "a range keeps its width at the start of time" {
  earliest = Moment.epoch() - Int.max_value() * 1us
  range = TimeRange.ending_at(earliest, 20s)
  expect range.from == earliest and range.width() == 20s
}
