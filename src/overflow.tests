fn markers_of(values: [F64]) -> List<(Side, Int, Int, Int, F64)> {
  var series = Series()
  for i, value in values { series.add(Sample { time: Moment.from_seconds(i), value }) }
  span = TimeRange.ending_at(Moment.from_seconds(5), 5s)
  markers = overflow_within(Map.of_pairs([("cpu", series)]), span, ValueRange.covering(0.0, 10.0))
  markers.map(it => (it.side, it.from.seconds(), it.to.seconds(), it.count, it.peak.value))
}

test "a value on an edge is inside" { expect markers_of([0.0, 10.0]).is_empty() }

test "each run beyond an edge gets one marker, with its furthest value" {
  expect markers_of([11.0, 30.0, 12.0, -1.0, -4.0, 20.0])
    == [(:above, 0, 2, 3, 30.0), (:below, 3, 4, 2, -4.0), (:above, 5, 5, 1, 20.0)]
}

test "a sample inside the range ends a run" {
  expect markers_of([11.0, 5.0, 12.0]) == [(:above, 0, 0, 1, 11.0), (:above, 2, 2, 1, 12.0)]
}

test "a run is cut at the end of the time span" {
  expect markers_of([1.0, 1.0, 1.0, 1.0, 1.0, 20.0, 99.0]) == [(:above, 5, 5, 1, 20.0)]
}
