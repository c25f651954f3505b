fn at(n: Int) -> Sample { Sample { time: Moment.epoch() + n * 1s, value: 1.0 } }

// How many samples' worth of memory the lists are using.
fn Series.slots_used(self) -> Int {
  @stored.spare() + @stored.size() + @backlog.spare() + @backlog.size()
}

test "a series that's never drawn levels off at under three times what it keeps" {
  var series = Series()
  for n in 0..5000 {
    series.add(at(n))
    if n % 10 == 0 {
      series.drop_before(at(n - 240).time, at(n).time)
      series.trim()
    }

    expect series.slots_used() <= 3 * 240
  }
}
