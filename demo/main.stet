// Streams two series through a viewport, and prints the chart at a few points in the story.

import viewport { Frame, Options, Viewport }

const columns = 61
const rows = 9
const legend: List<(Text, u8)> = [("web", '*'), ("batch", 'o')]

fn web_latency(second: Int) -> F64 {
  if second == 70 { return 900.0 }
  surge = if 90 <= second < 100 { 150.0 } else { 0.0 }
  35.0 + 12.0 * (F64(second) / 5.0).sin() + surge
}

fn batch_latency(second: Int) -> F64 { 80.0 + 6.0 * (F64(second) / 8.0).cos() }

// Adds a sample to each series every second, with ten frames after it, and returns the last frame.
fn play(edit chart: Viewport, from: Int, until: Int) -> Frame {
  for second in from..until {
    chart.add("web", Moment.from_seconds(second), web_latency(second))
    chart.add("batch", Moment.from_seconds(second), batch_latency(second))
    for _ in 0..10 { _ = chart.frame(100ms) }
  }

  chart.frame(0s)
}

// The same on the clock, with a reading before each frame, and nothing more from batch.
fn play_without_batch(edit chart: Viewport, from: Int, until: Int) -> Frame {
  for second in from..until {
    chart.add("web", Moment.from_seconds(second), web_latency(second))
    for tenth in 0..10 {
      chart.set_clock(Moment.from_seconds(second) + tenth * 100ms)
      _ = chart.frame(100ms)
    }
  }

  chart.frame(0s)
}

fn cell(fraction: F64, cells: Int) -> Int {
  (fraction * F64(cells - 1)).round().to_int_clamped(0, cells - 1)
}

fn draw(title: Str, chart: Viewport, frame: Frame) {
  var grid = List.filled(rows, List.filled(columns, u8(' ')))
  for (name, mark) in legend {
    for sample in chart.line(name) {
      if not frame.time.has(sample.time) or not frame.values.has(sample.value) { continue }
      row = cell(1.0 - frame.values.fraction_of(sample.value), rows)
      grid[row][cell(frame.time.fraction_of(sample.time), columns)] = mark
    }
  }

  for marker in frame.overflow {
    column = cell(frame.time.fraction_of(marker.peak.time), columns)
    match marker.side {
      :above => grid[0][column] = '^'
      :below => grid[rows - 1][column] = 'v'
    }
  }

  Console.print(title)
  for row, marks in grid {
    value = frame.values.at(1.0 - F64(row) / F64(rows - 1))
    Console.print("{value.to_fixed(0).pad_start(5)} |{marks.utf8_lossy().trim_end()}")
  }

  span = "{frame.time.from.seconds()}s to {frame.time.to.seconds()}s"
  Console.print("       {span}, {frame.time_mode.name}, {frame.unseen} unseen")
  for marker in frame.overflow {
    Console.print(
      "       {marker.series} went {marker.side.name} the chart, to {marker.peak.value}"
    )
  }

  for stale in frame.stale {
    Console.print("       {stale.series} has been stale since {stale.since.seconds()}s")
  }

  Console.print("")
}

fn main() {
  var chart = Viewport(Options { window: 60s, spikes: :overflow })

  spiked = play(edit chart, 0, 81)
  draw("A lone spike is marked, and doesn't flatten the chart.", chart, spiked)

  surged = play(edit chart, 81, 111)
  draw("A surge that lasts gets room.", chart, surged)

  chart.pan(:time, -0.25)
  studied = play(edit chart, 111, 181)
  draw("After a pan into the past, the view stays put.", chart, studied)

  chart.follow(:time)
  calm = play(edit chart, 181, 191)
  draw("Following again, the range has shrunk after a quiet spell.", chart, calm)

  chart.toggle("batch")
  alone = play(edit chart, 191, 192)
  draw("With batch hidden, web has the chart to itself.", chart, alone)

  chart.toggle("batch")
  stalled = play_without_batch(edit chart, 192, 217)
  draw("On the clock, batch is shown again, but its feed has died.", chart, stalled)
}
