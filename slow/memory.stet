// Runs a chart for a long time, and then prints the process's memory in MB. See memory.sh.

import io
import viewport { Viewport }

const names: List<Text> = ["a", "b", "c", "d"]

// Gives each series this many samples a second, and a reading every second. It keeps a day.
fn stream(edit chart: Viewport, first_day: Int, end_day: Int, rate: Int, is_drawn: Bool = false) {
  for seconds in first_day * 86_400..end_day * 86_400 {
    now = Moment.epoch() + seconds * 1s
    for name in names {
      for n in 0..rate { chart.add(name, now + n * 1s / rate, F64(n)) }
    }

    chart.set_clock(now)
    if seconds % 3600 == 0 { chart.forget_before(now - 24h) }
    if is_drawn and seconds % 60 == 0 { _ = chart.frame(1m) }
  }
}

fn megabytes(field: Str) -> Int {
  status = io.read("/proc/self/status").utf8_lossy()
  line = status.lines().first_where(it => it.starts_with(field)) else panic("Linux lists it")
  (line.words().get(1)?.to_int() else panic("it's in kB")) * 1024 / 1_000_000
}

fn main() {
  [story] = Env.args() else panic("name a story")
  var chart = Viewport()
  field = if story == "drawn" or story == "undrawn" {
    stream(edit chart, 0, 17, 10, is_drawn: story == "drawn")
    "VmHWM"
  } else {
    stream(edit chart, 0, 2, 100)
    if story == "rewound" {
      chart.forget_after(Moment.epoch() + 25h)
      chart.forget_before(Moment.epoch())
    } else {
      stream(edit chart, 2, 4, 10)
    }

    "VmRSS"
  }

  Console.print("{megabytes(field)}")
  _ = chart.frame(1m)  // This keeps the chart alive until it's been measured.
}
