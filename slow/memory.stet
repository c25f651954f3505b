// Streams four series for 17 days and keeps one, with a frame each minute if it's given "drawn".

import viewport { Viewport }

fn main() {
  is_drawn = Env.args().size > 0
  var chart = Viewport()
  for seconds in 0..17 * 24 * 3600 {
    now = Moment.epoch() + seconds * 1s
    for name in ["a", "b", "c", "d"] {
      for n in 0..10 { chart.add(name, now + n * 100ms, F64(n)) }
    }

    chart.set_clock(now)
    if seconds % 3600 == 0 { chart.forget_before(now - 24h) }
    if is_drawn and seconds % 60 == 0 { _ = chart.frame(1m) }
  }

  Console.print("{chart.frame(1m).values.high}")
}
