// Checks that forgetting takes time in proportion to what's dropped.

import viewport { Frame, Options, Viewport }
import ./stream { batch, ms, value_at }
import ./timing { check, check_alike, timed }

// Two charts with the same samples. The eager one forgets more often than the lazy one.
type Pair { eager: Viewport, lazy: Viewport, eager_time: Duration = 0s, lazy_time: Duration = 0s }

fn Pair.new(names: [Str], length_ms: Int) -> Pair {
  var eager = Viewport(Options { window: 10s }), lazy = Viewport(Options { window: 10s })
  for name in names {
    eager.add_all(name, batch(0, length_ms))
    lazy.add_all(name, batch(0, length_ms))
  }

  Pair { eager, lazy }
}

// Takes the charts through a step in turn, so that a busy machine slows them alike.
fn Pair.step<E>(edit self, step: fn(edit Viewport, Bool) fails E) fails E {
  @eager_time += timed(() => step(edit @eager, true))
  @lazy_time += timed(() => step(edit @lazy, false))
}

fn Pair.draw(edit self) {
  var frames = List<Frame>()
  @step((edit chart, _) => frames.push(chart.frame(16ms)))
  if frames[0] != frames[1] or @eager.line("a") != @lazy.line("a") { panic("the charts differ") }
}

// The extra second is for a process that's paused, and is only allowed partway through.
fn Pair.check(self, what: Str, extra: Duration = 0s) {
  check(what, @eager_time, @lazy_time * 2 + extra)
}

pub fn replay_an_hour() {
  var pair = Pair(["a", "b"], 3_600_000)
  for n in 0..3_600_000 / 16 {
    now = ms(n * 16)
    pair.step((edit chart, is_eager) => {
      chart.set_clock(now)
      if is_eager or n % 60 == 0 { chart.forget_before(now - 10m) }
    })

    pair.draw()
    pair.check("forgetting at every frame of a replay", extra: 1s)
  }

  pair.check("forgetting at every frame of a replay")
}

pub fn stream_live() {
  names = ["a", "b", "c", "d"]
  var pair = Pair(names, 600_000)
  for first in 600_000..720_000 by 16 {
    pair.step((edit chart, is_eager) => {
      for n in first..first + 16 {
        for name in names { chart.add(name, ms(n), value_at(n)) }
        chart.set_clock(ms(n))
        if is_eager or n % 1000 == 0 { chart.forget_before(ms(n) - 10m) }
      }
    })

    pair.draw()
    pair.check("forgetting at every sample", extra: 1s)
  }

  pair.check("forgetting at every sample")
}

// The things that decide which of a series' lists are long.
data Use { is_on_clock: Bool, is_drawn: Bool, is_hidden: Bool, is_bunched: Bool }

fn every_use() -> List<Use> {
  List.filled_by(16, bits => Use {
    is_on_clock: (bits & 1) != 0,
    is_drawn: (bits & 2) != 0,
    is_hidden: (bits & 4) != 0,
    is_bunched: (bits & 8) != 0,
  })
}

// Bunched samples come a hundred at a time.
fn Use.time_of(self, n: Int) -> Moment {
  ms(if @is_bunched { n - n % 100 } else { n })
}

fn Use.chart(self) -> Viewport {
  var chart = Viewport(Options { window: 100ms })
  if @is_hidden { chart.hide("a") }
  chart
}

fn time_to_stream(use: Use, kept: Int, period: Int) -> Duration {
  var chart = use.chart()
  for n in 0..kept { chart.add("a", use.time_of(n), value_at(n)) }
  timed(() => {
    for n in kept..kept + 100_000 {
      chart.add("a", use.time_of(n), value_at(n))
      if use.is_on_clock { chart.set_clock(ms(n)) }
      if n % period == 0 { chart.forget_before(ms(n - kept)) }
      if use.is_drawn and n % 16 == 0 { _ = chart.frame(16ms) }
    }
  })
}

pub fn keeping_more_makes_forgetting_no_slower() {
  for use in every_use() {
    for period in [1, 16, 1000] {
      check_alike("forgetting every {period} ms with {use}", keeps_more => {
        time_to_stream(use, if keeps_more { 300_000 } else { 1000 }, period)
      })
    }
  }
}
