// Times the built package at full size. Each check compares two ways of doing the same work, so it
// doesn't depend on how fast the machine is.

import viewport { Frame, Options, Viewport }

data TooSlow { what: Text, took: Duration, allowed: Duration }

fn ms(n: Int) -> Moment { Moment.epoch() + n * 1ms }

fn value_at(n: Int) -> F64 { F64(n % 977) }

// Returns a sample for each millisecond from the first up to the end.
fn batch(first: Int, end: Int) -> List<(Moment, F64)> {
  List.filled_by(end - first, i => (ms(first + i), value_at(first + i)))
}

fn timed<E>(work: fn() fails E) -> Duration fails E {
  start = Clock.monotonic()
  work()
  Clock.monotonic() - start
}

fn check(what: Str, took: Duration, allowed: Duration) {
  if took > allowed { fail TooSlow { what, took, allowed } }
}

// Two charts with the same samples. The eager one forgets more often than the lazy one.
type Pair { eager: Viewport, lazy: Viewport, eager_time: Duration = 0s, lazy_time: Duration = 0s }

fn Pair.new(names: [Str], length_ms: Int) -> Pair {
  var eager = Viewport(Options { window: 10s }), lazy = Viewport(Options { window: 10s })
  for name in names {
    eager.add_all(name, batch(0, length_ms))
    lazy.add_all(name, batch(0, length_ms))
  }

  Pair { eager, lazy }
}

// Takes the charts through a step in turn, so that a busy machine slows them alike.
fn Pair.step<E>(edit self, step: fn(edit Viewport, Bool) fails E) fails E {
  @eager_time += timed(() => step(edit @eager, true))
  @lazy_time += timed(() => step(edit @lazy, false))
}

fn Pair.draw(edit self) {
  var frames = List<Frame>()
  @step((edit chart, _) => frames.push(chart.frame(16ms)))
  if frames[0] != frames[1] or @eager.line("a") != @lazy.line("a") { panic("the charts differ") }
}

// The extra second is for a process that's paused, and is only allowed partway through.
fn Pair.check(self, what: Str, extra: Duration = 0s) {
  check(what, @eager_time, @lazy_time * 2 + extra)
}

fn replay_an_hour() {
  var pair = Pair(["a", "b"], 3_600_000)
  for n in 0..3_600_000 / 16 {
    now = ms(n * 16)
    pair.step((edit chart, is_eager) => {
      chart.set_clock(now)
      if is_eager or n % 60 == 0 { chart.forget_before(now - 10m) }
    })

    pair.draw()
    pair.check("forgetting at every frame of a replay", extra: 1s)
  }

  pair.check("forgetting at every frame of a replay")
}

fn stream_live() {
  names = ["a", "b", "c", "d"]
  var pair = Pair(names, 600_000)
  for first in 600_000..720_000 by 16 {
    pair.step((edit chart, is_eager) => {
      for n in first..first + 16 {
        for name in names { chart.add(name, ms(n), value_at(n)) }
        chart.set_clock(ms(n))
        if is_eager or n % 1000 == 0 { chart.forget_before(ms(n) - 10m) }
      }
    })

    pair.draw()
    pair.check("forgetting at every sample", extra: 1s)
  }

  pair.check("forgetting at every sample")
}

fn main() {
  stream_live()
  replay_an_hour()
}
