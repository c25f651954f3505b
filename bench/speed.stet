// Times the built package at full size. Each check compares two ways of doing the same work, so it
// doesn't depend on how fast the machine is.

import viewport { Frame, Options, Viewport }

data TooSlow { what: Text, took: Duration, allowed: Duration }

fn ms(n: Int) -> Moment { Moment.epoch() + n * 1ms }

fn value_at(n: Int) -> F64 { F64(n % 977) }

// Returns a sample for each millisecond from the first up to the end.
fn batch(first: Int, end: Int) -> List<(Moment, F64)> {
  List.filled_by(end - first, i => (ms(first + i), value_at(first + i)))
}

fn timed<E>(work: fn() fails E) -> Duration fails E {
  start = Clock.monotonic()
  work()
  Clock.monotonic() - start
}

fn check(what: Str, took: Duration, allowed: Duration) {
  if took > allowed { fail TooSlow { what, took, allowed } }
}

// Two charts with the same samples. The eager one forgets more often than the lazy one.
type Pair { eager: Viewport, lazy: Viewport, eager_time: Duration = 0s, lazy_time: Duration = 0s }

fn Pair.new(names: [Str], length_ms: Int) -> Pair {
  var eager = Viewport(Options { window: 10s }), lazy = Viewport(Options { window: 10s })
  for name in names {
    eager.add_all(name, batch(0, length_ms))
    lazy.add_all(name, batch(0, length_ms))
  }

  Pair { eager, lazy }
}

// Takes the charts through a step in turn, so that a busy machine slows them alike.
fn Pair.step<E>(edit self, step: fn(edit Viewport, Bool) fails E) fails E {
  @eager_time += timed(() => step(edit @eager, true))
  @lazy_time += timed(() => step(edit @lazy, false))
}

fn Pair.draw(edit self) {
  var frames = List<Frame>()
  @step((edit chart, _) => frames.push(chart.frame(16ms)))
  if frames[0] != frames[1] or @eager.line("a") != @lazy.line("a") { panic("the charts differ") }
}

// The extra second is for a process that's paused, and is only allowed partway through.
fn Pair.check(self, what: Str, extra: Duration = 0s) {
  check(what, @eager_time, @lazy_time * 2 + extra)
}

fn replay_an_hour() {
  var pair = Pair(["a", "b"], 3_600_000)
  for n in 0..3_600_000 / 16 {
    now = ms(n * 16)
    pair.step((edit chart, is_eager) => {
      chart.set_clock(now)
      if is_eager or n % 60 == 0 { chart.forget_before(now - 10m) }
    })

    pair.draw()
    pair.check("forgetting at every frame of a replay", extra: 1s)
  }

  pair.check("forgetting at every frame of a replay")
}

fn stream_live() {
  names = ["a", "b", "c", "d"]
  var pair = Pair(names, 600_000)
  for first in 600_000..720_000 by 16 {
    pair.step((edit chart, is_eager) => {
      for n in first..first + 16 {
        for name in names { chart.add(name, ms(n), value_at(n)) }
        chart.set_clock(ms(n))
        if is_eager or n % 1000 == 0 { chart.forget_before(ms(n) - 10m) }
      }
    })

    pair.draw()
    pair.check("forgetting at every sample", extra: 1s)
  }

  pair.check("forgetting at every sample")
}

// Returns how long it took. The pages hold the milliseconds from 0 up to the length.
fn load_pages(
  edit chart: Viewport,
  length_ms: Int,
  page_size: Int,
  is_newest_first: Bool,
) -> Duration {
  timed(() => {
    for done in 0..length_ms by page_size {
      first = if is_newest_first { length_ms - done - page_size } else { done }
      chart.add_all("a", batch(first, first + page_size))
    }
  })
}

fn load_history(length_ms: Int, page_size: Int) {
  check_alike("loading pages of {page_size}, newest first", is_newest_first => {
    var chart = Viewport()
    chart.set_time_range(ms(-2), ms(-1))
    took = load_pages(edit chart, length_ms, page_size, is_newest_first)
    if chart.frame(0s).unseen != length_ms { panic("the unseen count is wrong") }
    chart.set_time_range(ms(0), ms(length_ms))
    line = chart.line("a").map(sample => (sample.time, F64(sample.value)))
    if line != batch(0, length_ms) { panic("the line is wrong") }
    took
  })
}

// Where the view is as each page arrives.
type View = undrawn | following | hidden | before_all | on_the_page | after_the_page

fn look(edit chart: Viewport, view: View, first: Int, end: Int) {
  match view {
    :undrawn => return
    :following => {}
    :hidden => chart.hide("a")
    :before_all => chart.set_time_range(ms(-2), ms(-1))
    :on_the_page => chart.set_time_range(ms(first), ms(end))
    :after_the_page => chart.set_time_range(ms(end), ms(end + 1))
  }

  _ = chart.frame(16ms)
}

// A page of one sample goes through `add`. Newest first, live samples keep coming too.
fn time_to_page(view: View, page_size: Int, is_newest_first: Bool) -> Duration {
  length_ms = 200_000
  var chart = Viewport(Options { window: 10ms })
  timed(() => {
    for done in 0..length_ms by page_size {
      first = if is_newest_first { length_ms - done - page_size } else { done }
      if page_size == 1 {
        chart.add("a", ms(first), value_at(first))
      } else {
        chart.add_all("a", batch(first, first + page_size).reversed())
      }

      if is_newest_first { chart.add("a", ms(length_ms + done), 1.0) }
      chart.forget_before(ms(0))
      look(edit chart, view, first, first + page_size)
    }
  })
}

fn older_samples_cost_what_newer_ones_do() {
  for view in View.all {
    for page_size in [100, 10, 1] {
      check_alike("loading pages of {page_size} with the view {view}", is_newest_first => {
        time_to_page(view, page_size, is_newest_first)
      })
    }
  }
}

// The things that decide which of a series' lists are long.
data Use { is_on_clock: Bool, is_drawn: Bool, is_hidden: Bool, is_bunched: Bool }

fn every_use() -> List<Use> {
  List.filled_by(16, bits => Use {
    is_on_clock: (bits & 1) != 0,
    is_drawn: (bits & 2) != 0,
    is_hidden: (bits & 4) != 0,
    is_bunched: (bits & 8) != 0,
  })
}

// Bunched samples come a hundred at a time.
fn Use.time_of(self, n: Int) -> Moment {
  ms(if @is_bunched { n - n % 100 } else { n })
}

fn Use.chart(self) -> Viewport {
  var chart = Viewport(Options { window: 100ms })
  if @is_hidden { chart.hide("a") }
  chart
}

// Short runs are easily disturbed, so this goes by the best of three.
fn check_alike<E>(what: Str, time_of: fn(Bool) -> Duration fails E) fails E | TooSlow {
  var plain = Duration.from_seconds(3600), hard = plain
  for _ in 0..3 {
    plain = min(plain, time_of(false))
    hard = min(hard, time_of(true))
  }

  check(what, hard, plain * 4 + 100ms)
}

fn time_to_stream(use: Use, kept: Int, period: Int) -> Duration {
  var chart = use.chart()
  for n in 0..kept { chart.add("a", use.time_of(n), value_at(n)) }
  timed(() => {
    for n in kept..kept + 100_000 {
      chart.add("a", use.time_of(n), value_at(n))
      if use.is_on_clock { chart.set_clock(ms(n)) }
      if n % period == 0 { chart.forget_before(ms(n - kept)) }
      if use.is_drawn and n % 16 == 0 { _ = chart.frame(16ms) }
    }
  })
}

fn keeping_more_makes_forgetting_no_slower() {
  for use in every_use() {
    for period in [1, 16, 1000] {
      check_alike("forgetting every {period} ms with {use}", keeps_more => {
        time_to_stream(use, if keeps_more { 300_000 } else { 1000 }, period)
      })
    }
  }
}

fn main() {
  older_samples_cost_what_newer_ones_do()
  load_history(1_000_000, 100)
  load_history(3_600_000, 1000)
  keeping_more_makes_forgetting_no_slower()
  stream_live()
  replay_an_hour()
}
