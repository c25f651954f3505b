// Checks that history loads about as fast newest first as oldest first.

import viewport { Options, Viewport }
import ./stream { batch, ms, value_at }
import ./timing { check_alike, timed }

// Returns how long it took. The pages hold the milliseconds from 0 up to the length.
fn load_pages(
  edit chart: Viewport,
  length_ms: Int,
  page_size: Int,
  is_newest_first: Bool,
) -> Duration {
  timed(() => {
    for done in 0..length_ms by page_size {
      first = if is_newest_first { length_ms - done - page_size } else { done }
      chart.add_all("a", batch(first, first + page_size))
    }
  })
}

pub fn load_history(length_ms: Int, page_size: Int) {
  check_alike("loading pages of {page_size}, newest first", is_newest_first => {
    var chart = Viewport()
    chart.set_time_range(ms(-2), ms(-1))
    took = load_pages(edit chart, length_ms, page_size, is_newest_first)
    if chart.frame(0s).unseen != length_ms { panic("the unseen count is wrong") }
    chart.set_time_range(ms(0), ms(length_ms))
    line = chart.line("a").map(sample => (sample.time, F64(sample.value)))
    if line != batch(0, length_ms) { panic("the line is wrong") }
    took
  })
}

// Where the view is as each page arrives.
type View = undrawn | following | hidden | before_all | on_the_page | after_the_page

fn look(edit chart: Viewport, view: View, first: Int, end: Int) {
  match view {
    :undrawn => return
    :following => {}
    :hidden => chart.hide("a")
    :before_all => chart.set_time_range(ms(-2), ms(-1))
    :on_the_page => chart.set_time_range(ms(first), ms(end))
    :after_the_page => chart.set_time_range(ms(end), ms(end + 1))
  }

  _ = chart.frame(16ms)
}

// A page of one sample goes through `add`. Newest first, live samples keep coming too.
fn time_to_page(view: View, page_size: Int, is_newest_first: Bool) -> Duration {
  length_ms = 200_000
  var chart = Viewport(Options { window: 10ms })
  timed(() => {
    for done in 0..length_ms by page_size {
      first = if is_newest_first { length_ms - done - page_size } else { done }
      if page_size == 1 {
        chart.add("a", ms(first), value_at(first))
      } else {
        chart.add_all("a", batch(first, first + page_size).reversed())
      }

      if is_newest_first { chart.add("a", ms(length_ms + done), 1.0) }
      chart.forget_before(ms(0))
      look(edit chart, view, first, first + page_size)
    }
  })
}

pub fn older_samples_cost_what_newer_ones_do() {
  for view in View.all {
    for page_size in [100, 10, 1] {
      check_alike("loading pages of {page_size} with the view {view}", is_newest_first => {
        time_to_page(view, page_size, is_newest_first)
      })
    }
  }
}
