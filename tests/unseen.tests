import viewport { Options, Viewport }
import ./helpers { feed, second }

// It was following up to 9s, and has been panned back to end at 4s.
fn studying_the_past() -> Viewport {
  var chart = Viewport(Options { window: 5s })
  feed(edit chart, "cpu", 0, List.filled(10, 1.0))
  _ = chart.frame(0s)
  chart.pan(:time, -1.0)
  chart
}

test "samples that were seen before the pan don't count, and new ones do" {
  var chart = studying_the_past()
  expect chart.frame(0s).unseen == 0
  feed(edit chart, "cpu", 10, [1.0, 2.0, 3.0])
  feed(edit chart, "disk", 10, [1.0])
  expect chart.frame(0s).unseen == 4
}

test "a late sample counts only if it's to the right of the view" {
  var chart = studying_the_past()
  for time in [-9, 4, 5] { chart.add("cpu", second(time), 1.0) }
  expect chart.frame(0s).unseen == 1
}

test "a sample stays seen once the view has reached it" {
  var chart = studying_the_past()
  feed(edit chart, "cpu", 10, [1.0, 2.0, 3.0])
  chart.set_time_range(second(6), second(11))
  expect chart.frame(0s).unseen == 1
  chart.pan(:time, -1.0)
  expect chart.frame(0s).unseen == 1
}

test "a hidden series' samples count only once it's shown" {
  var chart = studying_the_past()
  chart.hide("cpu")
  feed(edit chart, "cpu", 10, [1.0, 2.0])
  expect chart.frame(0s).unseen == 0
  chart.show("cpu")
  expect chart.frame(0s).unseen == 2
}

test "following clears the count before the view has caught up" {
  var chart = studying_the_past()
  feed(edit chart, "cpu", 10, [1.0, 2.0, 3.0])
  chart.follow(:time)
  frame = chart.frame(1ms)
  expect frame.unseen == 0 and frame.time.to < second(10)
}
