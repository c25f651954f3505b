// Laws about more than one call. This file is only here for its proofs.

import ./viewport { Period, Viewport, differ_only_in_hidden }

// Whatever their hidden series hold, two viewports give the same frame, and go on being alike.
pub fn hidden_series_change_no_frame(edit a: Viewport, edit b: Viewport, elapsed: Period) -> Bool {
  claim if differ_only_in_hidden(old a, old b) { result and differ_only_in_hidden(a, b) }

  first = a.frame(elapsed)
  second = b.frame(elapsed)
  first.time == second.time and first.values == second.values
}
