// Decides which vertical range the chart should have for the data that's in view.

import ./extent { Extent }
import ./options { Options }
import ./value_range { ValueRange }

// The goal is none until there has been some data.
pub type Scale { pub readonly goal: ValueRange? = none }

pub fn Scale.new() -> Scale { Scale {} }

pub fn Scale.update(edit self, in_view: Extent?, options: Options) {
  // There's room for the data at once.
  claim if in_view is some(needed) { @goal is some(goal) and needed.is_inside(goal) }

  needed = in_view else return
  goal = @goal else {
    @goal = needed.fitted(options)
    return
  }

  if not needed.is_inside(goal) { @goal = needed.stretching(goal, options.margin) }
}
