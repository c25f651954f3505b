// The vertical axis, which eases to the range that its Scale asks for.

import ./extent { Extent }
import ./glide { Glide }
import ./options { Options, Period }
import ./scale { Scale }
import ./value_range { ValueRange }

pub type ValueAxis { pub readonly range: ValueRange, scale: Scale, glide: Glide = Glide {} }

pub fn ValueAxis.new() -> ValueAxis {
  ValueAxis { range: ValueRange.covering(0.0, 1.0), scale: Scale() }
}

pub fn ValueAxis.advance(edit self, in_view: Extent?, elapsed: Period, options: Options) {
  // The data has its room within the easing time.
  claim if in_view is some(needed) and elapsed >= options.ease and old @glide.left <= options.ease {
    needed.is_inside(@range)
  }

  before = @scale.goal
  @scale.update(in_view, elapsed, options)
  goal = @scale.goal else return

  // The first data is shown at once.
  if before is some(earlier) and earlier != goal { @glide.left = options.ease }
  @range = @range.toward(goal, @glide.step(elapsed))
}

pub fn ValueAxis.is_settled(self) -> Bool { @glide.is_done() and @scale.quiet is none }
