// The vertical axis, which shows the range that its Scale asks for.

import ./extent { Extent }
import ./options { Options, Period }
import ./scale { Scale }
import ./value_range { ValueRange }

pub type ValueAxis { pub readonly range: ValueRange, scale: Scale }

pub fn ValueAxis.new() -> ValueAxis {
  ValueAxis { range: ValueRange.covering(0.0, 1.0), scale: Scale() }
}

pub fn ValueAxis.advance(edit self, in_view: Extent?, elapsed: Period, options: Options) {
  @scale.update(in_view, elapsed, options)
  if @scale.goal is some(goal) { @range = goal }
}
