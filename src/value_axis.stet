// The vertical axis, which shows the range that its Scale asks for.

import ./extent { Extent }
import ./options { Options }
import ./scale { Scale }
import ./value_range { ValueRange }

pub type ValueAxis { pub readonly range: ValueRange, scale: Scale }

pub fn ValueAxis.new() -> ValueAxis {
  ValueAxis { range: ValueRange.covering(0.0, 1.0), scale: Scale() }
}

pub fn ValueAxis.advance(edit self, in_view: Extent?, options: Options) {
  @scale.update(in_view, options)
  if @scale.goal is some(goal) { @range = goal }
}
