import viewport { Frame, Viewport }

pub fn second(n: Int) -> Moment { Moment.from_seconds(n) }

// Adds the values one second apart.
pub fn feed(edit chart: Viewport, name: Str, first_second: Int, values: [F64]) {
  for i, value in values { chart.add(name, second(first_second + i), value) }
}

pub fn edges(frame: Frame) -> (F64, F64) { (frame.values.low, frame.values.high) }
