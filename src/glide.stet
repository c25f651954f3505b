// The timing of an eased move. It starts fast and slows to a stop, so a move whose goal keeps
// changing never has to get going again.

import ./options { Period }

pub data Glide { left: Period = 0s }

// Returns the share of the current distance that's still to go after this much time. The shares
// multiply to a cubic curve, so the path is the same at any frame rate.
pub fn Glide.step(edit self, elapsed: Period) -> F64 {
  claim @left == max(old @left - elapsed, 0s)
  claim if @left == 0s { result == 0.0 }
  claim result.is_finite()

  before = @left
  @left = max(before - elapsed, 0s)
  if @is_done() { 0.0 } else { (F64(@left.micros()) / F64(before.micros())).powi(3) }
}

pub fn Glide.is_done(self) -> Bool { @left == 0s }
