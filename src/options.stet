import ./time_range { Width }

// Without some margin, every new high would move the range.
pub type Margin = F64 where 0.01 <= it <= 1.0
pub type Amount = F64 where 0.0 <= it <= F64.max_value()

pub data Options {
  // How much time is in view while the time axis is following.
  window: Width = 60s,
  // The room that's left above and below the data, as a share of its height.
  margin: Margin = 0.1,
  // Scaling never makes the range shorter than this, so that noise isn't blown up to fill the
  // chart.
  min_height: Amount = 0.0,
}
