// Times the built package at full size. Each check compares two ways of doing the same work, so it
// doesn't depend on how fast the machine is.

import ./forgetting { keeping_more_makes_forgetting_no_slower, replay_an_hour, stream_live }
import ./history { load_history, older_samples_cost_what_newer_ones_do }

fn main() {
  older_samples_cost_what_newer_ones_do()
  load_history(1_000_000, 100)
  load_history(3_600_000, 1000)
  keeping_more_makes_forgetting_no_slower()
  stream_live()
  replay_an_hour()
}
