// Samples, the terms that claims use for lists of them, and searches of a list that's in order of
// time.

part proofs/sample_list

import ./finite { Finite }

pub data Sample { time: Moment, value: Finite }

pub spec fn has_time(samples: [Sample], time: Moment) -> Bool {
  any sample in samples { sample.time == time }
}

// Whether `since` is the time of the latest sample that's at or before `now`.
pub spec fn is_newest_until(samples: [Sample], since: Moment, now: Moment) -> Bool {
  since <= now
    and has_time(samples, since)
    and every sample in samples { sample.time <= since or sample.time > now }
}

pub spec fn count_at(samples: [Sample], time: Moment) -> Int {
  samples.count(sample => sample.time == time)
}

pub spec fn is_in_order(samples: [Sample]) -> Bool {
  every j in 0..samples.size {
    every i in 0..j { samples[i].time <= samples[j].time }
  }
}

pub spec fn beyond(samples: [Sample], edge: Moment) -> [Sample] {
  samples.filter(sample => sample.time > edge)
}

pub spec fn until(samples: [Sample], edge: Moment) -> [Sample] {
  samples.filter(sample => sample.time <= edge)
}

// Whether `after` is what's left of `before` once some samples before the limit have been dropped
// from its start.
pub spec fn drops_only_before(before: [Sample], after: [Sample], limit: Moment) -> Bool {
  dropped = before.size - after.size
  dropped >= 0
    and identical(after, before[dropped..])
    and every i in 0..dropped { before[i].time < limit }
}

// Whether `after` still starts before this time, unless nothing was dropped.
pub spec fn keeps_one_before(before: [Sample], after: [Sample], time: Moment) -> Bool {
  after.size == before.size or (after.first() is some(first) and first.time < time)
}

pub fn count_before(samples: [Sample], time: Moment) -> Size {
  proved require is_in_order(samples)

  claim result <= samples.size
  claim every i, sample in samples { (i < result) == (sample.time < time) }

  worth_searching(samples, time).partition_point(sample => sample.time < time)
}

pub fn count_until(samples: [Sample], time: Moment) -> Size {
  proved require is_in_order(samples)

  claim result <= samples.size
  claim every i, sample in samples { (i < result) == (sample.time <= time) }

  // A stream's samples nearly always belong at the end.
  if samples.last() is some(last) and last.time <= time { return samples.size }
  worth_searching(samples, time).partition_point(sample => sample.time <= time)
}

// A chart that forgets often looks for a time that's among its first few samples, however many it
// keeps.
fn worth_searching(samples: [Sample], time: Moment) -> [Sample] {
  if samples.size > 3 and samples[3].time > time { samples[..3] } else { samples }
}
