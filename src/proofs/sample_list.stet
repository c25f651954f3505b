// Lemmas about samples that are in order of time.

part of sample_list

// The samples that have one time are side by side, so two searches count them.
pub proof fn count_in_tail(samples: [Sample], cut: Int, time: Moment) {
  require is_in_order(samples) and 0 <= cut <= samples.size <= 1 << 48

  spec first = count_before(samples, time)
  spec end = count_until(samples, time)

  claim count_at(samples, time) == end - first
  claim count_at(samples[cut..], time) == max(end, cut) - max(first, cut)
}

// Dropping samples from before a time moves the searches for it back by as many places.
pub proof fn searches_in_tail(samples: [Sample], tail: [Sample], cut: Int, time: Moment) {
  require is_in_order(samples) and is_in_order(tail) and 0 <= cut < samples.size <= 1 << 48
  require identical(tail, samples[cut..]) and samples[cut].time < time

  claim count_before(tail, time) == count_before(samples, time) - cut > 0
  claim count_until(tail, time) == count_until(samples, time) - cut > 0
}

pub proof fn beyond_is_the_tail(samples: [Sample], at: Int, edge: Moment) {
  require 0 <= at <= samples.size
  require every i, sample in samples { (i < at) == (sample.time <= edge) }

  claim identical(beyond(samples, edge), samples[at..])
}

pub proof fn until_is_the_head(samples: [Sample], at: Int, edge: Moment) {
  require 0 <= at <= samples.size
  require every i, sample in samples { (i < at) == (sample.time <= edge) }

  claim identical(until(samples, edge), samples[..at])
}
