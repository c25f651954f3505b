// One line of the chart.

import ./buffer { Buffer }
import ./sample_list {
  Sample, beyond, beyond_is_the_tail, count_at, count_before, count_in_tail, count_until,
  drops_only_before, has_time, is_in_order, is_newest_until, keeps_one_before, searches_in_tail,
  until, until_is_the_head,
}
import ./time_range { TimeRange }

pub type Series {
  stored: Buffer<Sample> = Buffer(),
  // The unseen samples.
  backlog: Buffer<Sample> = Buffer(),
}
  claim is_in_order(@samples()) and is_in_order(@unseen())

  // Only what's stored can be unseen.
  claim every time: Moment { count_at(@unseen(), time) <= count_at(@samples(), time) }

  // Short of being seen, a time leaves the unseen list only with the last sample that has it.
  claim every pub method except [mark_seen] {
    every sample in (old self).unseen() {
      if has_time(@samples(), sample.time) { has_time(@unseen(), sample.time) }
    }
  }

pub fn Series.new() -> Series { Series {} }

pub fn Series.samples(self) -> [Sample] { @stored.items() }

// Returns the samples that no frame's right edge has reached since they arrived.
pub fn Series.unseen(self) -> [Sample] { @backlog.items() }

// Whether its lists have at most one spare slot for every two that are in use.
pub spec fn Series.is_lean(self) -> Bool {
  2 * (@stored.spare() + @backlog.spare()) <= @samples().size + @unseen().size
}

// Adds a sample in its place by time, after any others that have the same time.
pub fn Series.add(edit self, sample: Sample) {
  claim is_permutation(@samples(), (old self).samples() + [sample])
  claim is_permutation(@unseen(), (old self).unseen() + [sample])

  @stored.insert(count_until(@samples(), sample.time), sample)
  @backlog.insert(count_until(@unseen(), sample.time), sample)
}

// Does what adding each in turn would, but moves the later samples at most once.
pub fn Series.add_all(edit self, batch: [Sample]) {
  claim is_permutation(@samples(), (old self).samples() + batch)
  claim is_permutation(@unseen(), (old self).unseen() + batch)

  merge(edit @stored, batch)
  merge(edit @backlog, batch)
}

// Drops the samples before the cutoff, apart from those that `across` needs for a span that starts
// at `drawn_from` or later.
pub fn Series.drop_before(edit self, cutoff: Moment, drawn_from: Moment) {
  claim drops_only_before((old self).samples(), @samples(), min(cutoff, drawn_from))
  claim drops_only_before((old self).unseen(), @unseen(), min(cutoff, drawn_from))
  claim every time: Moment {
    count_at(@unseen(), time)
      == min(count_at((old self).unseen(), time), count_at(@samples(), time))
  }

  claim every span: TimeRange {
    if span.from >= drawn_from { identical(@across(span), (old self).across(span)) }
  }

  claim keeps_one_before((old self).samples(), @samples(), drawn_from)
  claim every i in 1..@samples().size { @samples()[i].time >= min(cutoff, drawn_from) }

  cut = count_to_drop(@samples(), cutoff, drawn_from)
  if cut > 0 {
    @backlog.drop_first(unseen_before_cut(@unseen(), @samples(), cut))
    @stored.drop_first(cut)
    prove every span: TimeRange {
      if span.from >= drawn_from { identical(@across(span), (old self).across(span)) }
    } by {
      searches_in_tail((old self).samples(), @samples(), cut, span.from)
      searches_in_tail((old self).samples(), @samples(), cut, span.to)
    }
  }
}

// Returns how many of the oldest samples `drop_before` can do without.
fn count_to_drop(samples: [Sample], cutoff: Moment, drawn_from: Moment) -> Size {
  proved require is_in_order(samples)

  // A sample can only go if it's before both times.
  old_enough = count_before(samples, min(cutoff, drawn_from))

  // A line starts at the last sample before its span, so one from before `drawn_from` has to stay.
  // That can be the next sample if it's early enough. Otherwise it's the newest of the old ones.
  next_can_start_a_line = samples.get(old_enough) is some(next) and next.time < drawn_from
  if next_can_start_a_line { old_enough } else { max(old_enough - 1, 0) }
}

// Returns how many of the unseen samples are among the first `cut` samples.
fn unseen_before_cut(unseen: [Sample], samples: [Sample], cut: Size) -> Size {
  require 0 < cut < samples.size
  proved require is_in_order(unseen) and is_in_order(samples)
  proved require every time: Moment { count_at(unseen, time) <= count_at(samples, time) }

  claim result <= unseen.size
  claim every i in 0..result { unseen[i].time <= samples[cut - 1].time }
  claim every time: Moment {
    count_at(unseen[result..], time) == min(count_at(unseen, time), count_at(samples[cut..], time))
  }

  // The cut can fall among samples with the same time. The last of them to come are the ones that
  // are kept, and also the ones that may be unseen.
  oldest = samples[cut].time
  surplus = count_until(unseen, oldest) - count_until(samples[cut..], oldest)
  prove count_until(samples[cut..], oldest) == count_until(samples, oldest) - cut
  lost = max(count_before(unseen, oldest), surplus)
  prove every time: Moment {
    count_at(unseen[lost..], time) == min(count_at(unseen, time), count_at(samples[cut..], time))
  } by {
    count_in_tail(unseen, lost, time)
    count_in_tail(samples, cut, time)
  }

  prove every i in 0..lost { unseen[i].time <= samples[cut - 1].time } by {
    count_in_tail(samples, cut, unseen[i].time)
  }

  lost
}

pub fn Series.drop_after(edit self, cutoff: Moment) {
  claim identical(@samples(), until((old self).samples(), cutoff))
  claim identical(@unseen(), until((old self).unseen(), cutoff))

  proof until_is_the_head(@samples(), count_until(@samples(), cutoff), cutoff)
  proof until_is_the_head(@unseen(), count_until(@unseen(), cutoff), cutoff)
  @backlog.truncate(count_until(@unseen(), cutoff))
  @stored.truncate(count_until(@samples(), cutoff))
}

// Frees the memory of samples that have been dropped or seen, which is all of it if none are left.
// This and `Buffer.trim` are inline because most calls find nothing to do.
pub inline fn Series.trim(edit self) {
  claim identical(@samples(), (old self).samples()) and identical(@unseen(), (old self).unseen())
  claim @is_lean()

  if @samples().is_empty() {
    self = Series()
  } else {
    @stored.trim()
    @backlog.trim()
  }
}

// Whether `mark_seen` has nothing left to do.
pub spec fn Series.is_marked(self, edge: Moment) -> Bool {
  every sample in @unseen() { sample.time > edge }
}

pub fn Series.mark_seen(edit self, edge: Moment) {
  claim identical(@samples(), (old self).samples())
  claim identical(@unseen(), beyond((old self).unseen(), edge))
  claim @is_marked(edge)
  claim if (old self).is_marked(edge) { identical(self, old self) }

  reached = count_until(@unseen(), edge)
  proof beyond_is_the_tail(@unseen(), reached, edge)
  @backlog.drop_first(reached)
}

pub fn Series.within(self, span: TimeRange) -> [Sample] {
  claim is_in_order(result)
  claim every sample in result { span.has(sample.time) }
  claim every sample in @samples() {
    if span.has(sample.time) {
      any found in result { identical(found, sample) }
    }
  }

  reached = @samples()[..count_until(@samples(), span.to)]
  reached[count_before(reached, span.from)..]
}

// Returns the samples in the span and the nearest one on each side of it.
pub fn Series.across(self, span: TimeRange) -> [Sample] {
  spec first = max(count_before(@samples(), span.from) - 1, 0)

  claim identical(
    result,
    @samples()[first..min(count_until(@samples(), span.to) + 1, @samples().size)],
  )

  reached = @samples().first_items(count_until(@samples(), span.to) + 1)
  reached[max(count_before(reached, span.from) - 1, 0)..]
}

// Returns the time of the latest sample that's at or before this time.
pub fn Series.newest_until(self, time: Moment) -> Moment? {
  claim every since: Moment {
    (result == since) == is_newest_until(@samples(), since, time)
  }

  @samples()[..count_until(@samples(), time)].last()?.time
}

fn merge(edit samples: Buffer<Sample>, batch: [Sample]) {
  proved require is_in_order(samples.items())

  claim is_in_order(samples.items())
  claim is_permutation(samples.items(), (old samples).items() + batch)

  if samples.items().first() is some(first) and batch.all(sample => sample.time < first.time) {
    return samples.prepend(batch.sorted_by(sample => sample.time))
  }

  earliest = batch.min_by(sample => sample.time) else return
  var tail = samples.split_off(count_until(samples.items(), earliest.time))
  tail.extend(batch)
  tail.sort_by(sample => sample.time)
  samples.append(tail)
}
