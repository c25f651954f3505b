// One line of the chart.

part proofs/series

import ./buffer { Buffer }
import ./time_range { TimeRange }

pub type Finite = F64 where it.is_finite()
pub data Sample { time: Moment, value: Finite }

pub type Series {
  stored: Buffer<Sample> = Buffer(),
  // The unseen samples.
  backlog: Buffer<Sample> = Buffer(),
}
  claim is_in_order(@samples()) and is_in_order(@unseen())

  // Only what's stored can be unseen.
  claim every time: Moment { count_at(@unseen(), time) <= count_at(@samples(), time) }

  // Short of being seen, a time leaves the unseen list only with the last sample that has it.
  claim every pub method except [mark_seen] {
    every sample in (old self).unseen() {
      if has_time(@samples(), sample.time) { has_time(@unseen(), sample.time) }
    }
  }

pub spec fn has_time(samples: [Sample], time: Moment) -> Bool {
  any sample in samples { sample.time == time }
}

// Whether `since` is the time of the latest sample that's at or before `now`.
pub spec fn is_newest_until(samples: [Sample], since: Moment, now: Moment) -> Bool {
  since <= now
    and has_time(samples, since)
    and every sample in samples { sample.time <= since or sample.time > now }
}

pub spec fn count_at(samples: [Sample], time: Moment) -> Int {
  samples.count(sample => sample.time == time)
}

pub spec fn is_in_order(samples: [Sample]) -> Bool {
  every j in 0..samples.size {
    every i in 0..j { samples[i].time <= samples[j].time }
  }
}

pub spec fn beyond(samples: [Sample], edge: Moment) -> [Sample] {
  samples.filter(sample => sample.time > edge)
}

pub spec fn until(samples: [Sample], edge: Moment) -> [Sample] {
  samples.filter(sample => sample.time <= edge)
}

// Whether `after` is what's left of `before` once some samples before the limit have been dropped
// from its start.
pub spec fn drops_only_before(before: [Sample], after: [Sample], limit: Moment) -> Bool {
  dropped = before.size - after.size
  dropped >= 0
    and identical(after, before[dropped..])
    and every i in 0..dropped { before[i].time < limit }
}

// Whether `after` still starts before this time, unless nothing was dropped.
pub spec fn keeps_one_before(before: [Sample], after: [Sample], time: Moment) -> Bool {
  after.size == before.size or (after.first() is some(first) and first.time < time)
}

pub fn Series.new() -> Series { Series {} }

pub fn Series.samples(self) -> [Sample] { @stored.items() }

// Returns the samples that no frame's right edge has reached since they arrived.
pub fn Series.unseen(self) -> [Sample] { @backlog.items() }

// Whether its lists have at most one spare slot for every two that are in use.
pub spec fn Series.is_lean(self) -> Bool {
  2 * (@stored.spare() + @backlog.spare()) <= @samples().size + @unseen().size
}

// Adds a sample in its place by time, after any others that have the same time.
pub fn Series.add(edit self, sample: Sample) {
  claim is_permutation(@samples(), (old self).samples() + [sample])
  claim is_permutation(@unseen(), (old self).unseen() + [sample])

  @stored.insert(count_until(@samples(), sample.time), sample)
  @backlog.insert(count_until(@unseen(), sample.time), sample)
}

// Does what adding each in turn would, but moves the later samples at most once.
pub fn Series.add_all(edit self, batch: [Sample]) {
  claim is_permutation(@samples(), (old self).samples() + batch)
  claim is_permutation(@unseen(), (old self).unseen() + batch)

  merge(edit @stored, batch)
  merge(edit @backlog, batch)
}

// Drops the samples before the cutoff, apart from those that `across` needs for a view that starts
// at view_start or later.
pub fn Series.forget_before(edit self, cutoff: Moment, view_start: Moment) {
  claim every sample in (old self).samples() {
    if sample.time >= min(cutoff, view_start) {
      any kept in @samples() { identical(kept, sample) }
    }
  }

  claim drops_only_before((old self).samples(), @samples(), min(cutoff, view_start))
  claim drops_only_before((old self).unseen(), @unseen(), min(cutoff, view_start))
  claim every time: Moment {
    count_at(@unseen(), time)
      == min(count_at((old self).unseen(), time), count_at(@samples(), time))
  }

  claim every span: TimeRange {
    if span.from >= view_start { identical(@across(span), (old self).across(span)) }
  }

  claim keeps_one_before((old self).samples(), @samples(), view_start)
  claim every i in 1..@samples().size { @samples()[i].time >= min(cutoff, view_start) }
  claim @is_lean()

  older = count_before(@samples(), min(cutoff, view_start))
  line_starts_later = @samples().get(older) is some(next) and next.time < view_start
  cut = if line_starts_later { older } else { max(older - 1, 0) }
  if cut > 0 {
    @backlog.drop_first(unseen_before_cut(@unseen(), @samples(), cut))
    @stored.drop_first(cut)
    prove every span: TimeRange {
      if span.from >= view_start { identical(@across(span), (old self).across(span)) }
    } by {
      searches_in_tail((old self).samples(), @samples(), cut, span.from)
      searches_in_tail((old self).samples(), @samples(), cut, span.to)
    }
  }

  @stored.trim()
  @backlog.trim()
}

// Returns how many of the unseen samples are among the first `cut` samples.
fn unseen_before_cut(unseen: [Sample], samples: [Sample], cut: Size) -> Size {
  require 0 < cut < samples.size
  proved require is_in_order(unseen) and is_in_order(samples)
  proved require every time: Moment { count_at(unseen, time) <= count_at(samples, time) }

  claim result <= unseen.size
  claim every i in 0..result { unseen[i].time <= samples[cut - 1].time }
  claim every time: Moment {
    count_at(unseen[result..], time) == min(count_at(unseen, time), count_at(samples[cut..], time))
  }

  // The cut can fall among samples with the same time. The last of them to come are the ones that
  // are kept, and also the ones that may be unseen.
  oldest = samples[cut].time
  surplus = count_until(unseen, oldest) - count_until(samples[cut..], oldest)
  prove count_until(samples[cut..], oldest) == count_until(samples, oldest) - cut
  lost = max(count_before(unseen, oldest), surplus)
  prove every time: Moment {
    count_at(unseen[lost..], time) == min(count_at(unseen, time), count_at(samples[cut..], time))
  } by {
    count_in_tail(unseen, lost, time)
    count_in_tail(samples, cut, time)
  }

  prove every i in 0..lost { unseen[i].time <= samples[cut - 1].time } by {
    count_in_tail(samples, cut, unseen[i].time)
  }

  lost
}

pub fn Series.forget_after(edit self, cutoff: Moment) {
  claim identical(@samples(), until((old self).samples(), cutoff))
  claim identical(@unseen(), until((old self).unseen(), cutoff))

  proof until_is_the_head(@samples(), count_until(@samples(), cutoff), cutoff)
  proof until_is_the_head(@unseen(), count_until(@unseen(), cutoff), cutoff)
  @backlog.truncate(count_until(@unseen(), cutoff))
  @stored.truncate(count_until(@samples(), cutoff))
}

// Whether `mark_seen` has nothing left to do.
pub spec fn Series.is_marked(self, edge: Moment) -> Bool {
  every sample in @unseen() { sample.time > edge }
}

pub fn Series.mark_seen(edit self, edge: Moment) {
  claim identical(@samples(), (old self).samples())
  claim identical(@unseen(), beyond((old self).unseen(), edge))
  claim @is_marked(edge)
  claim if (old self).is_marked(edge) { identical(self, old self) }

  reached = count_until(@unseen(), edge)
  proof beyond_is_the_tail(@unseen(), reached, edge)
  @backlog.drop_first(reached)
}

pub fn Series.within(self, span: TimeRange) -> [Sample] {
  claim is_in_order(result)
  claim every sample in result { span.has(sample.time) }
  claim every sample in @samples() {
    if span.has(sample.time) {
      any found in result { identical(found, sample) }
    }
  }

  reached = @samples()[..count_until(@samples(), span.to)]
  reached[count_before(reached, span.from)..]
}

// Returns the samples in the span and the nearest one on each side of it.
pub fn Series.across(self, span: TimeRange) -> [Sample] {
  spec first = max(count_before(@samples(), span.from) - 1, 0)

  claim identical(
    result,
    @samples()[first..min(count_until(@samples(), span.to) + 1, @samples().size)],
  )

  reached = @samples().first_items(count_until(@samples(), span.to) + 1)
  reached[max(count_before(reached, span.from) - 1, 0)..]
}

// Returns the time of the latest sample that's at or before this time.
pub fn Series.newest_until(self, time: Moment) -> Moment? {
  claim every since: Moment {
    (result == since) == is_newest_until(@samples(), since, time)
  }

  @samples()[..count_until(@samples(), time)].last()?.time
}

// Returns the time of the latest sample in any of these series.
pub fn newest_time(all: Map<Text, Series>) -> Moment? {
  claim every _, series in all {
    every sample in series.samples() { result is some(newest) and sample.time <= newest }
  }

  claim if result is some(newest) {
    any _, series in all { has_time(series.samples(), newest) }
  }

  all.filter_map((_, series) => series.samples().last()?.time).max()
}

pub fn forget_all_after(edit all: Map<Text, Series>, cutoff: Moment) {
  claim every name: Text {
    all.has(name) == (old all).has(name)
      and if all.get(name) is some(now) and (old all).get(name) is some(before) {
        identical(now.samples(), until(before.samples(), cutoff))
          and identical(now.unseen(), until(before.unseen(), cutoff))
      }
  }

  for _, edit series in all { series.forget_after(cutoff) }
}

pub fn mark_all_seen(edit all: Map<Text, Series>, edge: Moment) {
  claim every name: Text {
    all.has(name) == (old all).has(name)
      and if all.get(name) is some(now) and (old all).get(name) is some(before) {
        identical(now.samples(), before.samples())
          and identical(now.unseen(), beyond(before.unseen(), edge))
      }
  }

  claim every _, series in all { series.is_marked(edge) }
  claim if every _, series in old all { series.is_marked(edge) } { identical(all, old all) }
  claim newest_time(all) == newest_time(old all)

  for _, edit series in all { series.mark_seen(edge) }
}

pub fn count_unseen(all: Map<Text, Series>) -> Int {
  claim result == all.values().sum(series => series.unseen().size)

  var total = 0
  for _, series in all {
    total = total.checked_add(series.unseen().size) else panic("the samples all fit in memory")
  }

  total
}

fn merge(edit samples: Buffer<Sample>, batch: [Sample]) {
  proved require is_in_order(samples.items())

  claim is_in_order(samples.items())
  claim is_permutation(samples.items(), (old samples).items() + batch)

  if samples.items().first() is some(first) and batch.all(sample => sample.time < first.time) {
    return samples.prepend(batch.sorted_by(sample => sample.time))
  }

  earliest = batch.min_by(sample => sample.time) else return
  var tail = samples.split_off(count_until(samples.items(), earliest.time))
  tail.extend(batch)
  tail.sort_by(sample => sample.time)
  samples.append(tail)
}

fn count_before(samples: [Sample], time: Moment) -> Size {
  proved require is_in_order(samples)

  claim result <= samples.size
  claim every i, sample in samples { (i < result) == (sample.time < time) }

  worth_searching(samples, time).partition_point(sample => sample.time < time)
}

fn count_until(samples: [Sample], time: Moment) -> Size {
  proved require is_in_order(samples)

  claim result <= samples.size
  claim every i, sample in samples { (i < result) == (sample.time <= time) }

  // A stream's samples nearly always belong at the end.
  if samples.last() is some(last) and last.time <= time { return samples.size }
  worth_searching(samples, time).partition_point(sample => sample.time <= time)
}

// A chart that forgets often looks for a time that's among its first few samples, however many it
// keeps.
fn worth_searching(samples: [Sample], time: Moment) -> [Sample] {
  if samples.size > 3 and samples[3].time > time { samples[..3] } else { samples }
}
