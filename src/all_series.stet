// Work on all of a chart's shown series, or all of its hidden ones.

import ./sample_list { beyond, has_time }
import ./series { Series }

// Returns the time of the latest sample in any of these series.
pub fn newest_time(all: Map<Text, Series>) -> Moment? {
  claim every _, series in all {
    every sample in series.samples() { result is some(newest) and sample.time <= newest }
  }

  claim if result is some(newest) {
    any _, series in all { has_time(series.samples(), newest) }
  }

  all.filter_map((_, series) => series.samples().last()?.time).max()
}

pub fn mark_all_seen(edit all: Map<Text, Series>, edge: Moment) {
  claim every name: Text {
    all.has(name) == (old all).has(name)
      and if all.get(name) is some(now) and (old all).get(name) is some(before) {
        identical(now.samples(), before.samples())
          and identical(now.unseen(), beyond(before.unseen(), edge))
      }
  }

  claim every _, series in all { series.is_marked(edge) }
  claim if every _, series in old all { series.is_marked(edge) } { identical(all, old all) }
  claim newest_time(all) == newest_time(old all)

  for _, edit series in all { series.mark_seen(edge) }
}

pub fn count_unseen(all: Map<Text, Series>) -> Int {
  claim result == all.values().sum(series => series.unseen().size)

  var total = 0
  for _, series in all {
    total = total.checked_add(series.unseen().size) else panic("the samples all fit in memory")
  }

  total
}
