// Finds the series whose feeds have gone quiet.

import ./options { Period }
import ./sample_list { is_newest_until }
import ./series { Series }

// `since` is the time of the series' newest sample at or before the clock.
pub data Stale { series: Text, since: Moment }

// Returns the series that are stale at this time, in order of name.
pub fn stale_at(all: Map<Text, Series>, now: Moment, limit: Period) -> List<Stale> {
  claim every stale in result {
    all.get(stale.series) is some(series)
      and is_newest_until(series.samples(), stale.since, now)
      and now - stale.since > limit
  }

  claim every name, series in all {
    every since: Moment {
      if is_newest_until(series.samples(), since, now) and now - since > limit {
        any stale in result { stale.series == name and stale.since == since }
      }
    }
  }

  claim every i in 1..result.size { result[i - 1].series < result[i].series }

  var found = List<Stale>()
  for name, series in all {
    invariant every stale in found { not _rest.has(stale.series) }
    invariant every stale in found {
      all.get(stale.series) is some(its)
        and its.newest_until(now) == stale.since
        and now - stale.since > limit
    }

    invariant every j in 0..found.size {
      every i in 0..j { found[i].series != found[j].series }
    }

    if series.newest_until(now) is some(since) and now - since > limit {
      found.push(Stale { series: name, since })
    }
  }

  found.sort_by(stale => stale.series[..])
  found
}
