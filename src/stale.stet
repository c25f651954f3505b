// Finds the series whose feeds have gone quiet.

import ./options { Period }
import ./series { Series }

// `since` is the time of the series' newest sample at or before the clock.
pub data Stale { series: Text, since: Moment }

// Returns the series that are stale at this time, in order of name.
pub fn stale_at(all: Map<Text, Series>, now: Moment, limit: Period) -> List<Stale> {
  var found = List<Stale>()
  for name, series in all {
    if series.newest_until(now) is some(since) and now - since > limit {
      found.push(Stale { series: name, since })
    }
  }

  found.sort_by(stale => stale.series[..])
  found
}
