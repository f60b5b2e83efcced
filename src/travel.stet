// Says where a parcel could have been, given where it was seen and how long travel takes.

pub data Sighting { depot_id: Int, at: Moment }

// The least time between two depots, by any route and in either direction. A key has the lower id
// first.
pub data Network { least_times: Map<(Int, Int), Duration> = Map() }

// A pair of depots that nobody has timed rules nothing out.
pub fn Network.least_time(self, one: Int, other: Int) -> Duration {
  claim if one <= other { result == (@least_times.get((one, other)) else 0s) }
  claim if other <= one { result == (@least_times.get((other, one)) else 0s) }

  @least_times.get((min(one, other), max(one, other))) else 0s
}

// Whether one parcel could have been seen at both.
pub fn Network.allows(self, one: Sighting, other: Sighting) -> Bool {
  claim result
    == ((one.at.micros() - other.at.micros()).abs()
      >= @least_time(one.depot_id, other.depot_id).micros())

  (one.at - other.at).abs() >= @least_time(one.depot_id, other.depot_id)
}

// Whether a parcel with this trail could also have been at the depot, at some time from `from` to
// `until`. The trail may be in any order, but this is quickest if it's in order of time.
pub fn Network.allows_visit(
  self,
  trail: [Sighting],
  depot_id: Int,
  from: Moment,
  until: Moment,
) -> Bool {
  claim result == any at: Moment { from <= at <= until and @is_open(trail, depot_id, at) }

  var earliest = from
  while earliest <= until {
    invariant earliest >= from
    invariant every at: Moment {
      if from <= at < earliest { not @is_open(trail, depot_id, at) }
    }

    tried = earliest
    for index, seen in trail {
      invariant earliest >= tried
      invariant if earliest == tried { @is_open(trail[..index], depot_id, tried) }

      if @allows(seen, Sighting { depot_id, at: earliest }) { continue }
      least_time = @least_time(seen.depot_id, depot_id)
      if least_time > until - seen.at { return false }
      earliest = seen.at + least_time
    }

    if earliest == tried { return true }
  }

  false
}

pub spec fn Network.is_open(self, trail: [Sighting], depot_id: Int, at: Moment) -> Bool {
  every seen in trail { @allows(seen, Sighting { depot_id, at }) }
}
