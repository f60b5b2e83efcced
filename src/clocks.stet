// Works out when a scan may really have happened, from what its scanner's clock showed.

// A span of real time in which a scanner's clock was off. `ahead_by` is negative if it was slow.
pub data Period { from: Moment, until: Moment, ahead_by: Duration }

fn Period.covers(self, at: Moment) -> Bool { @from <= at < @until }

// A clock that's a little fast is ordinary, and nobody records it.
const tolerance = 5m

// The earliest time of a scan that's uploaded after its scanner checked in. The hour allows for
// delays and ordinary drift.
pub fn not_before(checked_in_at: Moment) -> Moment { checked_in_at - 1h }

// Whether the clock showed `reading` at the real time `at`.
spec fn showed(periods: [Period], reading: Moment, at: Moment) -> Bool {
  is_off = any period in periods { period.from <= at < period.until }
  (not is_off and at == reading) or any period in periods {
    period.from <= at < period.until and at.micros() + period.ahead_by.micros() == reading.micros()
  }
}

// Returns each real time at which the clock showed `reading`. A clock that's set back shows some
// readings twice, and one that's set forward skips some.
fn real_times(reading: Moment, periods: [Period]) -> List<Moment> {
  claim every at: Moment { result.has(at) == showed(periods, reading, at) }

  var times = periods.filter_map(period => {
    at = try Moment.checked_from_micros(reading.micros() - period.ahead_by.micros())
    if period.covers(at) { at } else { none }
  })

  if not periods.any(period => period.covers(reading)) { times.push(reading) }
  times
}

// Returns the times at which a scan may have happened. If there are none, because it has no reading
// or an impossible one, the scan is undated, and all that's known is that it came before its
// upload.
pub fn possible_times(reading: Moment?, received_at: Moment, periods: [Period]) -> List<Moment> {
  claim every at in result { at <= received_at }
  claim if reading is none { result.is_empty() }
  claim if reading is some(shown) {
    every at: Moment {
      if at < received_at { result.has(at) == showed(periods, shown, at) }
    }
  }

  // The upload's own time also stands for the five minutes after it.
  claim if reading is some(shown) {
    result.has(received_at) == any at: Moment {
      received_at <= at <= received_at + 5m and showed(periods, shown, at)
    }
  }

  // Supervisors see these times, so one that was listed twice would pass for two.
  claim every at in result { result.count_of(at) == 1 }

  real = real_times(reading else return [], periods)
  var times = List<Moment>()
  for index, at in real {
    invariant times.has(received_at)
      == real[..index].any(each => received_at <= each <= received_at + tolerance)

    if at <= received_at + tolerance { times.push_unique(min(at, received_at)) }
  }

  times
}
