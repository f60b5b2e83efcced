// A clock that's a little slow is ordinary, and makes a parcel's first scans seem to come before
// its label. The grace lets those count as made at the registration.
import ./scans { Scan, may_be_from }

const length = 5m

// Returns what one of the scan's times counts as, for a label that was registered at that moment.
// It's never later than the upload.
pub fn with_grace(time: Moment, scan: Scan, registered_at: Moment) -> Moment {
  claim result == counted_time(time, scan, registered_at)

  has_grace = time < registered_at <= scan.received_at and registered_at - time <= length
  if has_grace { registered_at } else { time }
}

// ## The claims' terms
// These share no helper with the code that they check, so that one slip can't change both.

// A time up to five minutes before a registration counts as that moment, unless the scan was
// uploaded before it.
pub spec fn counted_time(time: Moment, scan: Scan, registered_at: Moment) -> Moment {
  if scan.received_at < registered_at { return time }
  if 0 <= registered_at.micros() - time.micros() <= 300_000_000 { registered_at } else { time }
}

// Whether one of the scan's possible times counts as `at`, for a label with that registration.
pub spec fn is_dated(at: Moment, scan: Scan, registered_at: Moment) -> Bool {
  scan.timing is :dated(times)
    and any time in times { counted_time(time, scan, registered_at) == at }
}

// An undated scan has no grace.
pub spec fn may_count_as(at: Moment, scan: Scan, registered_at: Moment) -> Bool {
  if scan.timing is :undated { may_be_from(at, scan) } else { is_dated(at, scan, registered_at) }
}
