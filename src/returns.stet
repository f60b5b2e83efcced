// Says which scans suggest that a parcel came back after its delivery. That takes less than a
// sighting does, since a return only ever sends scans to review.
import ./grace { counted_time, with_grace }
import ./labels { Label }
import ./scans { Scan }
import ./sightings { is_sure_time, sure_time }

// Whether the scan shows this label's parcel coming back from a delivery at that time.
pub fn is_return(scan: Scan, delivered_at: Moment, label: Label, labels: [Label]) -> Bool {
  proved require labels.has(label)
  claim result == shows_return(scan, delivered_at, label, labels)

  if scan.ruling is some(:assigned(id)) and id != label.id { return false }
  is_later_sighting(scan, delivered_at, label, labels)
    or has_one_later_time_in_dates(scan, delivered_at, label)
    or is_between_delivery_and_reuse(scan, delivered_at, label, labels)
}

// Holding a scan doesn't hide the return that it shows.
fn is_later_sighting(scan: Scan, delivered_at: Moment, label: Label, labels: [Label]) -> Bool {
  proved require labels.has(label)

  sighted_at = if scan.ruling is some(:held) {
    sure_time(Scan { ..scan, ruling: none }, label, labels)
  } else {
    sure_time(scan, label, labels)
  }

  sighted_at is some(at) and at > delivered_at
}

// The next label's grace may be all that keeps such a scan from being a sighting.
fn has_one_later_time_in_dates(scan: Scan, delivered_at: Moment, label: Label) -> Bool {
  scan.times() is [at] and at > delivered_at and label.covers(at)
}

// Its times may be after the label expired, so long as none reaches a later label's grace.
fn is_between_delivery_and_reuse(
  scan: Scan,
  delivered_at: Moment,
  label: Label,
  labels: [Label],
) -> Bool {
  :dated(times) = scan.timing else return false
  times.all(
    time => time > delivered_at and labels.all(each => {
      each.registered_at <= label.registered_at
        or with_grace(time, scan, each.registered_at) < each.registered_at
    })
  )
}

// ## The claims' terms
// These share no helper with the code that they check, so that one slip can't change both.

// Whether the time is before each label that came after this one, even with the grace.
pub spec fn precedes_reuse(time: Moment, scan: Scan, label: Label, labels: [Label]) -> Bool {
  every later in labels {
    if later.registered_at > label.registered_at {
      counted_time(time, scan, later.registered_at) < later.registered_at
    }
  }
}

// Whether the scan shows the label's parcel coming back from a delivery at that time.
pub spec fn shows_return(scan: Scan, delivered_at: Moment, label: Label, labels: [Label]) -> Bool {
  if scan.ruling is some(:assigned(id)) and id != label.id { return false }
  :dated(times) = scan.timing else return false
  unheld = if scan.ruling is some(:held) { Scan { ..scan, ruling: none } } else { scan }
  is_sighted = any at: Moment {
    at > delivered_at and is_sure_time(at, unheld, label, labels)
  }

  is_in_dates = times.size == 1
    and times[0] > delivered_at
    and label.registered_at <= times[0] <= label.expires_at
  is_before_reuse = every time in times {
    time > delivered_at and precedes_reuse(time, scan, label, labels)
  }

  is_sighted or is_in_dates or is_before_reuse
}
