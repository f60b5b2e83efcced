// Says when the labels' dates, and any ruling, make a scan a sure sighting of one label's parcel.
import ./grace { counted_time, is_dated, with_grace }
import ./labels { Label }
import ./scans { Scan }

fn may_join(scan: Scan, label: Label) -> Bool {
  match scan.ruling else return true {
    :assigned(shipment_id) => shipment_id == label.id
    :held => false
  }
}

// Returns what one of the scan's times counts as, if the scan could then be of this label's parcel.
pub fn time_in(scan: Scan, label: Label, time: Moment) -> Moment? {
  spec counted = counted_time(time, scan, label.registered_at)
  claim result == if admits(label, scan, counted) { some(counted) } else { none }

  at = with_grace(time, scan, label.registered_at)
  if label.covers(at) and may_join(scan, label) { at } else { none }
}

// Returns the scan's time, if the labels' dates alone leave it only one, and that's in this
// label's.
pub fn sure_time(scan: Scan, label: Label, labels: [Label]) -> Moment? {
  proved require labels.has(label)
  claim every at: Moment {
    (result == some(at)) == is_sure_time(at, scan, label, labels)
  }

  first = try scan.times().first_where(time => time_in(scan, label, time) is not none)
  at = try time_in(scan, label, first)
  is_only = scan.times().all(time => labels.all(each => (time_in(scan, each, time) else at) == at))
  if is_only { at } else { none }
}

// ## The claims' terms
// These share no helper with the code that they check, so that one slip can't change both.

// Whether the label's dates, and any ruling, let the scan be of its parcel at that time.
pub spec fn admits(label: Label, scan: Scan, at: Moment) -> Bool {
  label.registered_at <= at <= label.expires_at
    and (scan.ruling is none or scan.ruling == some(:assigned(label.id)))
}

// The label admits this time of the scan's, and no label admits another.
pub spec fn is_sure_time(at: Moment, scan: Scan, label: Label, labels: [Label]) -> Bool {
  :dated(times) = scan.timing else return false
  is_dated(at, scan, label.registered_at) and admits(label, scan, at) and every time in times {
    every each in labels {
      counted = counted_time(time, scan, each.registered_at)
      if admits(each, scan, counted) { counted == at }
    }
  }
}
