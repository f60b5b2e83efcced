// Says which scans are in doubt, and so wait for a supervisor even if just one shipment fits.
import ./labels { Label }
import ./scans { Scan }

// Whether an undated scan may be an earlier parcel's that was sent again, or of a parcel that has
// no label yet. The second is so once the latest label is old enough that its number could be free.
pub fn is_in_doubt(scan: Scan, labels: [Label]) -> Bool {
  claim result == is_doubtful(scan, labels)

  if scan.timing is not :undated { return false }
  if scan.may_be_resent { return true }
  latest = labels.map(label => label.registered_at).filter(at => at <= scan.received_at).max()
  labels.any(label => {
    label.registered_at == latest
      and scan.received_at >= max(label.expires_at, label.registered_at + label.quiet_period)
  })
}

// ## The claims' terms
// These share no helper with the code that they check, so that one slip can't change both.

// It's undated, and either it may be resent, or at its upload the latest label had expired and was
// its quiet period old.
pub spec fn is_doubtful(scan: Scan, labels: [Label]) -> Bool {
  is_late = any label in labels {
    label.registered_at <= scan.received_at
      and label.expires_at <= scan.received_at
      and label.registered_at + label.quiet_period <= scan.received_at
      and every other in labels {
        other.registered_at <= label.registered_at or other.registered_at > scan.received_at
      }
  }

  scan.timing is :undated and (scan.may_be_resent or is_late)
}
