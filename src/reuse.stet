// Says when a tracking number may be used again.
import ./labels { Label }
import ./matching { Match }
import ./scans { Scan }
import ./travel { Network }

// What's known of the number's latest shipment. `uploads` has the time at which each scan of the
// number was received, whichever shipment it went to.
pub data LastUse { label: Label, is_delivered: Bool, uploads: List<Moment> }

// The quiet period runs from the last upload, or from the label's expiry if that's later and the
// parcel was never delivered. No scanner's clock comes into it, since one may yet be corrected.
// A number is also kept until its label expires, so that two labels' dates never overlap.
pub fn LastUse.free_at(self) -> Moment {
  claim result >= @label.expires_at and result >= @label.registered_at + @label.quiet_period
  claim every upload in @uploads { result >= upload + @label.quiet_period }
  claim if not @is_delivered { result >= @label.expires_at + @label.quiet_period }

  // It's kept no longer than one of those asks.
  claim result == @label.expires_at
    or result == @label.registered_at + @label.quiet_period
    or (not @is_delivered and result == @label.expires_at + @label.quiet_period)
    or any upload in @uploads { result == upload + @label.quiet_period }

  last_heard = max(@label.registered_at, @uploads.max() else @label.registered_at)
  quiet_from = if @is_delivered { last_heard } else { max(last_heard, @label.expires_at) }
  max(quiet_from + @label.quiet_period, @label.expires_at)
}

// Takes the number's latest label, its last `number_full`, and all of its scans with their matches.
pub fn free_at(label: Label, refused_at: Moment?, scans: [Scan], matches: [Match]) -> Moment {
  proved require matches.size == scans.size
  spec is_delivered = any i, scan in scans {
    scan.kind == :delivered and matches[i].outcome == :shipment(label.id)
  }

  claim every now: Moment {
    (now >= result)
      == (now >= label.expires_at
        and now >= label.registered_at + label.quiet_period
        and (is_delivered or now >= label.expires_at + label.quiet_period)
        and (every scan in scans { now >= scan.received_at + label.quiet_period })
        and if refused_at is some(at) { now >= at + label.quiet_period })
  }

  var uploads = scans.map(scan => scan.received_at)
  if refused_at is some(at) { uploads.push(at) }
  last_use = LastUse {
    label,
    is_delivered: any i, found in matches {
      found.outcome == :shipment(label.id) and scans[i].kind == :delivered
    },
    uploads,
  }

  last_use.free_at()
}

// The harm: a scan of the old parcel is taken for the new one's. Whatever its scanner's clock turns
// out to have been, a scan that was known before the reuse is a whole quiet period older than it.
pub proof fn known_scans_stay_behind(last: LastUse, received_at: Moment, happened_at: Moment) {
  require last.uploads.has(received_at), happened_at <= received_at
  claim happened_at + last.label.quiet_period <= last.free_at()
}

// The harm: a parcel is handed in under a number that's free, before it has a label, and an earlier
// recipient is given its undated scan. `last` has the number's latest label at the upload.
pub proof fn free_number_takes_no_undated_scan(
  labels: [Label],
  scans: [Scan],
  network: Network,
  index: Size,
  last: LastUse,
) {
  require index < scans.size, scans[index].timing is not :dated(_), scans[index].ruling is none
  require labels.has(last.label), last.label.registered_at <= scans[index].received_at
  require every label in labels {
    label == last.label
      or label.registered_at < last.label.registered_at
      or label.registered_at > scans[index].received_at
  }

  require scans[index].received_at >= last.free_at()
  claim matching.match_all(labels, scans, network)[index].outcome is :review(_)
}
