// Says when a tracking number may be used again.

// What's known of the number's latest shipment. `uploads` has the time at which each scan of the
// number was received, whichever shipment it went to.
pub data LastUse {
  registered_at: Moment,
  expires_at: Moment,
  quiet_period: Duration,
  is_delivered: Bool,
  uploads: List<Moment>,
}

// The quiet period runs from the last upload, or from the label's expiry if that's later and the
// parcel was never delivered. No scanner's clock comes into it, since one may yet be corrected.
// A number is also kept until its label expires, so that two labels' dates never overlap.
pub fn LastUse.free_at(self) -> Moment {
  claim result >= @expires_at and result >= @registered_at + @quiet_period
  claim every upload in @uploads { result >= upload + @quiet_period }
  claim if not @is_delivered { result >= @expires_at + @quiet_period }

  // It's kept no longer than one of those asks.
  claim result == @expires_at
    or result == @registered_at + @quiet_period
    or (not @is_delivered and result == @expires_at + @quiet_period)
    or any upload in @uploads { result == upload + @quiet_period }

  last_heard = max(@registered_at, @uploads.max() else @registered_at)
  quiet_from = if @is_delivered { last_heard } else { max(last_heard, @expires_at) }
  max(quiet_from + @quiet_period, @expires_at)
}

// The harm: a scan of the old parcel is taken for the new one's. Whatever its scanner's clock turns
// out to have been, a scan that was known before the reuse is a whole quiet period older than it.
pub proof fn known_scans_stay_behind(last: LastUse, received_at: Moment, happened_at: Moment) {
  require last.uploads.has(received_at), happened_at <= received_at
  claim happened_at + last.quiet_period <= last.free_at()
}
