// Works out each shipment's lifetime and trail from the scans of its number, and says which scans
// fit it.
import ./grace { is_dated, may_count_as, with_grace }
import ./labels { Label }
import ./returns { is_return, shows_return }
import ./scans { Scan }
import ./sightings { admits, is_sure_time, sure_time, time_in }
import ./travel { Network, Sighting }

// What's known of one shipment. It lives from `from` to `until`. `sure_until` is the same, unless
// the parcel may have been seen after its delivery, and is then that delivery's time. `disputed`
// has the sightings that contradict each other, which are kept out of `trail` because nothing says
// which is wrong.
pub data Journey {
  shipment_id: Int,
  from: Moment,
  until: Moment,
  sure_until: Moment,
  trail: List<Sighting>,
  disputed: List<Sighting>,
}

// Returns where and when the scans with a sure time saw this label's parcel.
fn find_reports(label: Label, labels: [Label], scans: [Scan]) -> List<Sighting> {
  proved require labels.has(label)
  claim every seen: Sighting { result.has(seen) == is_sighting(seen, label, labels, scans) }

  scans.filter_map(scan => {
    Sighting { depot_id: scan.depot_id, at: try sure_time(scan, label, labels) }
  })
}

// Returns each time at which a dated scan may show this label's parcel being delivered.
fn possible_deliveries(label: Label, scans: [Scan]) -> List<Moment> {
  claim every at: Moment { result.has(at) == may_be_delivered(at, label, scans) }

  scans
    .filter(scan => scan.kind == :delivered)
    .flat_map(scan => scan.times().filter_map(time => time_in(scan, label, time)))
}

// Only the scans' own times and rulings count as evidence. So no match rests on another that was
// inferred, and the order of the scans makes no difference.
pub fn trace(label: Label, labels: [Label], scans: [Scan], network: Network) -> Journey {
  proved require labels.has(label)
  spec facts = Facts { label, labels, scans, network }
  claim facts.lead_to(result)

  reports = find_reports(label, labels, scans)
  agreed = reports.filter(seen => reports.all(other => network.allows(seen, other)))
  disputed = reports.filter(seen => not reports.all(other => network.allows(seen, other)))
  prove every seen: Sighting { agreed.has(seen) == facts.is_agreed(seen) }

  // It takes a sure delivery to end a lifetime, but a later one that's unsure may be real too.
  is_delivered = scans.any(scan => {
    scan.kind == :delivered
      and sure_time(scan, label, labels) is some(at)
      and agreed.has(Sighting { depot_id: scan.depot_id, at })
  })

  prove is_delivered == facts.is_surely_delivered()
  last_delivery = possible_deliveries(label, scans).max()
  prove if is_delivered { last_delivery is not none }
  sure_until = if is_delivered and last_delivery is some(at) { at } else { label.expires_at }

  // A parcel that's seen after its delivery may have come back, and gone anywhere since.
  may_be_back = scans.any(scan => is_return(scan, sure_until, label, labels))
  until = if may_be_back { label.expires_at } else { sure_until }
  var trail = agreed.filter(seen => seen.at <= sure_until)
  trail.sort_by(seen => seen.at)
  Journey { shipment_id: label.id, from: label.registered_at, until, sure_until, trail, disputed }
}

// Whether the parcel could have been at the depot at that time.
pub fn Journey.allows(self, depot_id: Int, at: Moment, network: Network) -> Bool {
  claim result == (@from <= at <= @until and network.is_open(@trail, depot_id, at))

  @from <= at <= @until and @trail.all(seen => network.allows(seen, Sighting { depot_id, at }))
}

// A scan fits if the parcel could have been at its depot at a time that the scan may count as.
pub fn Journey.fits(self, scan: Scan, network: Network) -> Bool {
  claim result == any at: Moment {
    may_count_as(at, scan, @from)
      and @from <= at <= @until
      and network.is_open(@trail, scan.depot_id, at)
  }

  @fits_by(@until, scan, network)
}

// Whether it fits at some time up to `last`.
pub fn Journey.fits_by(self, last: Moment, scan: Scan, network: Network) -> Bool {
  claim result == any at: Moment {
    may_count_as(at, scan, @from)
      and @from <= at <= min(last, @until)
      and network.is_open(@trail, scan.depot_id, at)
  }

  if scan.timing is :undated {
    from = max(@from, scan.not_before else @from)
    network.allows_visit(@trail, scan.depot_id, from, min(min(last, @until), scan.received_at))
  } else {
    scan.times().any(time => {
      at = with_grace(time, scan, @from)
      at <= last and @allows(scan.depot_id, at, network)
    })
  }
}

// Whether the scan may be one of the sightings that contradict each other, or can only be of this
// parcel if it came back from its delivery.
pub fn Journey.disputes(self, scan: Scan, network: Network) -> Bool {
  claim result
    == ((any seen in @disputed {
      seen.depot_id == scan.depot_id and is_dated(seen.at, scan, @from)
    }) or (@sure_until < @until and not @fits_by(@sure_until, scan, network)))

  is_disputed = scan.times().any(time => {
    @disputed.has(Sighting { depot_id: scan.depot_id, at: with_grace(time, scan, @from) })
  })

  is_disputed or (@sure_until < @until and not @fits_by(@sure_until, scan, network))
}

// ## The claims' terms
// These share no helper with the code that they check, so that one slip can't change both.

// Whether a scan with a sure time saw the label's parcel there.
spec fn is_sighting(seen: Sighting, label: Label, labels: [Label], scans: [Scan]) -> Bool {
  any scan in scans {
    scan.depot_id == seen.depot_id and is_sure_time(seen.at, scan, label, labels)
  }
}

// Whether a dated scan may show the label's parcel being delivered then.
pub spec fn may_be_delivered(at: Moment, label: Label, scans: [Scan]) -> Bool {
  any scan in scans {
    scan.kind == :delivered and is_dated(at, scan, label.registered_at) and admits(label, scan, at)
  }
}

// One label, and all that's known of its number.
pub spec data Facts { label: Label, labels: [Label], scans: [Scan], network: Network }

pub spec fn Facts.is_reported(self, seen: Sighting) -> Bool {
  is_sighting(seen, @label, @labels, @scans)
}

// It's reported, and nothing that's reported contradicts it.
pub spec fn Facts.is_agreed(self, seen: Sighting) -> Bool {
  @is_reported(seen) and every other: Sighting {
    if @is_reported(other) { @network.allows(seen, other) }
  }
}

pub spec fn Facts.is_surely_delivered(self) -> Bool {
  any scan in @scans {
    scan.kind == :delivered and any at: Moment {
      is_sure_time(at, scan, @label, @labels)
        and @is_agreed(Sighting { depot_id: scan.depot_id, at })
    }
  }
}

// A parcel that was surely delivered is on its way until the last time at which it may have been.
// Any other is until its label expires.
pub spec fn Facts.ends_way_at(self, until: Moment) -> Bool {
  if not @is_surely_delivered() { return until == @label.expires_at }
  may_be_delivered(until, @label, @scans) and every at: Moment {
    if may_be_delivered(at, @label, @scans) { at <= until }
  }
}

// Whether some scan shows the parcel coming back from a delivery at that time.
pub spec fn Facts.shows_return_after(self, at: Moment) -> Bool {
  any scan in @scans { shows_return(scan, at, @label, @labels) }
}

// Whether the journey has just the lifetime, the trail and the disputes that these facts give it.
pub spec fn Facts.lead_to(self, journey: Journey) -> Bool {
  has_trail = every seen: Sighting {
    journey.trail.has(seen) == (@is_agreed(seen) and seen.at <= journey.sure_until)
  }

  has_disputes = every seen: Sighting {
    journey.disputed.has(seen) == (@is_reported(seen) and not @is_agreed(seen))
  }

  journey.shipment_id == @label.id
    and journey.from == @label.registered_at
    and journey.sure_until <= journey.until <= @label.expires_at
    and @ends_way_at(journey.sure_until)
    and journey.until
      == (if @shows_return_after(journey.sure_until) {
        @label.expires_at
      } else {
        journey.sure_until
      })
    and has_trail
    and has_disputes
}
