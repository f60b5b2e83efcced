// Works out each shipment's lifetime and trail from the scans of its number, and says which scans
// fit it.
import json { Json }
import sql { Row }
import ./travel { Network, Sighting }

// One use of a tracking number.
pub data Label { id: Int, origin_id: Int, registered_at: Moment, expires_at: Moment }
pub Label is Row

fn Label.covers(self, at: Moment) -> Bool { @registered_at <= at <= @expires_at }
fn Label.start(self) -> Sighting { Sighting { depot_id: @origin_id, at: @registered_at } }

pub type Kind = collected | arrived | departed | out_for_delivery | delivered
pub Kind is Json
pub Kind is Row

// A supervisor's decision about a scan.
pub type Ruling = assigned(shipment_id: Int) | held

// `times` has each time at which the scan may have happened, and is empty if it's undated.
pub data Scan {
  depot_id: Int,
  kind: Kind,
  times: List<Moment>,
  received_at: Moment,
  ruling: Ruling? = none,
} where times.all(at => at <= received_at)

fn Scan.may_join(self, label: Label) -> Bool {
  match @ruling else return true {
    :assigned(shipment_id) => shipment_id == label.id
    :held => false
  }
}

// Returns the scan's time, if the labels' dates alone leave it only one, and that's in this
// label's.
fn Scan.sure_time(self, label: Label, labels: [Label]) -> Moment? {
  [at] =
    @times.filter(at => labels.any(each => @may_join(each) and each.covers(at))) else return none

  if @may_join(label) and label.covers(at) { at } else { none }
}

// What's known of one shipment. It lives from `from` to `until`. `disputed` has the sightings that
// contradict each other, which are kept out of `trail` because nothing says which is wrong.
pub data Journey {
  shipment_id: Int,
  from: Moment,
  until: Moment,
  trail: List<Sighting>,
  disputed: List<Sighting>,
}

data Report { seen: Sighting, kind: Kind }

fn Report.agrees_with(self, reports: [Report], network: Network) -> Bool {
  reports.all(other => network.allows(@seen, other.seen))
}

// Returns each time at which a dated scan may show this label's parcel being delivered.
fn possible_deliveries(label: Label, scans: [Scan], network: Network) -> List<Moment> {
  scans.filter(scan => scan.kind == :delivered and scan.may_join(label)).flat_map(scan => {
    scan.times.filter(at => {
      label.covers(at) and network.allows(label.start(), Sighting { depot_id: scan.depot_id, at })
    })
  })
}

// Only scans with a sure time count as evidence. So no match rests on another that was inferred,
// and the order of the scans makes no difference.
pub fn trace(label: Label, labels: [Label], scans: [Scan], network: Network) -> Journey {
  claim result.shipment_id == label.id
  claim result.from == label.registered_at and result.until <= label.expires_at

  start = label.start()
  reports = scans.filter_map(scan => {
    seen = Sighting { depot_id: scan.depot_id, at: try scan.sure_time(label, labels) }
    if network.allows(start, seen) { Report { seen, kind: scan.kind } } else { none }
  })

  agreed = reports.filter(report => report.agrees_with(reports, network))
  disputed =
    reports.filter(report => not report.agrees_with(reports, network)).map(each => each.seen)

  // It takes a sure delivery to end a lifetime, but a later one that's in doubt may be real too.
  is_delivered = agreed.any(report => report.kind == :delivered)
  last_delivery = possible_deliveries(label, scans, network).max()
  until = if is_delivered and last_delivery is some(at) { at } else { label.expires_at }
  var trail = agreed.map(report => report.seen).filter(seen => seen.at <= until)
  trail.push(start)
  trail.sort_by(seen => seen.at)
  Journey { shipment_id: label.id, from: label.registered_at, until, trail, disputed }
}

// Whether the parcel could have been at the depot at that time.
pub fn Journey.allows(self, depot_id: Int, at: Moment, network: Network) -> Bool {
  claim result == (@from <= at <= @until and network.is_open(@trail, depot_id, at))

  @from <= at <= @until and @trail.all(seen => network.allows(seen, Sighting { depot_id, at }))
}

// A scan fits if the parcel could have been at its depot at a time when it may have been made.
pub fn Journey.fits(self, scan: Scan, network: Network) -> Bool {
  claim result == any at: Moment {
    (if scan.times.is_empty() { at <= scan.received_at } else { scan.times.has(at) })
      and @from <= at <= @until
      and network.is_open(@trail, scan.depot_id, at)
  }

  if scan.times.is_empty() {
    network.allows_visit(@trail, scan.depot_id, @from, min(@until, scan.received_at))
  } else {
    scan.times.any(at => @allows(scan.depot_id, at, network))
  }
}

// Whether the scan may be one of the sightings that contradict each other.
pub fn Journey.disputes(self, scan: Scan) -> Bool {
  claim result
    == any seen in @disputed { seen.depot_id == scan.depot_id and scan.times.has(seen.at) }

  scan.times.any(at => @disputed.has(Sighting { depot_id: scan.depot_id, at }))
}
