// Works out each shipment's lifetime and trail from the scans of its number, and says which scans
// fit it.
import json { Json }
import sql { Row }
import ./travel { Network, Sighting }

// One use of a tracking number. Its origin isn't here, since a parcel may be handed in anywhere.
pub data Label { id: Int, registered_at: Moment, expires_at: Moment, quiet_period: Duration }
pub Label is Row

fn Label.covers(self, at: Moment) -> Bool { @registered_at <= at <= @expires_at }

pub type Kind = collected | arrived | departed | out_for_delivery | delivered
pub Kind is Json
pub Kind is Row

// A supervisor's decision about a scan.
pub type Ruling = assigned(shipment_id: Int) | held

pub type Times = List<Moment> where not it.is_empty()

// What's known of when a scan was made. A dated one has each time at which it may have been. One
// that's `before_check_in` had some, but all were earlier than its `not_before`.
pub type Timing = dated(Times) | undated | before_check_in

// A scan whose clock gives it no possible time is undated.
pub fn Timing.of(take times: List<Moment>) -> Timing {
  claim result.times() == times
  claim (result is :undated) == times.is_empty() and result is not :before_check_in

  if times.is_empty() { :undated } else { :dated(times) }
}

// To ask why a scan has none, match on its case.
pub fn Timing.times(self) -> [Moment] {
  claim if self is :dated(times) { result == times } else { result.is_empty() }

  if self is :dated(times) { times } else { [] }
}

// It `may_be_resent` if its scanner sent one just like it before the number was reused.
pub data Scan {
  depot_id: Int,
  kind: Kind,
  timing: Timing,
  received_at: Moment,
  ruling: Ruling? = none,
  not_before: Moment? = none,
  may_be_resent: Bool = false,
} where timing.times().all(at => at <= received_at)

pub fn Scan.times(self) -> [Moment] { @timing.times() }

// Rules out the times that a check-in says are too early.
pub fn Scan.since(self, not_before: Moment?) -> Scan {
  proved require @not_before is none and @timing is not :before_check_in
  spec is_too_early = not_before is some(earliest) and every at in @times() { at < earliest }
  claim (result.timing is :before_check_in) == (@timing is :dated(_) and is_too_early)
  claim (result.timing is :undated) == (@timing is :undated)
  claim result.times()
    == if not_before is some(earliest) { @times().filter(at => at >= earliest) } else { @times() }

  claim result.not_before == not_before and result.received_at == @received_at
  claim result.depot_id == @depot_id and result.kind == @kind and result.ruling == @ruling
  claim result.may_be_resent == @may_be_resent

  // The harm: a scan loses a time that the check-in allows, or gains one, as it would if it passed
  // for undated.
  claim every at: Moment {
    may_be_from(at, result) == (may_be_from(at, self) and at >= (not_before else at))
  }

  earliest = not_before else return self
  :dated(times) = @timing else return Scan { ..self, not_before }
  left = times.filter(at => at >= earliest)
  Scan { ..self, not_before, timing: if left.is_empty() { :before_check_in } else { :dated(left) } }
}

// A clock that's a little slow is ordinary, and makes a parcel's first scans seem to come before
// its label.
const grace = 5m

// Returns what one of the scan's times counts as, for a label that was registered at that moment.
// It's never later than the upload.
pub fn Scan.with_grace(self, time: Moment, registered_at: Moment) -> Moment {
  claim result == counted_time(time, self, registered_at)

  has_grace = time < registered_at <= @received_at and registered_at - time <= grace
  if has_grace { registered_at } else { time }
}

// Whether an undated scan may be an earlier parcel's that was sent again, or of a parcel that has
// no label yet. The second is so once the latest label is old enough that its number could be free.
pub fn Scan.is_in_doubt(self, labels: [Label]) -> Bool {
  claim result == is_doubtful(self, labels)

  if @timing is not :undated { return false }
  if @may_be_resent { return true }
  latest = labels.map(label => label.registered_at).filter(at => at <= @received_at).max()
  labels.any(label => {
    label.registered_at == latest
      and @received_at >= max(label.expires_at, label.registered_at + label.quiet_period)
  })
}

fn Scan.may_join(self, label: Label) -> Bool {
  match @ruling else return true {
    :assigned(shipment_id) => shipment_id == label.id
    :held => false
  }
}

// Returns what one of the scan's times counts as, if the scan could then be of this label's parcel.
fn Scan.time_in(self, label: Label, time: Moment) -> Moment? {
  spec counted = counted_time(time, self, label.registered_at)
  claim result == if admits(label, self, counted) { some(counted) } else { none }

  at = @with_grace(time, label.registered_at)
  if label.covers(at) and @may_join(label) { at } else { none }
}

// Returns the scan's time, if the labels' dates alone leave it only one, and that's in this
// label's.
fn Scan.sure_time(self, label: Label, labels: [Label]) -> Moment? {
  proved require labels.has(label)
  claim every at: Moment {
    (result == some(at)) == is_sure_time(at, self, label, labels)
  }

  first = try @times().first_where(time => @time_in(label, time) is not none)
  at = try @time_in(label, first)
  is_only = @times().all(time => labels.all(each => (@time_in(each, time) else at) == at))
  if is_only { at } else { none }
}

// What's known of one shipment. It lives from `from` to `until`. `sure_until` is the same, unless
// the parcel may have been seen after its delivery, and is then that delivery's time. `disputed`
// has the sightings that contradict each other, which are kept out of `trail` because nothing says
// which is wrong.
pub data Journey {
  shipment_id: Int,
  from: Moment,
  until: Moment,
  sure_until: Moment,
  trail: List<Sighting>,
  disputed: List<Sighting>,
}

// Returns where and when the scans with a sure time saw this label's parcel.
fn find_reports(label: Label, labels: [Label], scans: [Scan]) -> List<Sighting> {
  proved require labels.has(label)
  claim every seen: Sighting { result.has(seen) == is_sighting(seen, label, labels, scans) }

  scans.filter_map(scan => {
    Sighting { depot_id: scan.depot_id, at: try scan.sure_time(label, labels) }
  })
}

// Returns each time at which a dated scan may show this label's parcel being delivered.
fn possible_deliveries(label: Label, scans: [Scan]) -> List<Moment> {
  claim every at: Moment { result.has(at) == may_be_delivered(at, label, scans) }

  scans
    .filter(scan => scan.kind == :delivered)
    .flat_map(scan => scan.times().filter_map(time => scan.time_in(label, time)))
}

// Whether the scan suggests that this label's parcel came back from a delivery at that time. That
// takes less than a sighting does, since a return only ever sends scans to review.
fn Scan.is_return(self, delivered_at: Moment, label: Label, labels: [Label]) -> Bool {
  proved require labels.has(label)
  claim result == shows_return(self, delivered_at, label, labels)

  sighted_at = match @ruling {
    some(:assigned(id)) if id != label.id => return false
    some(:held) => Scan { ..self, ruling: none }.sure_time(label, labels)
    else => @sure_time(label, labels)
  }

  if sighted_at is some(at) and at > delivered_at { return true }

  // The next label's grace may be all that keeps this from being a sighting.
  if @times() is [at] and at > delivered_at and label.covers(at) { return true }

  @timing is :dated(times)
    and times.all(
      time => time > delivered_at and labels.all(each => {
        each.registered_at <= label.registered_at
          or @with_grace(time, each.registered_at) < each.registered_at
      })
    )
}

// Only the scans' own times and rulings count as evidence. So no match rests on another that was
// inferred, and the order of the scans makes no difference.
pub fn trace(label: Label, labels: [Label], scans: [Scan], network: Network) -> Journey {
  proved require labels.has(label)
  spec facts = Facts { label, labels, scans, network }
  claim facts.lead_to(result)

  reports = find_reports(label, labels, scans)
  agreed = reports.filter(seen => reports.all(other => network.allows(seen, other)))
  disputed = reports.filter(seen => not reports.all(other => network.allows(seen, other)))
  prove every seen: Sighting { agreed.has(seen) == facts.is_agreed(seen) }

  // It takes a sure delivery to end a lifetime, but a later one that's unsure may be real too.
  is_delivered = scans.any(scan => {
    scan.kind == :delivered
      and scan.sure_time(label, labels) is some(at)
      and agreed.has(Sighting { depot_id: scan.depot_id, at })
  })

  prove is_delivered == facts.is_surely_delivered()
  last_delivery = possible_deliveries(label, scans).max()
  prove if is_delivered { last_delivery is not none }
  sure_until = if is_delivered and last_delivery is some(at) { at } else { label.expires_at }

  // A parcel that's seen after its delivery may have come back, and gone anywhere since.
  may_be_back = scans.any(scan => scan.is_return(sure_until, label, labels))
  until = if may_be_back { label.expires_at } else { sure_until }
  var trail = agreed.filter(seen => seen.at <= sure_until)
  trail.sort_by(seen => seen.at)
  Journey { shipment_id: label.id, from: label.registered_at, until, sure_until, trail, disputed }
}

// Whether the parcel could have been at the depot at that time.
pub fn Journey.allows(self, depot_id: Int, at: Moment, network: Network) -> Bool {
  claim result == (@from <= at <= @until and network.is_open(@trail, depot_id, at))

  @from <= at <= @until and @trail.all(seen => network.allows(seen, Sighting { depot_id, at }))
}

// A scan fits if the parcel could have been at its depot at a time that the scan may count as.
pub fn Journey.fits(self, scan: Scan, network: Network) -> Bool {
  claim result == any at: Moment {
    may_count_as(at, scan, @from)
      and @from <= at <= @until
      and network.is_open(@trail, scan.depot_id, at)
  }

  @fits_by(@until, scan, network)
}

// Whether it fits at some time up to `last`.
pub fn Journey.fits_by(self, last: Moment, scan: Scan, network: Network) -> Bool {
  claim result == any at: Moment {
    may_count_as(at, scan, @from)
      and @from <= at <= min(last, @until)
      and network.is_open(@trail, scan.depot_id, at)
  }

  if scan.timing is :undated {
    from = max(@from, scan.not_before else @from)
    network.allows_visit(@trail, scan.depot_id, from, min(min(last, @until), scan.received_at))
  } else {
    scan.times().any(time => {
      at = scan.with_grace(time, @from)
      at <= last and @allows(scan.depot_id, at, network)
    })
  }
}

// Whether the scan may be one of the sightings that contradict each other, or can only be of this
// parcel if it came back from its delivery.
pub fn Journey.disputes(self, scan: Scan, network: Network) -> Bool {
  claim result
    == ((any seen in @disputed {
      seen.depot_id == scan.depot_id and is_dated(seen.at, scan, @from)
    }) or (@sure_until < @until and not @fits_by(@sure_until, scan, network)))

  is_disputed = scan.times().any(time => {
    @disputed.has(Sighting { depot_id: scan.depot_id, at: scan.with_grace(time, @from) })
  })

  is_disputed or (@sure_until < @until and not @fits_by(@sure_until, scan, network))
}

// ## The claims' terms
// These share no helper with the code above, so that one slip can't change both.

// Whether the scan may have been made then.
pub spec fn may_be_from(at: Moment, scan: Scan) -> Bool {
  match scan.timing {
    :dated(times) => times.has(at)
    :undated => at <= scan.received_at and if scan.not_before is some(earliest) { earliest <= at }
    :before_check_in => false
  }
}

// A time up to five minutes before a registration counts as that moment, unless the scan was
// uploaded before it.
pub spec fn counted_time(time: Moment, scan: Scan, registered_at: Moment) -> Moment {
  if scan.received_at < registered_at { return time }
  if 0 <= registered_at.micros() - time.micros() <= 300_000_000 { registered_at } else { time }
}

// Whether one of the scan's possible times counts as `at`, for a label with that registration.
pub spec fn is_dated(at: Moment, scan: Scan, registered_at: Moment) -> Bool {
  any time in scan.times() { counted_time(time, scan, registered_at) == at }
}

// An undated scan has no grace.
pub spec fn may_count_as(at: Moment, scan: Scan, registered_at: Moment) -> Bool {
  if scan.timing is :undated { may_be_from(at, scan) } else { is_dated(at, scan, registered_at) }
}

// It's undated, and either it may be resent, or at its upload the latest label had expired and was
// its quiet period old.
pub spec fn is_doubtful(scan: Scan, labels: [Label]) -> Bool {
  is_late = any label in labels {
    label.registered_at <= scan.received_at
      and label.expires_at <= scan.received_at
      and label.registered_at + label.quiet_period <= scan.received_at
      and every other in labels {
        other.registered_at <= label.registered_at or other.registered_at > scan.received_at
      }
  }

  scan.timing is :undated and (scan.may_be_resent or is_late)
}

// Whether the label's dates, and any ruling, let the scan be of its parcel at that time.
pub spec fn admits(label: Label, scan: Scan, at: Moment) -> Bool {
  label.registered_at <= at <= label.expires_at
    and (scan.ruling is none or scan.ruling == some(:assigned(label.id)))
}

// The label admits this time of the scan's, and no label admits another.
pub spec fn is_sure_time(at: Moment, scan: Scan, label: Label, labels: [Label]) -> Bool {
  is_dated(at, scan, label.registered_at)
    and admits(label, scan, at)
    and every time in scan.times() {
      every each in labels {
        counted = counted_time(time, scan, each.registered_at)
        if admits(each, scan, counted) { counted == at }
      }
    }
}

// Whether a scan with a sure time saw the label's parcel there.
spec fn is_sighting(seen: Sighting, label: Label, labels: [Label], scans: [Scan]) -> Bool {
  any scan in scans {
    scan.depot_id == seen.depot_id and is_sure_time(seen.at, scan, label, labels)
  }
}

// Whether a dated scan may show the label's parcel being delivered then.
pub spec fn may_be_delivered(at: Moment, label: Label, scans: [Scan]) -> Bool {
  any scan in scans {
    scan.kind == :delivered and is_dated(at, scan, label.registered_at) and admits(label, scan, at)
  }
}

// One label, and all that's known of its number.
pub spec data Facts { label: Label, labels: [Label], scans: [Scan], network: Network }

pub spec fn Facts.is_reported(self, seen: Sighting) -> Bool {
  is_sighting(seen, @label, @labels, @scans)
}

// It's reported, and nothing that's reported contradicts it.
pub spec fn Facts.is_agreed(self, seen: Sighting) -> Bool {
  @is_reported(seen) and every other: Sighting {
    if @is_reported(other) { @network.allows(seen, other) }
  }
}

pub spec fn Facts.is_surely_delivered(self) -> Bool {
  any scan in @scans {
    scan.kind == :delivered and any at: Moment {
      is_sure_time(at, scan, @label, @labels)
        and @is_agreed(Sighting { depot_id: scan.depot_id, at })
    }
  }
}

// A parcel that was surely delivered is on its way until the last time at which it may have been.
// Any other is until its label expires.
pub spec fn Facts.ends_way_at(self, until: Moment) -> Bool {
  if not @is_surely_delivered() { return until == @label.expires_at }
  may_be_delivered(until, @label, @scans) and every at: Moment {
    if may_be_delivered(at, @label, @scans) { at <= until }
  }
}

// Whether the time is before each label that came after this one, even with the grace.
pub spec fn precedes_reuse(time: Moment, scan: Scan, label: Label, labels: [Label]) -> Bool {
  every later in labels {
    if later.registered_at > label.registered_at {
      counted_time(time, scan, later.registered_at) < later.registered_at
    }
  }
}

// Whether the scan shows the label's parcel coming back from a delivery at that time.
pub spec fn shows_return(scan: Scan, delivered_at: Moment, label: Label, labels: [Label]) -> Bool {
  if scan.ruling is some(:assigned(id)) and id != label.id { return false }
  unheld = if scan.ruling is some(:held) { Scan { ..scan, ruling: none } } else { scan }
  is_sighted = any at: Moment {
    at > delivered_at and is_sure_time(at, unheld, label, labels)
  }

  is_in_dates = scan.times().size == 1
    and scan.times()[0] > delivered_at
    and label.registered_at <= scan.times()[0] <= label.expires_at
  is_before_reuse = scan.timing is :dated(_) and every time in scan.times() {
    time > delivered_at and precedes_reuse(time, scan, label, labels)
  }

  is_sighted or is_in_dates or is_before_reuse
}

pub spec fn Facts.is_seen_after(self, at: Moment) -> Bool {
  any scan in @scans { shows_return(scan, at, @label, @labels) }
}

// Whether the journey has just the lifetime, the trail and the disputes that these facts give it.
pub spec fn Facts.lead_to(self, journey: Journey) -> Bool {
  has_trail = every seen: Sighting {
    journey.trail.has(seen) == (@is_agreed(seen) and seen.at <= journey.sure_until)
  }

  has_disputes = every seen: Sighting {
    journey.disputed.has(seen) == (@is_reported(seen) and not @is_agreed(seen))
  }

  journey.shipment_id == @label.id
    and journey.from == @label.registered_at
    and journey.sure_until <= journey.until <= @label.expires_at
    and @ends_way_at(journey.sure_until)
    and journey.until
      == (if @is_seen_after(journey.sure_until) { @label.expires_at } else { journey.sure_until })
    and has_trail
    and has_disputes
}
