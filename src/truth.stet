// Proves that matching agrees with what really happened, if the service was told the truth. The
// other claims say that the code follows README.md's steps, and these say that the steps are safe.
part of matching

// A scan, and what it really saw: this label's parcel, at this time.
pub data Truth { scan: Scan, label: Label, at: Moment }

fn Truth.seen(self) -> Sighting { Sighting { depot_id: @scan.depot_id, at: @at } }

fn Truth.is_dated_delivery(self) -> Bool {
  @scan.kind == :delivered and @scan.timing is :dated(_) and @scan.ruling != some(:held)
}

// Whether the scan has that time, or one that the label's grace moves there.
fn may_mean(scan: Scan, at: Moment, label: Label) -> Bool {
  scan.times().any(time => with_grace(time, scan, label.registered_at) == at)
}

// The scan was made within its label's dates, any fault of its clock is recorded or made good by
// the grace, any check-in ahead of it is true, and no supervisor has given it to another shipment.
fn Truth.is_recorded(self) -> Bool {
  @label.registered_at <= @at <= @label.expires_at
    and @at <= @scan.received_at
    and (@scan.timing is :undated or may_mean(@scan, @at, @label))
    and @at >= (@scan.not_before else @at)
    and not (@scan.ruling is some(:assigned(id)) and id != @label.id)
}

// Each label has an id and dates of its own.
fn are_apart(labels: [Label]) -> Bool {
  labels.all(one => labels.all(other => {
    has_gap = one.expires_at < other.registered_at or other.expires_at < one.registered_at
    one == other or (one.id != other.id and has_gap)
  }))
}

// All of a number's labels and scans, and the truth about each scan.
pub data Reality { labels: List<Label>, scans: List<Scan>, truths: List<Truth>, network: Network }

fn Reality.is_recorded(self) -> Bool {
  @scans.all(scan => @truths.any(truth => truth.scan == scan))
    and @truths.all(
      truth => @scans.has(truth.scan) and @labels.has(truth.label) and truth.is_recorded()
    )
}

// No parcel went faster than the travel times say.
fn Reality.keeps_travel_times(self) -> Bool {
  @truths.all(one => {
    @truths.all(other => other.label != one.label or @network.allows(one.seen(), other.seen()))
  })
}

fn Reality.has_dated_delivery(self, label: Label) -> Bool {
  @truths.any(truth => truth.label == label and truth.is_dated_delivery())
}

// Whether none of the scan's times is in the dates or the grace of a label after this one.
fn Reality.is_before_reuse(self, scan: Scan, label: Label) -> Bool {
  @labels.all(
    later => later.registered_at <= label.registered_at or scan.times().all(time => {
      with_grace(time, scan, later.registered_at) < later.registered_at
    })
  )
}

// Whether the time is after every delivery of this parcel that the scans could mean.
fn Reality.is_after_deliveries(self, seen_at: Moment, label: Label) -> Bool {
  @scans.all(scan => {
    scan.kind != :delivered or scan.ruling == some(:held) or scan.times().all(time => {
      at = with_grace(time, scan, label.registered_at)
      at < seen_at or at > label.expires_at
    })
  })
}

// Whether a dated scan, held or not, shows that the parcel was still on its way after its
// deliveries, whichever of its times is right.
fn Reality.is_return(self, scan: Scan, label: Label) -> Bool {
  scan.timing is :dated(_)
    and (scan.times().size == 1 or @is_before_reuse(scan, label))
    and scan.times().all(time => @is_after_deliveries(time, label))
}

fn Reality.shows_return(self, label: Label) -> Bool {
  @has_dated_delivery(label)
    and @truths.any(back => back.label == label and @is_return(back.scan, label))
}

// No parcel was scanned after its last dated delivery, unless a scan shows that it came back.
fn Reality.ends_at_deliveries(self) -> Bool {
  @truths.all(one => {
    not @has_dated_delivery(one.label)
      or @shows_return(one.label)
      or @truths.any(
        last => last.label == one.label and last.is_dated_delivery() and one.at <= last.at
      )
  })
}

// What the proof assumes. It's ordinary code, so that a test can show that real parcels meet it.
pub fn Reality.is_as_told(self) -> Bool {
  are_apart(@labels) and @is_recorded() and @keeps_travel_times() and @ends_at_deliveries()
}

// The scan went to its own shipment, unless it's held, it fits another too, it's in doubt, or
// its parcel came back. Any time shown is right.
pub spec fn Truth.agrees_with(self, found: Match, is_in_doubt: Bool, has_come_back: Bool) -> Bool {
  found.candidate_ids.has(@label.id)
    and (found.outcome == :shipment(@label.id)
      or found.outcome is :review(:ambiguous | :held)
      or (is_in_doubt and found.outcome is :review(:unconfirmed))
      or (has_come_back and found.outcome is :review(:conflicting)))
    and (found.happened_at is none or found.happened_at == @at)
}

// The harm: a scan goes to a parcel that it wasn't of, or shows a time at which it wasn't made.
pub proof fn no_match_is_wrong(real: Reality, index: Size, truth: Truth) {
  require real.is_as_told(), real.truths.has(truth)
  require index < real.scans.size, real.scans[index] == truth.scan

  spec found = match_all(real.labels, real.scans, real.network)[index]
  spec has_come_back = real.shows_return(truth.label)
  spec is_in_doubt = doubts.is_doubtful(truth.scan, real.labels)
  claim truth.agrees_with(found, is_in_doubt, has_come_back)

  known = trace_all(real.labels, real.scans, real.network)
  own = real.labels.find(truth.label) else 0
  journey_allows_the_truth(real, truth, known[own])
  prove every i, journey in known {
    if journey.shipment_id == truth.label.id {
      journey.from == truth.label.registered_at
        and journey.allows(truth.scan.depot_id, truth.at, real.network)
        and (has_come_back or not journey.disputes(truth.scan, real.network))
    }
  } by {
    prove real.labels[i] == truth.label

    // So this is the parcel's own journey, which can't rule out where it really was.
    journey_allows_the_truth(real, truth, journey)
  }

  match_is_right(truth, known, known[own], real.network, is_in_doubt, has_come_back)
}

// A scan that needs the grace takes five minutes of the hour that a true check-in leaves to spare.
spec fn Truth.is_no_earlier_than(self, not_before: Moment?) -> Bool {
  earliest = not_before else return true
  needs_grace = @scan.timing is :dated(_) and not @scan.times().has(@at)
  @at - earliest >= if needs_grace { 5m } else { 0s }
}

// Rule 8: true check-ins add no assumption. If those above hold with no check-ins, they still do
// once each scan has an earliest time that's no later than it was really made.
pub proof fn true_check_ins_are_safe(plain: Reality, bounded: Reality) {
  require plain.is_as_told()
  require bounded.labels == plain.labels, identical(bounded.network, plain.network)
  require every scan in bounded.scans {
    any truth in bounded.truths { truth.scan == scan }
  }

  require every truth in bounded.truths { bounded.scans.has(truth.scan) }
  require every truth in plain.truths {
    truth.scan.not_before is none and truth.scan.timing is not :before_check_in
  }

  require bounded.truths.size == plain.truths.size,
    every i, truth in bounded.truths {
      truth.label == plain.truths[i].label
        and truth.at == plain.truths[i].at
        and truth.scan == plain.truths[i].scan.since(truth.scan.not_before)
        and plain.truths[i].is_no_earlier_than(truth.scan.not_before)
    }

  claim bounded.is_as_told()

  prove every i, truth in bounded.truths {
    was = plain.truths[i]
    truth.is_recorded()
      and truth.seen() == was.seen()
      and truth.is_dated_delivery() == was.is_dated_delivery()
      and (truth.scan.timing is :undated) == (was.scan.timing is :undated)
      and (was.scan.times().size != 1 or truth.scan.times().size == 1)
  } by {
    check_in_keeps_the_truth(plain.truths[i], truth)
  }

  prove every scan in bounded.scans {
    any was in plain.scans {
      was.kind == scan.kind
        and was.ruling == scan.ruling
        and was.received_at == scan.received_at
        and every time in scan.times() { was.times().has(time) }
    }
  }

  prove every label in plain.labels {
    bounded.has_dated_delivery(label) == plain.has_dated_delivery(label)
  }

  prove every label in plain.labels {
    every at: Moment {
      if plain.is_after_deliveries(at, label) { bounded.is_after_deliveries(at, label) }
    }
  }

  prove every label in plain.labels {
    every i, truth in bounded.truths {
      if plain.is_return(plain.truths[i].scan, label) { bounded.is_return(truth.scan, label) }
    }
  }

  prove every label in plain.labels {
    if plain.shows_return(label) { bounded.shows_return(label) }
  }
}

// ## Lemmas

spec fn Reality.facts(self, label: Label) -> Facts {
  Facts { label, labels: @labels, scans: @scans, network: @network }
}

proof fn check_in_keeps_the_truth(plain: Truth, bounded: Truth) {
  require plain.is_recorded(), plain.scan.not_before is none
  require bounded.label == plain.label, bounded.at == plain.at
  require bounded.scan == plain.scan.since(bounded.scan.not_before)
  require plain.is_no_earlier_than(bounded.scan.not_before)
  claim bounded.is_recorded()
  claim (bounded.scan.timing is :undated) == (plain.scan.timing is :undated)
}

proof fn match_is_right(
  truth: Truth,
  known: [Journey],
  own: Journey,
  network: Network,
  is_in_doubt: Bool,
  has_come_back: Bool,
) {
  require known.has(own),
    own.shipment_id == truth.label.id,
    own.fits(truth.scan, network),
    truth.is_recorded()
  require every journey in known {
    if journey.shipment_id == truth.label.id {
      journey.from == truth.label.registered_at
        and journey.allows(truth.scan.depot_id, truth.at, network)
        and (has_come_back or not journey.disputes(truth.scan, network))
    }
  }

  claim truth.agrees_with(
    match_one(truth.scan, is_in_doubt, known, network),
    is_in_doubt,
    has_come_back,
  )
}

// A lifetime never ends too soon, and a trail never has a sighting too many.
proof fn journey_allows_the_truth(real: Reality, truth: Truth, journey: Journey) {
  spec facts = real.facts(truth.label)

  require real.is_as_told(), real.truths.has(truth), facts.lead_to(journey)

  claim journey.from <= truth.at <= journey.until
  claim real.network.is_open(journey.trail, truth.scan.depot_id, truth.at)
  claim every seen: Sighting { not journey.disputed.has(seen) }
  claim real.shows_return(truth.label) or truth.at <= journey.sure_until

  prove every seen: Sighting {
    if facts.is_reported(seen) {
      any other in real.truths { other.label == truth.label and other.seen() == seen }
    }
  } by {
    report_is_true(real, truth.label, seen)
  }

  if facts.is_surely_delivered() {
    prove any other in real.truths { other.label == truth.label and other.is_dated_delivery() }

    prove every last in real.truths {
      if last.label == truth.label and last.is_dated_delivery() {
        journeys.may_be_delivered(last.at, truth.label, real.scans)
      }
    }

    if real.shows_return(truth.label) { return_is_seen(real, truth.label, journey.sure_until) }
  }
}

proof fn return_is_seen(real: Reality, label: Label, delivered_at: Moment) {
  require real.is_recorded(), real.shows_return(label)
  require journeys.may_be_delivered(delivered_at, label, real.scans)
  claim real.facts(label).shows_return_after(delivered_at)

  // A scan that's later than a delivery is later than the registration, so it had no grace.
  prove every back in real.truths {
    if back.label == label and back.scan.times().size == 1 and back.at > delivered_at {
      back.scan.times()[0] == back.at
    }
  }
}

proof fn report_is_true(real: Reality, label: Label, seen: Sighting) {
  require are_apart(real.labels), real.is_recorded(), real.labels.has(label)
  require real.facts(label).is_reported(seen)

  claim any truth in real.truths { truth.label == label and truth.seen() == seen }
}
