// Proves what a match doesn't depend on: the order of the scans, the scans that have no time, and
// the number's other uses.
part of matching

// Rule 5: a scan has the same match in any list of the same scans. Those with no possible times
// needn't be the same, so one that's undated or from before a check-in is no evidence.
pub proof fn order_is_ignored(
  labels: [Label],
  one: [Scan],
  other: [Scan],
  network: Network,
  i: Size,
  j: Size,
) {
  require every scan in one { scan.timing is not :dated(_) or other.has(scan) }
  require every scan in other { scan.timing is not :dated(_) or one.has(scan) }
  require i < one.size, j < other.size, one[i] == other[j]
  claim match_all(labels, one, network)[i] == match_all(labels, other, network)[j]

  (first, second) = (trace_all(labels, one, network), trace_all(labels, other, network))
  prove every k in 0..labels.size { are_alike(first[k], second[k]) } by {
    same_evidence_gives_alike(
      Facts { label: labels[k], labels, scans: one, network },
      Facts { label: labels[k], labels, scans: other, network },
      first[k],
      second[k],
    )
  }

  alike_give_same_match(one[i], doubts.is_in_doubt(one[i], labels), first, second, network)
}

// Whether the scan has a possible time in the label's dates, or in its grace.
spec fn touches(scan: Scan, label: Label) -> Bool {
  any time in scan.times() {
    label.registered_at <= grace.counted_time(time, scan, label.registered_at) <= label.expires_at
  }
}

spec fn is_before_reuse(scan: Scan, label: Label, labels: [Label]) -> Bool {
  every time in scan.times() { returns.precedes_reuse(time, scan, label, labels) }
}

// Whether the scan touches the label, or is from between its expiry and the next label.
spec fn bears_on(scan: Scan, label: Label, labels: [Label]) -> Bool {
  is_late = scan.timing is :dated(_) and every time in scan.times() { time > label.expires_at }
  touches(scan, label) or (is_late and is_before_reuse(scan, label, labels))
}

// Rule 4: a label's dated scans are matched just as they would be if its number had never had
// another label, or any other scan. That's so unless one of them may be from another label's dates
// or its grace, or from after a later label.
pub proof fn other_uses_are_ignored(
  labels: [Label],
  scans: [Scan],
  network: Network,
  own: Size,
  own_scans: [Scan],
  i: Size,
  j: Size,
) {
  require own < labels.size
  require every scan in scans {
    if bears_on(scan, labels[own], labels) { own_scans.has(scan) }
  }

  require every scan in own_scans {
    scans.has(scan)
      and bears_on(scan, labels[own], labels)
      and is_before_reuse(scan, labels[own], labels)
  }

  require every k, label in labels {
    if k != own {
      label.id != labels[own].id and every scan in own_scans { not touches(scan, label) }
    }
  }

  require i < scans.size, j < own_scans.size, scans[i] == own_scans[j]
  require if scans[i].ruling is some(:assigned(id)) { id == labels[own].id }
  claim match_all(labels, scans, network)[i] == match_all([labels[own]], own_scans, network)[j]

  label = labels[own]
  (known, alone) = (trace_all(labels, scans, network), trace_all([label], own_scans, network))

  prove every scan in own_scans {
    every at: Moment {
      returns.shows_return(scan, at, label, labels)
        == returns.shows_return(scan, at, label, [label])
    }
  }

  prove every scan in scans {
    every at: Moment {
      if at >= label.registered_at and returns.shows_return(scan, at, label, labels) {
        bears_on(scan, label, labels)
      }
    }
  }

  same_evidence_gives_alike(
    Facts { label, labels, scans, network },
    Facts { label, labels: [label], scans: own_scans, network },
    known[own],
    alone[0],
  )

  misfits_are_ignored(scans[i], known, own, network)
  alike_give_same_match(scans[i], false, [known[own]], alone, network)
}

// ## Lemmas

// Whether they differ only in the order of their sightings, or in repeats.
spec fn are_alike(one: Journey, other: Journey) -> Bool {
  one.shipment_id == other.shipment_id
    and one.from == other.from
    and one.until == other.until
    and one.sure_until == other.sure_until
    and every seen: Sighting {
      one.trail.has(seen) == other.trail.has(seen)
        and one.disputed.has(seen) == other.disputed.has(seen)
    }
}

spec fn is_as_sure(scan: Scan, label: Label, one: [Label], other: [Label]) -> Bool {
  every at: Moment {
    sightings.is_sure_time(at, scan, label, one) == sightings.is_sure_time(at, scan, label, other)
  }
}

// Whether `other` has each scan that touches `one`'s label, and is as sure of its time, and sees
// each return that `one` does.
spec fn has_evidence_of(one: Facts, other: Facts) -> Bool {
  has_returns = every at: Moment {
    if at >= one.label.registered_at and one.shows_return_after(at) { other.shows_return_after(at) }
  }

  one.label == other.label
    and identical(one.network, other.network)
    and has_returns
    and every scan in one.scans {
      if touches(scan, one.label) {
        other.scans.has(scan) and is_as_sure(scan, one.label, one.labels, other.labels)
      }
    }
}

proof fn same_evidence_gives_alike(one: Facts, other: Facts, first: Journey, second: Journey) {
  require has_evidence_of(one, other), has_evidence_of(other, one)
  require one.lead_to(first), other.lead_to(second)
  claim are_alike(first, second)

  prove every seen: Sighting { one.is_reported(seen) == other.is_reported(seen) }
  prove every seen: Sighting { one.is_agreed(seen) == other.is_agreed(seen) }
  prove one.is_surely_delivered() == other.is_surely_delivered()
  prove every at: Moment {
    journeys.may_be_delivered(at, one.label, one.scans)
      == journeys.may_be_delivered(at, other.label, other.scans)
  }
}

proof fn alike_answer_alike(scan: Scan, one: Journey, other: Journey, network: Network) {
  require are_alike(one, other)
  claim one.fits(scan, network) == other.fits(scan, network)
  claim one.disputes(scan, network) == other.disputes(scan, network)
  claim time_on(one, scan, network) == time_on(other, scan, network)

  prove every at: Moment {
    network.is_open(one.trail, scan.depot_id, at) == network.is_open(other.trail, scan.depot_id, at)
  }
}

proof fn alike_have_same_candidates(
  scan: Scan,
  one: [Journey],
  other: [Journey],
  network: Network,
) {
  require one.size == other.size, every k in 0..one.size { are_alike(one[k], other[k]) }
  claim one.filter(journey => journey.fits(scan, network)).map(fit => fit.shipment_id)
    == other.filter(journey => journey.fits(scan, network)).map(fit => fit.shipment_id)

  if not one.is_empty() {
    last = one.size - 1
    alike_answer_alike(scan, one[last], other[last], network)
    alike_have_same_candidates(scan, one[..last], other[..last], network)
  }
}

proof fn alike_give_same_match(
  scan: Scan,
  is_in_doubt: Bool,
  one: [Journey],
  other: [Journey],
  network: Network,
) {
  require one.size == other.size, every k in 0..one.size { are_alike(one[k], other[k]) }
  claim match_one(scan, is_in_doubt, one, network) == match_one(scan, is_in_doubt, other, network)

  prove every k in 0..one.size {
    one[k].fits(scan, network) == other[k].fits(scan, network)
      and one[k].disputes(scan, network) == other[k].disputes(scan, network)
      and time_on(one[k], scan, network) == time_on(other[k], scan, network)
  } by {
    alike_answer_alike(scan, one[k], other[k], network)
  }

  prove one.count(journey => journey.fits(scan, network))
    == other.count(journey => journey.fits(scan, network))
  prove decide(scan, is_in_doubt, one, network) == decide(scan, is_in_doubt, other, network)

  alike_have_same_candidates(scan, one, other, network)
  outcome = decide(scan, is_in_doubt, one, network)
  prove one.find_where(journey => outcome == :shipment(journey.shipment_id))
    == other.find_where(journey => outcome == :shipment(journey.shipment_id))
  prove match_one(scan, is_in_doubt, one, network).candidate_ids
    == match_one(scan, is_in_doubt, other, network).candidate_ids
  prove match_one(scan, is_in_doubt, one, network).happened_at
    == match_one(scan, is_in_doubt, other, network).happened_at
}

proof fn misfits_are_ignored(scan: Scan, known: [Journey], own: Size, network: Network) {
  require own < known.size
  require if scan.ruling is some(:assigned(id)) { id == known[own].shipment_id }
  require every k, journey in known {
    if k != own {
      not journey.fits(scan, network) and journey.shipment_id != known[own].shipment_id
    }
  }

  claim match_one(scan, false, known, network) == match_one(scan, false, [known[own]], network)

  prove known.filter(journey => journey.fits(scan, network))
    == [known[own]].filter(journey => journey.fits(scan, network))
}
