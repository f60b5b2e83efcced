// Gives each scan of a tracking number to one shipment, or to the review list.
part independence, truth

import json { Json }
import sql { Row }
import ./doubts
import ./grace { with_grace }
import ./journeys { Facts, Journey }
import ./labels { Label }
import ./returns
import ./scans { Scan }
import ./sightings
import ./travel { Network, Sighting }

// Why a scan is on the review list.
pub type Reason = ambiguous | no_fit | conflicting | held | before_check_in | unconfirmed
pub Reason is Json
pub Reason is Row

pub type Outcome = shipment(id: Int) | review(Reason)

pub fn decide(scan: Scan, is_in_doubt: Bool, known: [Journey], network: Network) -> Outcome {
  spec fit_count = known.count(journey => journey.fits(scan, network))

  // A supervisor's ruling stands.
  claim if scan.ruling is some(:assigned(id)) { result == :shipment(id) }
  claim (result == :review(:held)) == (scan.ruling is some(:held))

  // Without one, nobody guesses whether a clock or a check-in is wrong.
  claim (result == :review(:before_check_in))
    == (scan.ruling is none and scan.timing is :before_check_in)

  // Otherwise a scan goes to the only shipment that it fits, unless another scan contradicts it or
  // it's in doubt.
  claim if scan.ruling is none {
    match result {
      :shipment(id) => not is_in_doubt and fit_count == 1 and any journey in known {
        journey.shipment_id == id
          and journey.fits(scan, network)
          and not journey.disputes(scan, network)
      }
      :review(:unconfirmed) => is_in_doubt and fit_count == 1 and any journey in known {
        journey.fits(scan, network) and not journey.disputes(scan, network)
      }
      :review(:ambiguous) => fit_count > 1
      :review(:no_fit) => fit_count == 0
      :review(:conflicting) => fit_count == 1 and any journey in known {
        journey.fits(scan, network) and journey.disputes(scan, network)
      }
      :review(:before_check_in) => fit_count == 0
      :review(:held) => false
    }
  }

  // The harm: a scan that could be one parcel's is never given to another.
  claim if scan.ruling is none and result is :shipment(id) {
    every journey in known {
      if journey.fits(scan, network) { journey.shipment_id == id }
    }
  }

  match scan.ruling {
    some(:assigned(id)) => :shipment(id)
    some(:held) => :review(:held)
    none if scan.timing is :before_check_in => :review(:before_check_in)
    none => match known.filter(journey => journey.fits(scan, network)) {
      [] => :review(:no_fit)
      [only] => if only.disputes(scan, network) {
        :review(:conflicting)
      } else if is_in_doubt {
        :review(:unconfirmed)
      } else {
        :shipment(only.shipment_id)
      }
      else => :review(:ambiguous)
    }
  }
}

// `candidate_ids` are the shipments that the scan fits. `happened_at` is the time for its
// customers.
pub data Match { outcome: Outcome, candidate_ids: List<Int>, happened_at: Moment? }

// Returns the time that they all are, if there is one.
fn only_time(times: [Moment]) -> Moment? {
  claim every at: Moment {
    (result == some(at)) == (times.has(at) and every other in times { other == at })
  }

  first = try times.first()
  if times.all(at => at == first) { first } else { none }
}

// A time is shown only if it's the only one that the scan can have on this shipment. A scan that a
// supervisor assigned may have none that fits, as when the parcel outlived its label.
fn time_on(journey: Journey, scan: Scan, network: Network) -> Moment? {
  claim every shown: Moment {
    is_only_since_label = shown >= journey.from and every at: Moment {
      if grace.is_dated(at, scan, journey.from) and at >= journey.from { at == shown }
    }

    is_only_fit = journey.allows(scan.depot_id, shown, network) and every at: Moment {
      if grace.is_dated(at, scan, journey.from) and journey.allows(scan.depot_id, at, network) {
        at == shown
      }
    }

    (result == some(shown))
      == (grace.is_dated(shown, scan, journey.from) and (is_only_since_label or is_only_fit))
  }

  claim if result is some(shown) {
    grace.is_dated(shown, scan, journey.from) and shown >= journey.from
  }

  // The harm: a customer is told one time, when their parcel could have been there at another.
  claim if result is some(shown) {
    every time in scan.times() {
      at = grace.counted_time(time, scan, journey.from)
      if journey.allows(scan.depot_id, at, network) { at == shown }
    }
  }

  times = scan.times().map(time => with_grace(time, scan, journey.from))
  only_time(times.filter(at => at >= journey.from))
    else only_time(times.filter(at => journey.allows(scan.depot_id, at, network)))
}

fn match_one(scan: Scan, is_in_doubt: Bool, known: [Journey], network: Network) -> Match {
  claim result.outcome == decide(scan, is_in_doubt, known, network)
  claim every id: Int {
    result.candidate_ids.has(id)
      == any journey in known { journey.shipment_id == id and journey.fits(scan, network) }
  }

  // The time is the one on the shipment that has the scan.
  spec owner_at = known.find_where(journey => result.outcome == :shipment(journey.shipment_id))
  claim result.happened_at
    == if owner_at is some(at) { time_on(known[at], scan, network) } else { none }
  claim if result.happened_at is some(at) {
    any journey in known {
      result.outcome == :shipment(journey.shipment_id)
        and journey.from <= at
        and grace.is_dated(at, scan, journey.from)
    }
  }

  outcome = decide(scan, is_in_doubt, known, network)
  owner = known.first_where(journey => outcome == :shipment(journey.shipment_id))
  Match {
    outcome,
    candidate_ids: known.filter(journey => journey.fits(scan, network)).map(fit => fit.shipment_id),
    happened_at: if owner is some(journey) { time_on(journey, scan, network) } else { none },
  }
}

fn trace_all(labels: [Label], scans: [Scan], network: Network) -> List<Journey> {
  claim result.size == labels.size
  claim every i, label in labels { Facts { label, labels, scans, network }.lead_to(result[i]) }

  labels.map(label => journeys.trace(label, labels, scans, network))
}

// Takes all of one number's labels and scans, and returns a match for each scan.
pub fn match_all(labels: [Label], scans: [Scan], network: Network) -> List<Match> {
  claim result.size == scans.size
  claim every i, scan in scans {
    result[i] == match_one(
      scan,
      doubts.is_in_doubt(scan, labels),
      trace_all(labels, scans, network),
      network,
    )
  }

  // The harm: nobody is given a scan that was uploaded before their label was registered, or is
  // from over five minutes before that, or from after it expired.
  claim every i, scan in scans {
    if scan.ruling is none and result[i].outcome is :shipment(id) {
      any label in labels {
        label.id == id
          and label.registered_at <= scan.received_at
          and (scan.timing is :undated
            or scan.times().any(at => label.registered_at - at <= 5m and at <= label.expires_at))
      }
    }
  }

  // Nor an undated one whose earliest time is after their label expired.
  claim every i, scan in scans {
    if scan.ruling is none and scan.timing is not :dated(_) and result[i].outcome is :shipment(id) {
      any label in labels {
        label.id == id and if scan.not_before is some(earliest) { earliest <= label.expires_at }
      }
    }
  }

  // Without a ruling, a scan in doubt is in nobody's history.
  claim every i, scan in scans {
    if scan.ruling is none and doubts.is_doubtful(scan, labels) { result[i].outcome is :review(_) }
  }

  // A scan that's from before a check-in fits nothing, and has no time to show.
  claim every i, scan in scans {
    if scan.timing is :before_check_in {
      result[i].candidate_ids.is_empty() and result[i].happened_at is none
    }
  }

  // Nobody is shown a time from before their label or after the upload, even on a supervisor's
  // ruling. Nor is a time made up, unless it's their own registration and within five minutes.
  claim every i, scan in scans {
    if result[i].happened_at is some(at) {
      any label in labels {
        result[i].outcome == :shipment(label.id)
          and label.registered_at <= at <= scan.received_at
          and (scan.times().has(at)
            or (at == label.registered_at and scan.times().any(time => 0s < at - time <= 5m)))
      }
    }
  }

  known = trace_all(labels, scans, network)
  scans.map(scan => match_one(scan, doubts.is_in_doubt(scan, labels), known, network))
}
