// A scan, as the rules see it: what it says, and what's known of its time.
import json { Json }
import sql { Row }

pub type Kind = collected | arrived | departed | out_for_delivery | delivered
pub Kind is Json
pub Kind is Row

// A supervisor's decision about a scan.
pub type Ruling = assigned(shipment_id: Int) | held

pub type Times = List<Moment> where not it.is_empty()

// What's known of when a scan was made. A dated one has each time at which it may have been. One
// that's `before_check_in` had some, but all were earlier than its `not_before`.
pub type Timing = dated(Times) | undated | before_check_in

// A scan whose clock gives it no possible time is undated.
pub fn Timing.of(take times: List<Moment>) -> Timing {
  claim result.times() == times
  claim (result is :undated) == times.is_empty() and result is not :before_check_in

  if times.is_empty() { :undated } else { :dated(times) }
}

// To ask why a scan has none, match on its case.
pub fn Timing.times(self) -> [Moment] {
  claim if self is :dated(times) { result == times } else { result.is_empty() }

  if self is :dated(times) { times } else { [] }
}

// It `may_be_resent` if its scanner sent one just like it before the number was reused.
pub data Scan {
  depot_id: Int,
  kind: Kind,
  timing: Timing,
  received_at: Moment,
  ruling: Ruling? = none,
  not_before: Moment? = none,
  may_be_resent: Bool = false,
} where timing.times().all(at => at <= received_at)

pub fn Scan.times(self) -> [Moment] {
  claim if @timing is :dated(times) { result == times } else { result.is_empty() }

  @timing.times()
}

// Rules out the times that a check-in says are too early.
pub fn Scan.since(self, not_before: Moment?) -> Scan {
  proved require @not_before is none and @timing is not :before_check_in
  spec is_too_early = not_before is some(earliest) and every at in @times() { at < earliest }
  claim (result.timing is :before_check_in) == (@timing is :dated(_) and is_too_early)
  claim (result.timing is :undated) == (@timing is :undated)
  claim result.times()
    == if not_before is some(earliest) { @times().filter(at => at >= earliest) } else { @times() }

  claim result.not_before == not_before and result.received_at == @received_at
  claim result.depot_id == @depot_id and result.kind == @kind and result.ruling == @ruling
  claim result.may_be_resent == @may_be_resent

  // The harm: a scan loses a time that the check-in allows, or gains one, as it would if it passed
  // for undated.
  claim every at: Moment {
    may_be_from(at, result) == (may_be_from(at, self) and at >= (not_before else at))
  }

  earliest = not_before else return self
  :dated(times) = @timing else return Scan { ..self, not_before }
  left = times.filter(at => at >= earliest)
  Scan { ..self, not_before, timing: if left.is_empty() { :before_check_in } else { :dated(left) } }
}

// ## The claims' terms
// These share no helper with the code that they check, so that one slip can't change both.

// Whether the scan may have been made then.
pub spec fn may_be_from(at: Moment, scan: Scan) -> Bool {
  match scan.timing {
    :dated(times) => times.has(at)
    :undated => at <= scan.received_at and if scan.not_before is some(earliest) { earliest <= at }
    :before_check_in => false
  }
}
