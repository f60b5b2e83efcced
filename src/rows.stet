// Loads what the rules need to know about some numbers, and saves their answers.
import sql { Row }
import server/db { Tx }
import ./access
import ./clocks { Period }
import ./labels { Label }
import ./matching { Match, Reason }
import ./scans { Kind, Ruling, Scan, Timing }
import ./travel { Network }

pub data StoredLabel { label: Label, number: Text, refused_at: Moment? }

pub StoredLabel is Row

// What `ledger.rematch` works out about a scan.
pub data Placement {
  possible_times: List<Moment>,
  candidate_ids: List<Int>,
  happened_at: Moment?,
  shipment_id: Int?,
  review_reason: Reason?,
}

pub Placement is Row

pub fn Placement.of(scan: Scan, found: Match) -> Placement {
  claim result.happened_at == found.happened_at
  claim result.possible_times == scan.times() and result.candidate_ids == found.candidate_ids
  claim match found.outcome {
    :shipment(id) => result.shipment_id == id and result.review_reason is none
    :review(reason) => result.review_reason == reason and result.shipment_id is none
  }

  Placement {
    possible_times: scan.times(),
    candidate_ids: found.candidate_ids,
    happened_at: found.happened_at,
    shipment_id: if found.outcome is :shipment(id) { id } else { none },
    review_reason: if found.outcome is :review(reason) { reason } else { none },
  }
}

pub data StoredScan {
  id: Int,
  number: Text,
  scanner_id: Int,
  depot_id: Int,
  kind: Kind,
  scanned_at: Moment?,
  received_at: Moment,
  not_before: Moment?,
  may_be_resent: Bool,
  ruled_by: Int?,
  ruled_shipment_id: Int?,
  placement: Placement,
}

pub StoredScan is Row

fn StoredScan.ruling(self) -> Ruling? {
  _ = try @ruled_by
  if @ruled_shipment_id is some(id) { :assigned(id) } else { :held }
}

pub fn StoredScan.corrected(self, periods: Map<Int, List<Period>>) -> Scan {
  claim result.depot_id == @depot_id and result.kind == @kind and result.received_at == @received_at
  spec times = clocks.possible_times(@scanned_at, @received_at, periods.get(@scanner_id) else [])
  claim result.times()
    == if @not_before is some(earliest) { times.filter(at => at >= earliest) } else { times }
  claim result.not_before == @not_before and result.may_be_resent == @may_be_resent
  claim (result.timing is :undated) == times.is_empty()
  claim match result.ruling {
    none => @ruled_by is none
    some(:held) => @ruled_by is not none and @ruled_shipment_id is none
    some(:assigned(id)) => @ruled_by is not none and @ruled_shipment_id == id
  }

  Scan {
    depot_id: @depot_id,
    kind: @kind,
    timing: Timing.of(
      clocks.possible_times(@scanned_at, @received_at, periods.get(@scanner_id) else [])
    ),
    received_at: @received_at,
    ruling: @ruling(),
    may_be_resent: @may_be_resent,
  }.since(@not_before)
}

// ## Loading

pub data Count { number: Text, scans: Int }
pub Count is Row

pub fn count_scans(edit tx: Tx, numbers: [Text]) -> List<Count> {
  tx.all<Count>("""
    select number, (select count(*) from {access.all_scans()} where scan.number = wanted.number) as scans
    from unnest({numbers}::text[]) wanted (number)
    """)
}

// Labels and scans are by number, and a number's labels are oldest first.
pub data Batch {
  labels: Map<Text, List<StoredLabel>>,
  scans: Map<Text, List<StoredScan>>,
  periods: Map<Int, List<Period>>,
  network: Network,
}

pub fn load(edit tx: Tx, numbers: [Text]) -> Batch {
  labels = tx.all<StoredLabel>("""
    select shipment.*, refused_at from {access.all_shipments()} join tracking_number using (number)
    where number = any({numbers}) order by id
    """)
    .group_by(stored => copy stored.number)
  scans = tx.all<StoredScan>("select * from {access.all_scans()} where number = any({numbers})")
    .group_by(stored => copy stored.number)

  network = load_network(edit tx, scans)
  periods = load_periods(edit tx, scans)
  Batch { labels, scans, periods, network }
}

data StoredPeriod is Row {
  scanner_id: Int,
  starts_at: Moment,
  ends_at: Moment,
  ahead_by_seconds: Int,
}

// Returns the periods of these scans' scanners, by the scanner's id.
fn load_periods(edit tx: Tx, scans: Map<Text, List<StoredScan>>) -> Map<Int, List<Period>> {
  var scanners = Set<Int>(), periods = Map<Int, List<Period>>()
  for _, each in scans { scanners.extend(each.map(scan => scan.scanner_id)) }
  for stored in tx.all<StoredPeriod>(
    "select * from clock_period where scanner_id = any({scanners.keys()}) order by id"
  ) {
    periods.get_or_insert(stored.scanner_id, []).push(Period {
      from: stored.starts_at,
      until: stored.ends_at,
      ahead_by: 1s * stored.ahead_by_seconds,
    })
  }

  periods
}

data TravelTime is Row { low_id: Int, high_id: Int, minutes: Int }

fn load_network(edit tx: Tx, scans: Map<Text, List<StoredScan>>) -> Network {
  var depots = Set<Int>()
  for _, each in scans { depots.extend(each.map(scan => scan.depot_id)) }
  ids = depots.keys()
  times = tx.all<TravelTime>(
    "select * from travel_time where low_id = any({ids}) and high_id = any({ids})"
  )
  Network { least_times: Map.of(times, time => ((time.low_id, time.high_id), 1m * time.minutes)) }
}

// ## Saving

pub fn save_placement(edit tx: Tx, scan_id: Int, placement: Placement) {
  tx.execute("""
    update {access.all_scans()} set
      possible_times = {placement.possible_times}::timestamptz[],
      candidate_ids = {placement.candidate_ids}::int8[],
      happened_at = {placement.happened_at},
      shipment_id = {placement.shipment_id},
      review_reason = {placement.review_reason}
    where id = {scan_id}
    """)
}

pub fn save_free_at(edit tx: Tx, number: Str, free_at: Moment) {
  tx.execute("update tracking_number set free_at = {free_at} where number = {number}")
}
