// Depots upload their scanners' scans.
import json { Json }
import sql { Row }
import server/db { Tx }
import server/http
import server/verbs { Verbs }
import ./access { Bearer, Depot }
import ./check_ins { Bound }
import ./counts
import ./entries { Entry, Sent }
import ./ledger
import ./locks
import ./repeats { Earlier, Identity }
import ./scanners

pub fn add_routes(edit router: http.Router<Bearer>) {
  router.with(
    http.Options { max_body: 1 << 20, time_limit: 5m, cpu: ledger.matching_cpu },
    group => {
      // A scan that's sent again is known by what it says, for good.
      group.change("POST /scanners/:id/scans", upload, key: :ignored)
    },
  )
}

// A scan that's refused doesn't hold up the rest. Nothing here says where a scan was matched.
type Status = saved | saved_undated | repeat | number_full | invalid
data Receipt is Json { results: List<Status> }

data NewScan is Row {
  identity: Identity,
  may_be_resent: Bool,
  scanner_id: Int,
  depot_id: Int,
  received_at: Moment,
  bound: Bound,
}

// For one use of a number. A label that's stuck under a scanner mustn't slow every match of it.
const max_scans_per_use = 1000

// Each entry's result, the scans to save, and the numbers that had no room, all in order.
data Intake { results: List<Status> = [], kept: Set<Sent> = Set(), full_numbers: List<Text> = [] }

// `scan_counts` has how many scans each number's latest use has had.
fn take_in(batch: [Entry], earlier: Earlier, take scan_counts: Map<Text, Int>) -> Intake {
  var intake = Intake {}
  for entry in batch {
    result: Status = match entry {
      :invalid => :invalid
      :scan(sent, _) if earlier.is_repeat(sent) or intake.kept.has(sent) => :repeat
      :scan(sent, _) if (scan_counts.get(sent.number) else 0) >= max_scans_per_use => {
        intake.full_numbers.push(sent.number)
        :number_full
      }
      :scan(sent, has_bad_reading) => {
        scan_counts.increment(sent.number)
        intake.kept.add(sent)
        if has_bad_reading { :saved_undated } else { :saved }
      }
    }

    intake.results.push(result)
  }

  intake
}

// A scan that there was no room for still shows that its number isn't quiet.
fn note_refusals(edit tx: Tx, numbers: [Text], now: Moment) {
  tx.execute("update tracking_number set refused_at = {now} where number = any({numbers})")
}

fn upload(depot: Depot, edit tx: Tx, id: Int, body: http.Body) -> Receipt {
  claim before Tx.all<Identity> { locks.has_locked_depot(depot.id) }
  claim before check_ins.latest_bound { locks.has_locked_depot(depot.id) }
  claim before locks.lock { locks.has_locked_depot(depot.id) }
  claim if succeeds { ledger.has_rematched() }

  batch = entries.read(body.bytes)
  scanners.check_own(depot, edit tx, id)
  locks.lock_depots(edit tx, [depot.id])
  bound = check_ins.latest_bound(edit tx, id)

  scans = batch.filter_map(entry => if entry is :scan(sent, _) { copy sent } else { none })
  earlier = repeats.look_up(depot, edit tx, id, scans)
  numbers = scans.filter(sent => not earlier.is_repeat(sent)).map(sent => copy sent.number)
  locked = locks.lock(edit tx, numbers)
  received_at = Clock.now()
  intake = take_in(batch, earlier, counts.recent_scans(edit tx, locked))

  // A number may have been reused since `look_up`, so its reuses are counted again under the lock.
  // A scan that was saved with the old count would be kept twice if it was sent again.
  added = repeats.identify(edit tx, intake.kept.keys()).map(identity => NewScan {
    identity,
    may_be_resent: earlier.may_be_resent(identity.sent),
    scanner_id: id,
    depot_id: depot.id,
    received_at,
    bound,
  })

  _ = tx.insert_all(access.own_scans(depot), added)
  if not intake.full_numbers.is_empty() { note_refusals(edit tx, intake.full_numbers, received_at) }

  ledger.rematch(edit tx, locked)
  Receipt { results: intake.results }
}
