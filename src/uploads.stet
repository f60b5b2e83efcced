// Depots upload their scanners' scans.
import error
import json { Json }
import sql { Row }
import server/db { Tx }
import server/http
import server/verbs { Verbs }
import ./access { Bearer, Depot }
import ./check_ins { Bound }
import ./entries { Sent }
import ./ledger

pub fn add_routes(edit router: http.Router<Bearer>) {
  router.with(
    http.Options { max_body: 1 << 20, time_limit: 5m, cpu: ledger.matching_cpu },
    group => {
      // A scan that's sent again is known by what it says, for good.
      group.change("POST /scanners/:id/scans", upload, key: :ignored)
    },
  )
}

// A scan that's refused doesn't hold up the rest. Nothing here says where a scan was matched.
type Status = saved | saved_undated | repeat | number_full | invalid
data Receipt is Json { results: List<Status> }

// What tells a scan from its scanner's others. With no reading, one parcel's scan can be just like
// the last one's, so `reuses` is how often its number had been reused. With a reading, it's 0.
data Identity is Row { sent: Sent, reuses: Int }

// The entries' numbers, and how often each has been reused so far.
data Reuses { counts: Map<Text, Int> }

fn Reuses.of(edit tx: Tx, scans: [Sent]) -> Reuses {
  numbers = scans.filter(sent => sent.scanned_at is none).map(sent => copy sent.number)
  Reuses { counts: ledger.count_reuses(edit tx, numbers) }
}

fn Reuses.identify(self, sent: Sent) -> Identity {
  Identity {
    sent,
    reuses: if sent.scanned_at is none { @counts.get(sent.number) else 0 } else { 0 },
  }
}

data NewScan is Row {
  identity: Identity,
  may_be_resent: Bool,
  scanner_id: Int,
  depot_id: Int,
  received_at: Moment,
  bound: Bound,
}

data Scanner is Row { id: Int }

// For one use of a number. A label that's stuck under a scanner mustn't slow every match of it.
const max_scans_per_use = 1000

// Returns the scanner's saved scans that are like one of `batch`. They're found by number, since
// any number of scans may share a key. With `is true`, Postgres makes one pass and not a join,
// which is far slower while it has no statistics.
fn find_saved(depot: Depot, edit tx: Tx, scanner_id: Int, batch: [Sent]) -> List<Identity> {
  numbers = batch.map(sent => copy sent.number)

  // A reading can be in the year 10000, which a list of Moments can't send.
  since_epoch = batch.map(sent => sent.scanned_at.map(at => at - Moment.epoch()))
  tx.all<Identity>("""
    select * from {access.own_scans(depot)}
    where scanner_id = {scanner_id} and number = any({numbers}) and (
      (key, number, kind, coalesce(scanned_at, '-infinity')) in (
        select sent.key, sent.number, sent.kind, coalesce(to_timestamp(0) + sent.since, '-infinity')
        from unnest(
          {batch.map(sent => copy sent.key)}::text[],
          {numbers}::text[],
          {batch.map(sent => sent.kind)}::text[],
          {since_epoch}::interval[]
        ) sent (key, number, kind, since))
    ) is true
    """)
}

fn upload(depot: Depot, edit tx: Tx, id: Int, body: http.Body) -> Receipt {
  claim before Tx.all<Identity> { ledger.has_locked_depot(depot.id) }
  claim before check_ins.latest_bound { ledger.has_locked_depot(depot.id) }
  claim before ledger.lock { ledger.has_locked_depot(depot.id) }
  claim if succeeds { ledger.has_rematched() }

  batch = entries.read(body.bytes)
  scanner = error.found(tx.find<Scanner>(access.own_scanners(depot), id))
  ledger.lock_depots(edit tx, [depot.id])
  bound = check_ins.latest_bound(edit tx, scanner.id)

  scans = batch.filter_map(entry => if entry is :scan(sent, _) { copy sent } else { none })
  saved = find_saved(depot, edit tx, scanner.id, scans)
  alike = Set.of(saved.map(each => copy each.sent))
  so_far = Reuses.of(edit tx, alike.keys())
  var known =
    Set.of(saved.filter(each => each == so_far.identify(each.sent)).map(each => copy each.sent))
  unseen = scans.filter(sent => not known.has(sent))
  locked = ledger.lock(edit tx, unseen.map(sent => copy sent.number))
  received_at = Clock.now()

  // A number may have been reused while this waited for its lock.
  reuses = Reuses.of(edit tx, unseen)
  var counts = ledger.count_recent_scans(edit tx, locked)

  var results = List<Status>(), added = List<NewScan>(), full = List<Text>()
  for entry in batch {
    :scan(sent, has_bad_reading) = entry else {
      results.push(:invalid)
      continue
    }

    if known.has(sent) {
      results.push(:repeat)
    } else if (counts.get(sent.number) else 0) >= max_scans_per_use {
      full.push(sent.number)
      results.push(:number_full)
    } else {
      counts.increment(sent.number)
      known.add(sent)
      added.push(NewScan {
        identity: reuses.identify(sent),
        may_be_resent: alike.has(sent),
        scanner_id: scanner.id,
        depot_id: depot.id,
        received_at,
        bound,
      })

      results.push(if has_bad_reading { :saved_undated } else { :saved })
    }
  }

  _ = tx.insert_all(access.own_scans(depot), added)
  if not full.is_empty() { ledger.note_refusals(edit tx, full, received_at) }
  ledger.rematch(edit tx, locked)
  Receipt { results }
}
