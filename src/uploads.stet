// Depots upload their scanners' scans.
import error
import json { Json }
import sql { Row }
import server/db { Tx }
import server/http
import server/verbs { Verbs }
import ./access { Depot }
import ./inputs { Name, Number }
import ./journeys { Kind }
import ./ledger

pub fn add_routes(edit router: http.Router<Text>) {
  router.with(
    http.Options { max_body: 1 << 20, time_limit: 5m, cpu: ledger.matching_cpu },
    group => {
      // Each scan has a key of its own, which lasts for good.
      group.change("POST /scanners/:id/scans", upload, key: :ignored)
    },
  )
}

// `key` is the scanner's own name for the scan, and `scanned_at` is what its clock showed.
data Sent is Json, Row { key: Name, number: Number, kind: Kind, scanned_at: Moment? }

type Batch = List<Sent> where it.size <= 500, "can have at most 500 scans"
data Upload is Json { scans: Batch }

// A scan that's refused doesn't hold up the rest. Nothing here says where a scan was matched.
type Status = saved | repeat | key_reused | number_full
data Receipt is Json { results: List<Status> }

data NewScan is Row { sent: Sent, scanner_id: Int, depot_id: Int, received_at: Moment }
data Scanner is Row { id: Int }

// For one use of a number. A label that's stuck under a scanner mustn't slow every match of it.
const max_scans_per_use = 1000

fn upload(depot: Depot, edit tx: Tx, id: Int, body: Upload) -> Receipt {
  claim before Tx.all<Sent> { ledger.has_locked_depot(depot.id) }
  claim before ledger.lock { ledger.has_locked_depot(depot.id) }
  claim if succeeds { ledger.has_rematched() }

  scanner = error.found(tx.find<Scanner>(access.own_scanners(depot), id))
  ledger.lock_depots(edit tx, [depot.id])

  scans = access.own_scans(depot)
  keys = body.scans.map(sent => copy sent.key)
  earlier = tx.all<Sent>("select * from {scans} where scanner_id = {id} and key = any({keys})")
  var known = Map.of(earlier, sent => (copy sent.key, copy sent))

  unseen = body.scans.filter(sent => not known.has(sent.key))
  locked = ledger.lock(edit tx, unseen.map(sent => copy sent.number))
  received_at = Clock.now()
  var counts = ledger.count_recent_scans(edit tx, locked)

  var results = List<Status>(), added = List<NewScan>(), full = List<Text>()
  for sent in body.scans {
    if known.get(sent.key) is some(first) {
      results.push(if first == sent { :repeat } else { :key_reused })
    } else if (counts.get(sent.number) else 0) >= max_scans_per_use {
      full.push(sent.number)
      results.push(:number_full)
    } else {
      counts.increment(sent.number)
      known[sent.key] = sent
      added.push(NewScan { sent, scanner_id: scanner.id, depot_id: depot.id, received_at })
      results.push(:saved)
    }
  }

  _ = tx.insert_all(scans, added)
  if not full.is_empty() { ledger.note_refusals(edit tx, full, received_at) }
  ledger.rematch(edit tx, locked)
  Receipt { results }
}
