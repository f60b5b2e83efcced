// Supervisors see the scans that no shipment has, and rule on them.
import error
import json { Json }
import sql { Row }
import server/db { Page, Tx }
import server/http
import server/verbs { Verbs }
import ./access { Bearer, Supervisor }
import ./corrections
import ./inputs { Number, Paging }
import ./ledger
import ./locks
import ./matching { Reason }
import ./scans { Kind }

pub fn add_routes(edit router: http.Router<Bearer>) {
  router.read("GET /review", list_review)
  router.read("GET /numbers/:number/scans", list_scans)

  // A ruling matches just one number. It has a correction's limits because a busy number takes as
  // much CPU time at a stretch, and because it may have to queue behind a correction for the lock.
  router.with(corrections.limits, group => {
    group.change("POST /scans/:id/assign", assign)
    group.change("POST /scans/:id/hold", hold)
    group.change("DELETE /scans/:id/ruling", withdraw_ruling)
  })
}

data Scan is Row {
  id: Int,
  number: Text,
  kind: Kind,
  depot_id: Int,
  scanner_id: Int,
  scanned_at: Moment?,
  received_at: Moment,
  not_before: Moment?,
  possible_times: List<Moment>,
  candidate_ids: List<Int>,
  shipment_id: Int?,
  review_reason: Reason?,
  ruled_by: Int?,
}

Scan is Json { writes_null = true }

data Filter is http.Query { reason: Reason? = none }

fn list_review(supervisor: Supervisor, filter: Filter, paging: Paging) -> Page<Scan> {
  var rows = access.scans_for(supervisor).where("review_reason is not null")
  if filter.reason is some(reason) { rows = rows.where("review_reason = {reason}") }
  db.page<Scan>(rows, "id", paging.page())
}

fn list_scans(supervisor: Supervisor, number: Number, paging: Paging) -> Page<Scan> {
  db.page<Scan>(access.scans_for(supervisor).where("number = {number}"), "id", paging.page())
}

fn find_scan(supervisor: Supervisor, edit tx: Tx, id: Int) -> Scan {
  error.found(tx.find<Scan>(access.scans_for(supervisor), id))
}

data Assignment is Json { shipment_id: Int }
data Use is Row { id: Int, registered_at: Moment }

// The scan needn't fit the shipment, since the supervisor may know what the scanners didn't.
fn assign(supervisor: Supervisor, edit tx: Tx, id: Int, wanted: Assignment) {
  claim if succeeds { ledger.has_rematched() }

  scan = find_scan(supervisor, edit tx, id)
  uses = tx.all<Use>(
    "select * from {access.shipments_for(supervisor)} where number = {scan.number} order by id"
  )
  index = error.check_field(
    "shipment_id",
    uses.find_where(use => use.id == wanted.shipment_id),
    "isn't a shipment with this scan's number",
  )

  // A first label may be registered after its parcel set off. A later one came after a quiet
  // period.
  if index > 0 and scan.received_at < uses[index].registered_at {
    fail error.conflict(
      "That scan was uploaded before the number was reused.",
      code: "before_reuse",
    )
  }

  rule(supervisor, edit tx, scan, access.account_id(supervisor), wanted.shipment_id)
}

// Keeps a scan on the review list. It's then no evidence about others, except of a return.
fn hold(supervisor: Supervisor, edit tx: Tx, id: Int) {
  claim if succeeds { ledger.has_rematched() }

  scan = find_scan(supervisor, edit tx, id)
  rule(supervisor, edit tx, scan, access.account_id(supervisor), none)
}

fn withdraw_ruling(supervisor: Supervisor, edit tx: Tx, id: Int) {
  claim if succeeds { ledger.has_rematched() }

  scan = find_scan(supervisor, edit tx, id)
  rule(supervisor, edit tx, scan, none, none)
}

fn rule(supervisor: Supervisor, edit tx: Tx, scan: Scan, ruled_by: Int?, shipment_id: Int?) {
  claim before Tx.must_change { locks.has_locked(scan.number) }
  claim if succeeds { ledger.has_rematched() }

  locked = locks.lock(edit tx, [scan.number])
  tx.must_change("""
    update {access.scans_for(supervisor)}
    set ruled_by = {ruled_by}, ruled_shipment_id = {shipment_id} where id = {scan.id}
    """)
  ledger.rematch(edit tx, locked)
}
