// A depot says when a scanner has nothing left to send.
import error
import json { Json }
import sql { Row }
import server/db { Page, Tx }
import server/http { Created }
import server/row
import server/verbs { Verbs }
import ./access { Depot, Supervisor }
import ./clocks
import ./entries
import ./inputs { Paging }
import ./ledger

pub fn add_routes(edit router: http.Router<Text>) {
  router.change("POST /scanners/:id/check-ins", check_in)
  router.query("GET /scanners/:id/check-ins", list_check_ins)
}

data CheckIn is Row { id: Int, at: Moment, ahead_by_seconds: Int? }
CheckIn is Json { writes_null = true }

data Scanner is Row { id: Int, depot_id: Int }

fn find_scanner(supervisor: Supervisor, edit tx: Tx, id: Int) -> Scanner {
  error.found(tx.find<Scanner>(access.scanners_for(supervisor), id))
}

// The depot's lock puts a scanner's check-ins and uploads in one order, which the ids then follow.
fn check_in(depot: Depot, edit tx: Tx, id: Int, body: http.Body) -> Created<CheckIn> {
  claim before Tx.execute_one<CheckIn> { ledger.has_locked_depot(depot.id) }

  clock = entries.read_clock(body.bytes)
  scanner = error.found(tx.find<Scanner>(access.own_scanners(depot), id))
  ledger.lock_depots(edit tx, [depot.id])
  at = Clock.now()
  Created(row.required(tx.execute_one<CheckIn>("""
    insert into check_in (scanner_id, at, ahead_by_seconds)
    values ({scanner.id}, {at}, {clock.map(shown => seconds_ahead(shown, at))})
    returning *
    """)))
}

// This rounds toward zero, which `Duration.seconds` doesn't.
fn seconds_ahead(clock: Moment, at: Moment) -> Int { (clock - at) / 1s }

expect seconds_ahead(Moment.epoch() + each(-999ms, 0s, 999ms), Moment.epoch()) == 0
expect seconds_ahead(Moment.epoch() - each(1s, 1999ms), Moment.epoch()) == -1
expect seconds_ahead(Moment.epoch() + each(1s, 1999ms), Moment.epoch()) == 1

// What a scan keeps of the check-in that it rests on, if there is one.
pub data Bound { check_in_id: Int?, not_before: Moment? }
pub Bound is Row

fn Bound.of(basis: CheckIn?) -> Bound {
  Bound { check_in_id: basis?.id, not_before: basis.map(made => clocks.not_before(made.at)) }
}

// For the scans that a scanner is uploading. Lock its depot first.
pub fn latest_bound(edit tx: Tx, scanner_id: Int) -> Bound {
  Bound.of(
    tx.one<CheckIn>(
      "select * from check_in where scanner_id = {scanner_id} order by id desc limit 1"
    )
  )
}

fn list_check_ins(supervisor: Supervisor, edit tx: Tx, id: Int, paging: Paging) -> Page<CheckIn> {
  _ = find_scanner(supervisor, edit tx, id)
  rows: sql.Rows<CheckIn> = "select * from check_in where scanner_id = {id}"
  tx.page<CheckIn>(rows, "id", paging.page())
}
