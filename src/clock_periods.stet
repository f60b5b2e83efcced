// Supervisors record when a scanner's clock was off, and by how much.
import error
import json { Json }
import sql { Row }
import server/db { Page, Tx }
import server/http { Created }
import server/row
import server/verbs { Verbs }
import ./access { Bearer, Supervisor }
import ./corrections
import ./inputs { Paging }
import ./locks
import ./scanners

pub fn add_routes(edit router: http.Router<Bearer>) {
  router.query("GET /scanners/:id/clock-periods", list_periods)
  router.with(corrections.limits, group => {
    group.change("POST /scanners/:id/clock-periods", add_period)
    group.change("DELETE /clock-periods/:id", remove_period)
  })
}

// About 300 years either way, which covers a clock that was reset to 1900 or 1970.
type Seconds = Int where -10_000_000_000 <= it <= 10_000_000_000

// The times are real ones, and not what the clock showed.
data NewPeriod is Json { starts_at: Moment, ends_at: Moment, ahead_by_seconds: Seconds }

data Period is Json, Row {
  id: Int,
  scanner_id: Int,
  starts_at: Moment,
  ends_at: Moment,
  ahead_by_seconds: Seconds,
  recorded_by: Int,
}

fn list_periods(supervisor: Supervisor, edit tx: Tx, id: Int, paging: Paging) -> Page<Period> {
  _ = scanners.find(supervisor, edit tx, id)
  rows: sql.Rows<Period> = "select * from clock_period where scanner_id = {id}"
  tx.page<Period>(rows, "starts_at, id", paging.page())
}

fn add_period(supervisor: Supervisor, edit tx: Tx, id: Int, new: NewPeriod) -> Created<Period> {
  claim before rematch_affected {
    any scanners.find returned found { locks.has_locked_depot(found.depot_id) }
  }

  claim if succeeds { corrections.rematch_all returned _ }

  error.check(new.starts_at < new.ends_at, "A period has to end after it starts.")
  scanner = scanners.find(supervisor, edit tx, id)
  locks.lock_depots(edit tx, [scanner.depot_id])
  overlapping = tx.all<Int>("""
    select id from clock_period
    where scanner_id = {id} and starts_at < {new.ends_at} and ends_at > {new.starts_at}
    """)
  if not overlapping.is_empty() {
    fail error.conflict("That overlaps another of the scanner's periods.", code: "periods_overlap")
  }

  period = row.required(tx.execute_one<Period>("""
    insert into clock_period (scanner_id, starts_at, ends_at, ahead_by_seconds, recorded_by)
    values (
      {id}, {new.starts_at}, {new.ends_at}, {new.ahead_by_seconds}, {access.account_id(supervisor)})
    returning *
    """))
  rematch_affected(supervisor, edit tx, period)
  Created(period)
}

fn remove_period(supervisor: Supervisor, edit tx: Tx, id: Int) {
  claim before rematch_affected {
    any scanners.find returned found { locks.has_locked_depot(found.depot_id) }
  }

  claim if succeeds { corrections.rematch_all returned _ }

  period = error.found(tx.one<Period>("select * from clock_period where id = {id}"))
  scanner = scanners.find(supervisor, edit tx, period.scanner_id)
  locks.lock_depots(edit tx, [scanner.depot_id])
  tx.must_change("delete from clock_period where id = {id}")
  rematch_affected(supervisor, edit tx, period)
}

// A period changes the meaning of the readings that the clock showed during it, and of those that a
// right clock would have shown.
fn rematch_affected(supervisor: Supervisor, edit tx: Tx, period: Period) {
  ahead_by = 1s * period.ahead_by_seconds
  affected: sql.Rows<corrections.Affected> = """
    select distinct number from {access.scans_for(supervisor)}
    where scanner_id = {period.scanner_id} and (
      scanned_at between {period.starts_at} and {period.ends_at}
      or scanned_at between {period.starts_at + ahead_by} and {period.ends_at + ahead_by})
    """
  corrections.rematch_all(edit tx, affected)
}
