// A depot says when a scanner has nothing left to send, and a supervisor withdraws that if it was
// false.
import error
import json { Json }
import sql { Row }
import server/db { Page, Tx }
import server/http { Created }
import server/row
import server/verbs { Verbs }
import ./access { Bearer, Depot, Supervisor }
import ./clocks
import ./corrections
import ./entries
import ./inputs { Paging }
import ./locks { Locked }
import ./scanners

pub fn add_routes(edit router: http.Router<Bearer>) {
  router.change("POST /scanners/:id/check-ins", check_in)
  router.query("GET /scanners/:id/check-ins", list_check_ins)
  router.with(corrections.limits, group => {
    group.change("POST /scanners/:id/check-ins/withdraw", withdraw)
  })
}

data CheckIn is Row { id: Int, at: Moment, ahead_by_seconds: Int? }
CheckIn is Json { writes_null = true }

// The depot's lock puts a scanner's check-ins and uploads in one order, which the ids then follow.
fn check_in(depot: Depot, edit tx: Tx, id: Int, body: http.Body) -> Created<CheckIn> {
  claim before Tx.execute_one<CheckIn> { locks.has_locked_depot(depot.id) }

  clock = entries.read_clock(body.bytes)
  scanners.check_own(depot, edit tx, id)
  locks.lock_depots(edit tx, [depot.id])
  at = Clock.now()
  Created(row.required(tx.execute_one<CheckIn>("""
    insert into check_in (scanner_id, at, ahead_by_seconds)
    values ({id}, {at}, {clock.map(shown => seconds_ahead(shown, at))})
    returning *
    """)))
}

// This rounds toward zero, which `Duration.seconds` doesn't.
fn seconds_ahead(clock: Moment, at: Moment) -> Int { (clock - at) / 1s }

expect seconds_ahead(Moment.epoch() + each(-999ms, 0s, 999ms), Moment.epoch()) == 0
expect seconds_ahead(Moment.epoch() - each(1s, 1999ms), Moment.epoch()) == -1
expect seconds_ahead(Moment.epoch() + each(1s, 1999ms), Moment.epoch()) == 1

// What a scan keeps of the check-in that it rests on, if there is one.
pub data Bound { check_in_id: Int?, not_before: Moment? }
pub Bound is Row

fn Bound.of(check_in_id: Int?, checked_in_at: Moment?) -> Bound {
  Bound { check_in_id, not_before: checked_in_at.map(at => clocks.not_before(at)) }
}

// For the scans that a scanner is uploading. Lock its depot first.
pub fn latest_bound(edit tx: Tx, scanner_id: Int) -> Bound {
  last = tx.one<CheckIn>(
    "select * from check_in where scanner_id = {scanner_id} order by id desc limit 1"
  )
  Bound.of(last?.id, last?.at)
}

fn list_check_ins(supervisor: Supervisor, edit tx: Tx, id: Int, paging: Paging) -> Page<CheckIn> {
  _ = scanners.find(supervisor, edit tx, id)
  rows: sql.Rows<CheckIn> = "select * from check_in where scanner_id = {id}"
  tx.page<CheckIn>(rows, "id", paging.page())
}

// ## Withdrawals

data Span is Json { starts_at: Moment, ends_at: Moment }
data Withdrawal is Json { withdrawn: Int }

// Some of a scanner's check-ins that came one after another, and the last one before them.
data Run is Row { first_id: Int, last_id: Int, previous_id: Int?, previous_at: Moment? }

// Returns the check-ins in the span, in order. They're one run, unless the service's clock was set
// back.
fn find_runs(edit tx: Tx, scanner_id: Int, span: Span) -> List<Run> {
  tx.all<Run>("""
    select min(id) as first_id, max(id) as last_id, previous_id, (
      select at from check_in where scanner_id = {scanner_id} and id = made.previous_id
    ) as previous_at
    from (
      select id, at,
        max(id) filter (where at < {span.starts_at} or at >= {span.ends_at}) over (order by id)
          as previous_id
      from check_in where scanner_id = {scanner_id}) made
    where at >= {span.starts_at} and at < {span.ends_at}
    group by previous_id order by first_id
    """)
}

fn withdraw(supervisor: Supervisor, edit tx: Tx, id: Int, span: Span) -> Withdrawal {
  claim before find_runs {
    any scanners.find returned found { locks.has_locked_depot(found.depot_id) }
  }

  claim if succeeds and result.withdrawn > 0 { corrections.change_all returned _ }

  scanner = scanners.find(supervisor, edit tx, id)
  error.check(span.starts_at < span.ends_at, "A span has to end after it starts.")
  locks.lock_depots(edit tx, [scanner.depot_id])
  runs = find_runs(edit tx, id, span)
  if runs.is_empty() { return Withdrawal { withdrawn: 0 } }

  withdrawn = tx.execute_and_count("""
    delete from check_in
    where scanner_id = {id} and at >= {span.starts_at} and at < {span.ends_at}
    """)
  affected: sql.Rows<corrections.Affected> = """
    select distinct number from {access.scans_for(supervisor)}
    where scanner_id = {id}
      and check_in_id between {runs[0].first_id} and {runs[runs.size - 1].last_id}
    """
  corrections.change_all(edit tx, affected, (same, locked) => {
    for run in runs { fall_back(supervisor, edit same, id, run, locked) }
  })

  Withdrawal { withdrawn }
}

// Moves these numbers' scans from the run's check-ins to the one before it. With `is true`,
// Postgres finds them by number, and doesn't go through all of the run's scans on each call.
fn fall_back(supervisor: Supervisor, edit tx: Tx, scanner_id: Int, run: Run, locked: Locked) {
  bound = Bound.of(run.previous_id, run.previous_at)
  tx.execute("""
    update {access.scans_for(supervisor)}
    set check_in_id = {bound.check_in_id}, not_before = {bound.not_before}
    where number = any({locked.numbers})
      and (scanner_id = {scanner_id} and check_in_id between {run.first_id} and {run.last_id}) is true
    """)
}
