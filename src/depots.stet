// The carrier's depots, and how long it takes to travel between them.
import error
import json { Json }
import sql { Row }
import server/db { Page, Tx }
import server/http { Created, SignedIn }
import server/row_ids { Id }
import server/verbs { Verbs }
import ./access { Bearer, Depots, Supervisor }
import ./corrections
import ./inputs { Name, Paging }
import ./locks

pub fn add_routes(edit router: http.Router<Bearer>) {
  router.change("POST /depots", add_depot)
  router.read("GET /depots", list_depots)
  router.read("GET /travel-times", list_travel_times)
  router.with(corrections.limits, group => group.change("PUT /travel-times", set_travel_time))
}

data NewDepot is Json { name: Name }
data Depot is Json, Row { id: Id<Depots>, name: Text }

fn add_depot(supervisor: Supervisor, edit tx: Tx, new: NewDepot) -> Created<Depot> {
  added = tx.execute_one<Depot>("""
    insert into {access.depots_for(supervisor)} (name) values ({new.name})
    on conflict (name) do nothing returning *
    """)
  Created(added else fail error.conflict("Another depot has that name.", code: "name_taken"))
}

fn list_depots(_: SignedIn<Bearer>, paging: Paging) -> Page<Depot> {
  db.page<Depot>(access.depots(), "id", paging.page())
}

// Fails with 400 unless there's such a depot. None is ever deleted.
pub fn check_exists(edit tx: Tx, field: Str, id: Int) {
  _ = error.check_field(field, tx.find<Depot>(access.depots(), id), "isn't a depot")
}

// Up to a year. With 0, the pair rules nothing out.
type Minutes = Int where 0 <= it <= 525_600

data TravelTime is Json, Row { from_id: Int, to_id: Int, minutes: Minutes }

fn list_travel_times(_: Supervisor, paging: Paging) -> Page<TravelTime> {
  rows: sql.Rows<TravelTime> =
    "select low_id as from_id, high_id as to_id, minutes from travel_time"
  db.page<TravelTime>(rows, "from_id, to_id", paging.page())
}

fn set_travel_time(supervisor: Supervisor, edit tx: Tx, new: TravelTime) {
  claim before corrections.rematch_all {
    locks.has_locked_depot(new.from_id) and locks.has_locked_depot(new.to_id)
  }

  claim if succeeds { corrections.rematch_all returned _ }

  check_exists(edit tx, "from_id", new.from_id)
  check_exists(edit tx, "to_id", new.to_id)
  error.check(new.from_id != new.to_id, "A travel time is between two different depots.")
  (low, high) = (min(new.from_id, new.to_id), max(new.from_id, new.to_id))
  locks.lock_depots(edit tx, [low, high])
  tx.execute("""
    insert into travel_time (low_id, high_id, minutes) values ({low}, {high}, {new.minutes})
    on conflict (low_id, high_id) do update set minutes = excluded.minutes
    """)

  // It matters to a number that was scanned at both ends.
  affected: sql.Rows<corrections.Affected> = """
    select number from {access.scans_for(supervisor)} where depot_id in ({low}, {high})
    group by number having min(depot_id) <> max(depot_id)
    """
  corrections.rematch_all(edit tx, affected)
}
