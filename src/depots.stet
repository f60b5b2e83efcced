// The carrier's depots.
import error
import json { Json }
import sql { Row }
import server/db { Page, Tx }
import server/http { Created, SignedIn }
import server/row_ids { Id }
import server/verbs { Verbs }
import ./access { Depots, Supervisor }
import ./inputs { Name, Paging }

pub fn add_routes(edit router: http.Router<Text>) {
  router.change("POST /depots", add_depot)
  router.read("GET /depots", list_depots)
}

data NewDepot is Json { name: Name }
data Depot is Json, Row { id: Id<Depots>, name: Text }

fn add_depot(supervisor: Supervisor, edit tx: Tx, new: NewDepot) -> Created<Depot> {
  added = tx.execute_one<Depot>("""
    insert into {access.depots_for(supervisor)} (name) values ({new.name})
    on conflict (name) do nothing returning *
    """)
  Created(added else fail error.conflict("Another depot has that name.", code: "name_taken"))
}

fn list_depots(_: SignedIn<Text>, paging: Paging) -> Page<Depot> {
  db.page<Depot>(access.depots(), "id", paging.page())
}

// Fails with 400 unless there's such a depot. None is ever deleted.
pub fn check_exists(edit tx: Tx, field: Str, id: Int) {
  _ = error.check_field(field, tx.find<Depot>(access.depots(), id), "isn't a depot")
}
