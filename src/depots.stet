// The carrier's depots.
import error
import json { Json }
import sql { Row }
import server/db { Tx }
import server/http { Created }
import server/row_ids { Id }
import server/verbs { Verbs }
import ./access { Depots, Supervisor }

pub fn add_routes(edit router: http.Router<Text>) { router.change("POST /depots", add_depot) }

pub type Name = Text where 1 <= it.char_count() <= 100

data NewDepot is Json { name: Name }
data Depot is Json, Row { id: Id<Depots>, name: Text }

fn add_depot(supervisor: Supervisor, edit tx: Tx, new: NewDepot) -> Created<Depot> {
  added = tx.execute_one<Depot>("""
    insert into {access.depots_for(supervisor)} (name) values ({new.name})
    on conflict (name) do nothing returning *
    """)
  Created(added else fail error.conflict("Another depot has that name.", code: "name_taken"))
}
