// Supervisors add and list each depot's scanners, and other routes find theirs here.
import error
import json { Json }
import sql { Row }
import server/db { Page, Tx }
import server/http { Created }
import server/row_ids { Id }
import server/verbs { Verbs }
import ./access { Bearer, Depot, Scanners, Supervisor }
import ./depots
import ./inputs { Name, Paging }

pub fn add_routes(edit router: http.Router<Bearer>) {
  router.change("POST /scanners", add_scanner)
  router.read("GET /scanners", list_scanners)
}

pub data Scanner { id: Id<Scanners>, depot_id: Int, name: Text }
pub Scanner is Json
pub Scanner is Row

// Fails with 404 unless there's such a scanner.
pub fn find(supervisor: Supervisor, edit tx: Tx, id: Int) -> Scanner {
  error.found(tx.find<Scanner>(access.scanners_for(supervisor), id))
}

// Fails with 404 unless the scanner is this depot's.
pub fn check_own(depot: Depot, edit tx: Tx, id: Int) {
  _ = error.found(tx.find<Scanner>(access.own_scanners(depot), id))
}

data NewScanner is Json { depot_id: Int, name: Name }

fn add_scanner(supervisor: Supervisor, edit tx: Tx, new: NewScanner) -> Created<Scanner> {
  depots.check_exists(edit tx, "depot_id", new.depot_id)
  added = tx.execute_one<Scanner>("""
    insert into {access.scanners_for(supervisor)} (depot_id, name)
    values ({new.depot_id}, {new.name})
    on conflict (depot_id, name) do nothing returning *
    """)
  Created(
    added else fail error.conflict("The depot has a scanner of that name.", code: "name_taken")
  )
}

data Listed is Row { id: Id<Scanners>, depot_id: Int, name: Text, checked_in_at: Moment? }
Listed is Json { writes_null = true }

fn list_scanners(supervisor: Supervisor, paging: Paging) -> Page<Listed> {
  rows: sql.Rows<Listed> = """
    select scanner.*, (
      select at from check_in where scanner_id = scanner.id order by check_in.id desc limit 1
    ) as checked_in_at
    from {access.scanners_for(supervisor)}
    """
  db.page<Listed>(rows, "id", paging.page())
}
