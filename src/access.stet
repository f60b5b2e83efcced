// Who is calling, and which rows they may reach.

import keys
import sql
import server/auth
import server/http { Staff }
import server/row_ids
import server/tables

// ## Callers

// In order of rank, since the library knows a role by its number.
pub type Role = recipient | shipper | depot | supervisor

pub type Supervisor = Staff<Text>

// The first supervisor, whose token is a setting.
const admin_id: Str = "1"

pub fn sign_in(request: http.SignInRequest, admin_token: keys.Key) -> auth.SignIn<Text> {
  proof = auth.verify_key("ADMIN_TOKEN", request.bearer(), admin_token) catch e {
    return auth.key_unavailable(e)
  }

  auth.by_proof_lookup(proof, _ => :found(copy admin_id, Int(Role.supervisor)))
}

// ## Tables

pub type Depots {}
Depots is tables.Shared { name = "depot" }

pub Depots is row_ids.Table {
  Key = Int
  fn column() -> row_ids.Column { Depots.whole().ids_in("id") }
}

pub fn depots_for(_: Supervisor) -> sql.Writable<Depots, sql.Everyone> { Depots.rows() }
