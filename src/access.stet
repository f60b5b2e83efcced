// Who is calling, and which rows they may reach.

import json { Json }
import keys
import sql { Row }
import server/auth
import server/http { Staff }
import server/row_ids
import server/tables

// ## Callers

// In order of rank, since the library knows a role by its number.
pub type Role = recipient | shipper | depot | supervisor
pub Role is Json
pub Role is Row

pub type Supervisor = Staff<Text>

// The migrations add this account, which is a supervisor's.
const admin_id: Str = "1"

data Account is Row { id: Int, role: Role }

// The admin's token is a setting. Every other is stored, as its hash.
pub fn sign_in(request: http.SignInRequest, admin_token: keys.Key) -> auth.SignIn<Text> {
  proof = auth.verify_key("ADMIN_TOKEN", request.bearer(), admin_token) catch e {
    return auth.key_unavailable(e)
  }

  if proof is not none {
    return auth.by_proof_lookup(proof, _ => :found(copy admin_id, Int(Role.supervisor)))
  }

  auth.by_hash(request.bearer(), hash => {
    account = Accounts.whole().find_by_token<Account>("token_hash", hash) else return :unknown
    :found("{account.id}", Int(account.role))
  })
}

// ## Tables

pub type Depots {}
Depots is tables.Shared { name = "depot" }

pub Depots is row_ids.Table {
  Key = Int
  fn column() -> row_ids.Column { Depots.whole().ids_in("id") }
}

pub fn depots_for(_: Supervisor) -> sql.Writable<Depots, sql.Everyone> { Depots.rows() }

// Anyone may read the depots, since a label has to name two.
pub fn depots() -> sql.Rows<Depots> { Depots.rows().read_only() }

pub type Accounts {}

Accounts is tables.Shared {
  name = "account"
  fixed = ["role", "depot_id"]
}

pub fn accounts_for(_: Supervisor) -> sql.Writable<Accounts, sql.Everyone> { Accounts.rows() }
