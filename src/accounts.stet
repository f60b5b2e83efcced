// Supervisors add accounts, and hand out their tokens.
import error
import json { Json }
import sql { Row }
import server/auth
import server/db { Page, Tx }
import server/http { Created }
import server/row
import server/verbs { Verbs }
import ./access { Bearer, Role, Supervisor }
import ./depots
import ./inputs { Name, Paging }

pub fn add_routes(edit router: http.Router<Bearer>) {
  router.change("POST /accounts", add_account)
  router.read("GET /accounts", list_accounts)

  // A token is never stored, so a retry can't be sent the same one. It gets a new one.
  router.change("POST /accounts/:id/token", replace_token, key: :ignored)
}

data NewAccount is Json { name: Name, role: Role, depot_id: Int? }
data Added is Json, Row { id: Int }

fn add_account(supervisor: Supervisor, edit tx: Tx, new: NewAccount) -> Created<Added> {
  error.check(new.role != :recipient, "A recipient has a shipment's token, and no account.")
  error.check(
    (new.role == :depot) == (new.depot_id is not none),
    "A depot's account needs a depot_id, and no other has one.",
  )

  if new.depot_id is some(id) { depots.check_exists(edit tx, "depot_id", id) }
  Created(row.required(tx.execute_one<Added>("""
    insert into {access.accounts_for(supervisor)} (name, role, depot_id)
    values ({new.name}, {new.role}, {new.depot_id}) returning *
    """)))
}

data Account is Json, Row { id: Int, name: Text, role: Role, depot_id: Int? }

fn list_accounts(supervisor: Supervisor, paging: Paging) -> Page<Account> {
  db.page<Account>(access.accounts_for(supervisor), "id", paging.page())
}

// The account's last token stops working.
fn replace_token(supervisor: Supervisor, edit tx: Tx, id: Int) -> http.Response {
  if id == access.admin_id {
    fail error.conflict("To replace the admin's token, change ADMIN_TOKEN.", code: "admin_token")
  }

  accounts = access.accounts_for(supervisor)

  // A call that was under way as its own token was replaced mustn't win the account back.
  if id == access.account_id(supervisor) {
    current = tx.one<Int>("""
      select id from {accounts} where id = {id} and token_hash = {supervisor.id.token_hash}
      for no key update
      """)
    if current is none { fail error.new(401, "That token has been replaced.") }
  }

  token = auth.new_token()
  tx.must_change("update {accounts} set token_hash = {token.hash} where id = {id}")
  http.json_with_token(201, "token", token)
}
