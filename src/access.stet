// Who is calling, and which rows they may reach.

import error
import json { Json }
import keys
import sql { Row }
import server/auth
import server/db { Tx }
import server/http { SignedIn, Staff }
import server/row_ids
import server/tables
import server/verbs { NoDatabase }

// ## Callers

// In order of rank, since the library knows a role by its number.
pub type Role = recipient | shipper | depot | supervisor
pub Role is Json
pub Role is Row

// Whoever sent a token. `row_id` is their account's id, or a recipient's shipment's. `token_hash`
// is the token's, unless it's the admin's.
pub type Bearer {
  row_id: Int,
  is_recipient: Bool = false,
  pub readonly token_hash: [u8; 32]? = none,
}

// What the library knows a caller by. A recipient mustn't be taken for an account. The replies to
// idempotency keys are stored under this, so it can't change.
fn Bearer.library_id(self) -> Text {
  if @is_recipient { "shipment:{@row_id}" } else { "{@row_id}" }
}

expect Bearer { row_id: 7 }.library_id() == "7"
expect Bearer { row_id: 7, is_recipient: true }.library_id() == "shipment:7"

pub type Supervisor = Staff<Bearer>

// The migrations add this account, which is a supervisor's.
pub const admin_id = 1

data Account is Row { id: Int, role: Role, depot_id: Int? }
data Shipment is Row { id: Int }

// The admin's token is a setting. Every other is stored, as its hash.
pub fn sign_in(request: http.SignInRequest, admin_token: keys.Key) -> auth.SignIn<Bearer> {
  proof = auth.verify_key("ADMIN_TOKEN", request.bearer(), admin_token) catch e {
    return auth.key_unavailable(e)
  }

  if proof is not none {
    return auth.by_proof_lookup_with_id(
      proof,
      _ => :found(Bearer { row_id: admin_id }, Int(Role.supervisor)),
      bearer => bearer.library_id(),
    )
  }

  auth.by_hash_with_id(request.bearer(), hash => find_bearer(hash), bearer => bearer.library_id())
}

fn find_bearer(token_hash: [u8; 32]) -> auth.LookupResult<Bearer> {
  if Accounts.whole().find_by_token<Account>("token_hash", token_hash) is some(account) {
    return :found(Bearer { row_id: account.id, token_hash }, Int(account.role))
  }

  shipment =
    Shipments.whole().find_by_token<Shipment>("token_hash", token_hash) else return :unknown
  :found(Bearer { row_id: shipment.id, is_recipient: true, token_hash }, Int(Role.recipient))
}

// Returns the `checks` of a caller who has to have one of these roles.
fn refused_unless(allowed: [Role]) -> List<Str> {
  Role.all.filter(role => not allowed.has(role)).map(role => role.name)
}

// Fails with 403 unless the caller has the role. Returns the id that `sign_in` found.
fn id_as(by: SignedIn<Bearer>, role: Role) -> Int {
  if by.role != Int(role) { fail error.forbidden() }
  by.id.row_id
}

pub fn account_id(supervisor: Supervisor) -> Int { supervisor.id.row_id }

pub check Shipper { pub readonly id: Int }

pub Shipper is verbs.Caller<Bearer> {
  checks = refused_unless([:shipper])
  fn admit(take by: SignedIn<Bearer>, _given: (), edit _tx: NoDatabase) -> Shipper {
    Shipper { id: id_as(by, :shipper) }
  }
}

pub check ShipperOrSupervisor { shipper: Shipper? }

pub ShipperOrSupervisor is verbs.Caller<Bearer> {
  checks = refused_unless([:shipper, :supervisor])
  fn admit(take by: SignedIn<Bearer>, _given: (), edit _tx: NoDatabase) -> ShipperOrSupervisor {
    if by.role == Int(Role.supervisor) { return ShipperOrSupervisor { shipper: none } }
    ShipperOrSupervisor { shipper: Shipper { id: id_as(by, :shipper) } }
  }
}

// A depot's account. `id` is the depot's.
pub check Depot { pub readonly id: Int }

pub Depot is verbs.Caller<Bearer> {
  checks = refused_unless([:depot])
  fn admit(take by: SignedIn<Bearer>, _given: (), edit tx: Tx) -> Depot {
    account = error.found(tx.find<Account>(Accounts.rows(), id_as(by, :depot)))
    Depot { id: account.depot_id else panic("the table gives each depot's account a depot") }
  }
}

// Whoever has one shipment's token.
pub check Recipient { pub readonly shipment_id: Int }

pub Recipient is verbs.Caller<Bearer> {
  checks = refused_unless([:recipient])
  fn admit(take by: SignedIn<Bearer>, _given: (), edit _tx: NoDatabase) -> Recipient {
    Recipient { shipment_id: id_as(by, :recipient) }
  }
}

// ## Tables

pub type Depots {}
Depots is tables.Shared { name = "depot" }

pub Depots is row_ids.Table {
  Key = Int
  fn column() -> row_ids.Column { Depots.whole().ids_in("id") }
}

pub fn depots_for(_: Supervisor) -> sql.Writable<Depots, sql.Everyone> { Depots.rows() }

// Anyone may read the depots, since a label has to name two.
pub fn depots() -> sql.Rows<Depots> { Depots.rows().read_only() }

pub type Accounts {}

Accounts is tables.Shared {
  name = "account"
  fixed = ["role", "depot_id"]
}

pub fn accounts_for(_: Supervisor) -> sql.Writable<Accounts, sql.Everyone> { Accounts.rows() }

pub type Shipments {}

Shipments is tables.Shared {
  name = "shipment"
  fixed = ["number", "shipper_id", "origin_id", "registered_at", "expires_at", "quiet_period"]
}

pub Shipments is row_ids.Table {
  Key = Int
  fn column() -> row_ids.Column { Shipments.whole().ids_in("id") }
}

pub fn own_shipments(shipper: Shipper) -> sql.Writable<Shipments, sql.Everyone> {
  Shipments.rows().restrict_to("shipper_id = {shipper.id}")
}

pub fn visible_shipments(caller: ShipperOrSupervisor) -> sql.Rows<Shipments> {
  if caller.shipper is some(shipper) { own_shipments(shipper).read_only() } else { all_shipments() }
}

pub fn shipments_for(_: Supervisor) -> sql.Rows<Shipments> { all_shipments() }

pub fn shipment_of(recipient: Recipient) -> sql.Rows<Shipments> {
  Shipments.rows().where("id = {recipient.shipment_id}").read_only()
}

pub type Scanners {}

Scanners is tables.Shared {
  name = "scanner"
  fixed = ["depot_id"]
}

pub Scanners is row_ids.Table {
  Key = Int
  fn column() -> row_ids.Column { Scanners.whole().ids_in("id") }
}

pub fn scanners_for(_: Supervisor) -> sql.Writable<Scanners, sql.Everyone> { Scanners.rows() }

pub fn own_scanners(depot: Depot) -> sql.Rows<Scanners> {
  Scanners.rows().where("depot_id = {depot.id}").read_only()
}

pub type Scans {}

Scans is tables.Shared {
  name = "scan"
  fixed = [
    "scanner_id", "depot_id", "key", "number", "kind", "scanned_at", "received_at", "reuses",
    "may_be_resent",
  ]
}

pub fn own_scans(depot: Depot) -> sql.Writable<Scans, sql.Everyone> {
  Scans.rows().restrict_to("depot_id = {depot.id}")
}

// The scans of one shipment, if it's among those that the caller can see. The number is there only
// for its index.
pub fn scans_of(shipments: sql.Rows<Shipments>, id: Int) -> sql.Rows<Scans> {
  Scans.rows()
    .where("(number, shipment_id) in (select s.number, s.id from {shipments} s where s.id = {id})")
    .read_only()
}

pub fn scans_for(_: Supervisor) -> sql.Writable<Scans, sql.Everyone> { Scans.rows() }

// ## Rows with no caller
// Matching needs all of a number's rows. package.stet says which modules may call each of these.

pub fn all_depots() -> sql.Writable<Depots, sql.Everyone> { Depots.rows() }
pub fn all_shipments() -> sql.Rows<Shipments> { Shipments.rows().read_only() }
pub fn all_scans() -> sql.Writable<Scans, sql.Everyone> { Scans.rows() }
