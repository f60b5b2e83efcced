// Shippers register labels.
import error
import json { Json }
import settings
import sql { Row }
import server/config
import server/db { Page, Tx }
import server/http { Created }
import server/row
import server/row_ids { Id }
import server/verbs { Verbs }
import ./access { Bearer, Shipments, Shipper, ShipperOrSupervisor, Supervisor }
import ./depots
import ./inputs { Number, Paging }
import ./ledger
import ./locks { Locked }

pub fn add_routes(edit router: http.Router<Bearer>) {
  router.with(http.Options { cpu: ledger.matching_cpu }, group => {
    group.change("POST /shipments", register)
  })

  router.read("GET /shipments", list_shipments)
  router.read("GET /unsafe-numbers", list_unsafe_numbers)
}

// Each label keeps the terms that it was registered under.
pub data Terms { lifetime: Duration, quiet_period: Duration }

pub fn terms_from_settings() -> Terms {
  Terms {
    lifetime: check_term("LABEL_LIFETIME", settings.duration("LABEL_LIFETIME") else (24h * 30)),
    quiet_period: check_term("QUIET_PERIOD", settings.duration("QUIET_PERIOD") else (24h * 45)),
  }
}

fn check_term(name: Literal, term: Duration) -> Duration {
  if not (1s <= term <= 24h * 3650) { fail config.invalid(name, "it has to be from 1s to 3650d") }
  term
}

data NewShipment is Json { number: Number, origin_id: Int, destination_id: Int }

data Shipment is Json, Row {
  id: Id<Shipments>,
  number: Text,
  shipper_id: Int,
  origin_id: Int,
  destination_id: Int,
  registered_at: Moment,
  expires_at: Moment,
}

// Fails with 409 unless each of the numbers may be used at `now`. It doesn't say when one will be
// free, which would tell the caller about someone else's parcel.
fn check_free(edit tx: Tx, locked: Locked, now: Moment) {
  taken = tx.all<Text>(
    "select number from tracking_number where number = any({locked.numbers}) and free_at > {now}"
  )
  if not taken.is_empty() {
    fail error.conflict("That number isn't yet safe to use again.", code: "number_not_free")
  }
}

fn register(shipper: Shipper, edit tx: Tx, new: NewShipment) -> Created<Shipment> {
  claim before Tx.execute_one<Shipment> {
    any locks.lock returned held { check_free(_, held) returned _ }
  }

  claim before check_free { locks.has_locked(new.number) }
  claim if succeeds { ledger.has_rematched() }

  depots.check_exists(edit tx, "origin_id", new.origin_id)
  depots.check_exists(edit tx, "destination_id", new.destination_id)
  terms = settings.Given<Terms>.get()
  locked = locks.lock(edit tx, [new.number])
  now = Clock.now()
  check_free(edit tx, locked, now)
  shipment = row.required(tx.execute_one<Shipment>("""
    insert into {access.own_shipments(shipper)}
      (number, shipper_id, origin_id, destination_id, registered_at, expires_at, quiet_period)
    values (
      {new.number}, {shipper.id}, {new.origin_id}, {new.destination_id},
      {now}, {now + terms.lifetime}, {terms.quiet_period})
    returning *
    """))
  ledger.rematch(edit tx, locked)
  Created(shipment)
}

data Filter is http.Query { number: Number? = none }

fn list_shipments(caller: ShipperOrSupervisor, filter: Filter, paging: Paging) -> Page<Shipment> {
  var rows = access.visible_shipments(caller)
  if filter.number is some(number) { rows = rows.where("number = {number}") }
  db.page<Shipment>(rows, "id", paging.page())
}

data UnsafeNumber is Json, Row { number: Text, free_at: Moment }

// The numbers that are in use or in their quiet period, with the soonest to be free first.
fn list_unsafe_numbers(_: Supervisor, filter: Filter, paging: Paging) -> Page<UnsafeNumber> {
  var rows: sql.Rows<UnsafeNumber> =
    "select number, free_at from tracking_number where free_at > {Clock.now()}"
  if filter.number is some(number) { rows = rows.where("number = {number}") }
  db.page<UnsafeNumber>(rows, "free_at, number", paging.page())
}
