// Customers see one parcel's history. A history is found by its shipment, and never by its number.
import error
import format
import json { Json }
import sql { Row }
import server/auth
import server/db { Tx }
import server/http
import server/verbs { Verbs }
import ./access { Bearer, Recipient, Shipments, Shipper, ShipperOrSupervisor }
import ./scans { Kind }

pub fn add_routes(edit router: http.Router<Bearer>) {
  router.read("GET /shipments/:id", show_shipment)
  router.read("GET /parcel", show_parcel)
  router.change("POST /shipments/:id/recipient-token", replace_token, key: :ignored)
}

data Parcel is Json, Row { number: Text, origin: Text, destination: Text, registered_at: Moment }

// `happened_at` is null unless just one of the scan's possible times, after the grace, is from the
// registration on, or just one fits the shipment.
data Event is Row { kind: Kind, depot: Text, happened_at: Moment? }
Event is Json { writes_null = true }

type Status = registered | in_transit | delivered
data History is Json { parcel: format.Flat<Parcel>, status: Status, events: List<Event> }

fn status_after(events: [Event]) -> Status {
  if events.is_empty() { return :registered }
  if events.any(event => event.kind == :delivered) { :delivered } else { :in_transit }
}

// Fails with 404 unless the shipment is one of `shipments`. A Parcel never changes, so this needs
// no transaction, and can use the connections that are kept for reads while uploads wait for a
// lock.
fn history(shipments: sql.Rows<Shipments>, id: Int) -> History {
  parcel = error.found(db.one<Parcel>("""
    select number, registered_at, origin.name as origin, destination.name as destination
    from {shipments}
    join {access.depots()} origin on origin.id = shipment.origin_id
    join {access.depots()} destination on destination.id = shipment.destination_id
    where shipment.id = {id}
    """))
  events = db.all<Event>("""
    select kind, happened_at, depot.name as depot
    from {access.scans_of(shipments, id)} join {access.depots()} on depot.id = scan.depot_id
    order by happened_at nulls last, scan.id
    """)
  History { parcel: format.Flat(parcel), status: status_after(events), events }
}

fn show_shipment(caller: ShipperOrSupervisor, id: Int) -> History {
  history(access.visible_shipments(caller), id)
}

fn show_parcel(recipient: Recipient) -> History {
  history(access.shipment_of(recipient), recipient.shipment_id)
}

// The shipper passes this on to the recipient. The shipment's last token stops working.
fn replace_token(shipper: Shipper, edit tx: Tx, id: Int) -> http.Response {
  token = auth.new_token()
  tx.must_change(
    "update {access.own_shipments(shipper)} set token_hash = {token.hash} where id = {id}"
  )
  http.json_with_token(201, "token", token)
}
