// Helpers for the tests that run the real server, beside an empty database and on a simulated
// network and clock.
import json { Json }
import keys { FakeKeys }
import sql
import time
import server/db { Schema }
import server/scenarios {
  Reply, TestClient, as_user, checkpoint, day, kill, move_clock, start, wait,
}
import server/test_db
import ./database
import ./hours { day_50, hour }
import ./main
import ./scans { Kind }

pub const admin_token: Str = "the admin's token for tests"

// The test database accepts any client, so its password is empty.
pub fn fake_keys() -> FakeKeys {
  FakeKeys.with_keys([("DATABASE_URL", "".bytes), ("ADMIN_TOKEN", admin_token.bytes)])
}

pub fn with_server(scene: fn()) { test_db.run(main.main, database.Migrations.steps, scene) }

pub fn with_token(name: Str, token: Str) -> TestClient {
  as_user(name).with_header("authorization", "Bearer {token}")
}

pub fn admin() -> TestClient { with_token("admin", admin_token) }

pub fn add_depot(name: Str) -> Int {
  admin().post("/depots", json.object().put("name", name).finish()).int_at("id")
}

pub fn add_account(name: Str, role: Str, depot_id: Int? = none) -> TestClient {
  body = json.object().put("name", name).put("role", role).put("depot_id", depot_id).finish()
  id = admin().post("/accounts", body).int_at("id")
  with_token(name, admin().post("/accounts/{id}/token", "").text_at("token"))
}

pub fn add_scanner(depot_id: Int, name: Str = "dock") -> Reply {
  admin().post("/scanners", json.object().put("depot_id", depot_id).put("name", name).finish())
}

// Time passes quickest while the server is off.
pub fn pass(length: Duration) {
  kill()
  wait(length)
  start([])
}

// The server's date, to the millisecond.
pub fn now() -> Moment { Moment.from_ms(checkpoint().at) }
pub fn set_clock(to: Moment) { move_clock(to - now()) }

pub fn register(shipper: TestClient, number: Str, origin_id: Int = 1) -> Reply {
  body = json.object().put("number", number).put("origin_id", origin_id).put("destination_id", 1)
  shipper.post("/shipments", body.finish())
}

// A depot with one scanner.
pub data Site { client: TestClient, depot_id: Int, scanner_id: Int }

pub fn add_site(name: Str) -> Site {
  depot_id = add_depot(name)
  scanner_id = add_scanner(depot_id).int_at("id")
  Site { client: add_account(name, "depot", depot_id), depot_id, scanner_id }
}

// Another scanner at the same depot.
pub fn Site.add_gate(self) -> Site {
  Site { ..self, scanner_id: add_scanner(@depot_id, "gate").int_at("id") }
}

pub data Sent is Json {
  key: Text,
  number: Text = "A1",
  kind: Text = "arrived",
  scanned_at: Moment?,
}

pub fn Site.upload(self, scans: [Sent]) -> Reply {
  @client.post("/scanners/{@scanner_id}/scans", json.object().put("scans", scans).finish())
}

// Each entry is JSON, and needn't be a scan.
pub fn Site.upload_raw(self, entries: [Text]) -> Reply {
  @client.post("/scanners/{@scanner_id}/scans", `{"scans":[` + entries.join(",") + `]}`)
}

pub fn Site.scan(self, key: Str, scanned_at: Moment?, kind: Str = "arrived", number: Str = "A1") {
  expect @upload([Sent { key, number, kind, scanned_at }]).text_at("results.0") == "saved"
}

// Returns the check-in's time, which is a moment after `at`.
pub fn Site.check_in(self, at: Moment) -> Moment {
  set_clock(at)
  json.decode<Moment>(@client.post("/scanners/{@scanner_id}/check-ins", `{}`).json_at("at"))
}

pub fn Site.withdraw(self, starts_at: Moment, ends_at: Moment, by: TestClient = admin()) -> Reply {
  body = json.object().put("starts_at", starts_at).put("ends_at", ends_at)
  by.post("/scanners/{@scanner_id}/check-ins/withdraw", body.finish())
}

pub fn Site.add_period(self, starts_at: Moment, ends_at: Moment, ahead_by: Duration) -> Reply {
  body = json.object()
    .put("starts_at", starts_at)
    .put("ends_at", ends_at)
    .put("ahead_by_seconds", ahead_by.seconds())
  admin().post("/scanners/{@scanner_id}/clock-periods", body.finish())
}

pub fn set_travel_time(from_id: Int, to_id: Int, length: Duration) -> Reply {
  body = json.object().put("from_id", from_id).put("to_id", to_id).put("minutes", length / 1m)
  admin().put("/travel-times", body.finish())
}

pub data Triangle { leeds: Site, york: Site, hull: Site, acme: TestClient }

// Each depot is four hours from the others. This returns at hour 0.
pub fn triangle() -> Triangle {
  (leeds, york, hull) = (add_site("Leeds"), add_site("York"), add_site("Hull"))
  for (one, other) in [(1, 2), (1, 3), (2, 3)] {
    expect set_travel_time(one, other, 4h).status() == 204
  }

  acme = add_account("acme", "shipper")
  set_clock(hour(0))
  Triangle { leeds, york, hull, acme }
}

// Uploads a scan of A1 as it's made.
pub fn Site.scan_at(self, at: Moment, kind: Str) {
  set_clock(at)
  @scan(kind, at, kind)
}

// A1 is registered at hour 0.
pub fn first_label() -> Triangle {
  world = triangle()
  expect register(world.acme, "A1").status() == 201
  world
}

// Leeds then collects it at hour 1, and delivers it at hour 3.
pub fn first_trip() -> Triangle {
  world = first_label()
  world.leeds.scan_at(hour(1), "collected")
  world.leeds.scan_at(hour(3), "delivered")
  world
}

// Registers A1 again, as shipment 2.
pub fn reuse_at(at: Moment, shipper: TestClient, origin_id: Int = 1) {
  set_clock(at)
  label = register(shipper, "A1", origin_id)
  expect label.status() == 201 and label.int_at("id") == 2
}

pub data TwoUses { leeds: Site, paris: Site, acme: TestClient, bolt: TestClient }

// Acme's A1 is registered an hour before hour 0, and delivered in Leeds at hour 4. Bolt's is
// labeled from Paris 50 days after the first. This returns two days later, with no travel time set.
pub fn two_uses() -> TwoUses {
  (leeds, paris) = (add_site("Leeds"), add_site("Paris"))
  (acme, bolt) = (add_account("acme", "shipper"), add_account("bolt", "shipper"))
  expect register(acme, "A1", leeds.depot_id).int_at("id") == 1
  pass(day)
  leeds.scan("delivery", hour(4), "delivered")
  reuse_at(hour(day_50 - 1), bolt, paris.depot_id)
  pass(day * 2)
  TwoUses { leeds, paris, acme, bolt }
}

pub fn hold(scan_id: Int) -> Reply { admin().post("/scans/{scan_id}/hold", "") }

pub fn assign(scan_id: Int, shipment_id: Int) -> Reply {
  admin().post("/scans/{scan_id}/assign", json.object().put("shipment_id", shipment_id).finish())
}

// Each scan of the number, in order of upload, as its shipment's id or its reason for review.
pub fn places(number: Str = "A1") -> List<Text> {
  listed = admin().get("/numbers/{number}/scans?limit=100")
  List.filled_by(listed.int_at("items.size"), i => {
    field = if listed.json_at("items.{i}.shipment_id") == "null" {
      "review_reason"
    } else {
      "shipment_id"
    }

    listed.text_at("items.{i}.{field}")
  })
}

// A scan as supervisors see it, without what differs from one server to another.
pub data ListedScan is Json {
  number: Text,
  kind: Text,
  scanner_id: Int,
  scanned_at: Moment?,
  not_before: Moment?,
  possible_times: List<Moment>,
  candidate_ids: List<Int>,
  shipment_id: Int?,
  review_reason: Text?,
}

pub fn listed_scans(path: Str = "/numbers/A1/scans") -> List<ListedScan> {
  json.decode<List<ListedScan>>(admin().get(path).json_at("items"))
}

// The shipments that A1's scan fits. Its scans are counted from 0, in order of upload.
pub fn candidates(index: Int) -> List<Int> { listed_scans()[index].candidate_ids }

pub fn free_at() -> Moment {
  json.decode<Moment>(admin().get("/unsafe-numbers?number=A1").json_at("items.0.free_at"))
}

pub fn recipient_of(shipper: TestClient, shipment_id: Int) -> TestClient {
  reply = shipper.post("/shipments/{shipment_id}/recipient-token", "")
  with_token("recipient {shipment_id}", reply.text_at("token"))
}

pub fn events(history: Reply) -> List<Text> {
  List.filled_by(history.int_at("events.size"), i => {
    at = if history.json_at("events.{i}.happened_at") == "null" {
      "an unknown hour"
    } else {
      moment = time.parse(history.text_at("events.{i}.happened_at")) else panic("it's a time")
      "{(moment - hour(0)) / 1h}"
    }

    "{history.text_at("events.{i}.kind")} in {history.text_at("events.{i}.depot")} at {at}"
  })
}

// An event with its exact time, where `events` only has the hour.
pub data Event is Json { kind: Kind, happened_at: Moment? }

pub fn event(kind: Kind, happened_at: Moment?) -> Event { Event { kind, happened_at } }

pub fn history(id: Int = 1) -> List<Event> {
  json.decode<List<Event>>(admin().get("/shipments/{id}").json_at("events"))
}

// Sends a statement that no route would.
pub fn is_refused(statement: sql.Statement) -> Bool {
  with db.Pool = db.new_pool(), db.Db = test_db.of_scene() {
    _ = db.execute(statement) catch _ { return true }
  }

  false
}
