// Rule 4, and who may use each route.
import keys
import server/access_test { Customer }
import server/scenarios { Reply, TestClient, anonymous, day }
import server/two_worlds
import ./hours { hour }
import ./scenes {
  Sent, Site, add_account, add_site, admin, events, recipient_of, register, set_clock,
  set_travel_time, with_server,
}

with scenarios, Keys, keys.KeyChecks = scenes.fake_keys()

// ## Two worlds
// Each of these runs the server in two worlds that differ only in someone else's use of a number.
// A shipper and their recipient then try every route, and have to be sent the same bytes.

// Acme is the customer, and what its rival does is the secret.
data Carrier { leeds: Site, paris: Site, acme: TestClient, rival: TestClient }

fn set_up() -> Carrier {
  (leeds, paris) = (add_site("Leeds"), add_site("Paris"))
  expect set_travel_time(leeds.depot_id, paris.depot_id, 6h).status() == 204
  Carrier {
    leeds,
    paris,
    acme: add_account("acme", "shipper"),
    rival: add_account("rival", "shipper"),
  }
}

// Acme registers A1 at this hour, and it's scanned two hours later. Returns its recipient.
fn Carrier.ship(self, start: Int) -> TestClient {
  set_clock(hour(start))
  recipient = recipient_of(@acme, register(@acme, "A1", @leeds.depot_id).int_at("id"))
  set_clock(hour(start + 24))
  @leeds.scan("acme's", hour(start + 2))
  recipient
}

// The rival's parcel starts in Paris at this hour, and is delivered in Leeds.
fn Carrier.ship_rival(self, number: Str, start: Int) -> Reply {
  set_clock(hour(start))
  label = register(@rival, number, @paris.depot_id)
  _ = recipient_of(@rival, label.int_at("id"))
  set_clock(hour(start + 24))
  _ = @leeds.upload([
    Sent { key: "rival's", number, kind: "delivered", scanned_at: hour(start + 20) },
  ])
  label
}

// Uploads scans of the rival's parcel that are late, undated, and long after its delivery.
fn Carrier.upload_stragglers(self, number: Str, start: Int) -> Reply {
  @paris.upload([
    Sent { key: "late", number, scanned_at: hour(start + 1) },
    Sent { key: "undated", number, kind: "delivered", scanned_at: none },
    Sent { key: "stray", number, scanned_at: hour(start + 23) },
  ])
}

// Makes sure of the requests that come closest to the rival's shipment.
fn pry(shipper: TestClient, recipient: TestClient, rival_id: Int) {
  for client in [shipper, recipient] {
    for path in [
      "/shipments?limit=1",
      "/shipments?number=A1&limit=1",
      "/shipments/{rival_id}",
      "/numbers/A1/scans",
      "/unsafe-numbers?number=A1",
    ] {
      _ = client.get(path)
    }

    _ = client.post("/shipments/{rival_id}/recipient-token", "")
  }

  expect register(shipper, "A1").status() == 409 and register(recipient, "A1").status() == 403
}

// Long enough for any number to be free again, in hours.
const later = 24 * 100

test "nobody can tell that their number was used before" {
  set_time_limit(10m)
  two_worlds.run(with_server, worlds => {
    carrier = set_up()
    _ = worlds.secretly_either(
      owner: carrier.rival,
      outsiders: [carrier.acme, anonymous()],
      () => carrier.ship_rival("A1", 0),
      () => carrier.ship_rival("B2", 0),
    )
    ann = carrier.ship(later)
    _ = worlds.secretly_either(
      owner: carrier.rival,
      outsiders: [carrier.acme, ann, anonymous()],
      () => carrier.upload_stragglers("A1", 0),
      () => carrier.upload_stragglers("B2", 0),
    )
    expect events(ann.get("/parcel")) == ["arrived in Leeds at {later + 2}"]
    pry(carrier.acme, ann, 1)
  })
}

test "nobody can tell that their number has been used again" {
  set_time_limit(10m)
  two_worlds.run(with_server, worlds => {
    carrier = set_up()
    ann = carrier.ship(0)
    outsiders = [carrier.acme, ann, anonymous()]
    _ = worlds.secretly_either(
      owner: carrier.rival,
      outsiders,
      () => carrier.ship_rival("A1", later),
      () => carrier.ship_rival("B2", later),
    )

    // A shipper has to be told whether a number is free. With this, A1 isn't in either world.
    carrier.leeds.scan("fits nothing", hour(-1))
    set_clock(hour(later) + day * 2)
    _ = worlds.secretly_either(
      owner: carrier.rival,
      outsiders,
      () => carrier.upload_stragglers("A1", later),
      () => carrier.upload_stragglers("B2", later),
    )
    carrier.paris.scan("acme's late one", hour(9))
    expect events(ann.get("/parcel")) == ["arrived in Leeds at 2", "arrived in Paris at 9"]
    pry(carrier.acme, ann, 2)
  })
}

test "nobody can tell from a refusal how far another's parcel has got" {
  set_time_limit(10m)
  two_worlds.run(with_server, worlds => {
    carrier = set_up()
    _ = worlds.secretly_either(
      owner: carrier.rival,
      outsiders: [carrier.acme],
      () => carrier.ship_rival("A1", 0),
      () => {
        set_clock(hour(24))
        register(carrier.rival.with_header("idempotency-key", "k"), "A1")
      },
    )
    set_clock(hour(25))  // Each world set its clock at a different point above.
    expect register(carrier.acme.with_header("idempotency-key", "k"), "A1").status() == 409
  })
}

// ## Every route

// A shipper, with a recipient and a depot of their own.
fn set_up_customer(name: Str) -> Customer {
  (site, shipper) = (add_site("depot {Random.below(1_000_000)}"), add_account(name, "shipper"))
  number = name.upper_ascii()
  _ = add_account("supervisor", "supervisor")
  id = register(shipper, number).int_at("id")
  _ = register(shipper, "{number}2")
  _ = shipper.get("/shipments?after={shipper.get("/shipments?limit=1").text_at("next")}")
  _ = site.upload([Sent { key: name, number, scanned_at: none }])
  _ = site.client.post("/scanners/{site.scanner_id}/check-ins", `{}`)
  Customer {
    people: [shipper, recipient_of(shipper, id), site.client],
    staff: [admin()],
    staff_only: [
      "/accounts/*",
      "POST /depots",
      "/travel-times",
      "GET /scanners",
      "POST /scanners",
      "/scanners/:id/clock-periods",
      "GET /scanners/:id/check-ins",
      "/scanners/:id/check-ins/withdraw",
      "/clock-periods/*",
      "/unsafe-numbers",
      "/review",
      "/numbers/*",
      "/scans/*",
    ],
  }
}

// This finds each route by itself, and fails if one customer can see or change another's data, or
// use a supervisor's route.
test "each route keeps customers apart" {
  set_time_limit(10m)
  access_test.run(with_server, set_up_customer, [
    // This would sign the recipient out. "a shipper sees and shares only their own…" tests it.
    :untested("POST /shipments/:id/recipient-token"),
    // This needs a supervisor to add the scanner first. "a scan is kept once…" tests it.
    :untested("POST /scanners/:id/scans"),
    // This works once for each number. The tests of labels and histories cover it.
    :untested("POST /shipments"),
    :shared("GET /depots"),
  ])
}
