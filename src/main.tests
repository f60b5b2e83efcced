// These tests run the real server beside an empty database, on a simulated network and clock.
import sql
import tasks
import time
import server/db { Schema }
import server/scenarios { TestClient, anonymous, day, kill, start }
import server/test_db
import ./hours { day_50, hour }
import ./journeys { Kind }
import ./ledger
import ./scenes {
  Sent, Site, Triangle, TwoUses, add_account, add_depot, add_scanner, add_site, admin, assign,
  events, first_label, hold, pass, places, recipient_of, register, reuse_at, set_clock,
  set_travel_time, triangle, two_uses, with_server,
}

with scenarios, Keys, KeyChecks = scenes.fake_keys()

test "a supervisor adds depots, each with a name of its own" {
  with_server(() => {
    expect anonymous().post("/depots", `{"name":"Leeds"}`).status() == 401
    expect admin().post("/depots", `{"name":"Leeds"}`).text_at("name") == "Leeds"
    expect admin().post("/depots", `{"name":"Leeds"}`).text_at("code") == "name_taken"
  })
}

test "a depot's account has to name a depot, and no other may" {
  with_server(() => {
    expect add_account("leeds", "depot", add_depot("Leeds")).get("/depots").status() == 200
    for body in [
      `{"name":"a","role":"depot"}`,
      `{"name":"a","role":"depot","depot_id":9}`,
      `{"name":"a","role":"shipper","depot_id":1}`,
      `{"name":"a","role":"recipient"}`,
    ] {
      expect admin().post("/accounts", body).status() == 400
    }
  })
}

test "a scanner belongs to a depot, and its name is its own there" {
  with_server(() => {
    (leeds, york) = (add_depot("Leeds"), add_depot("York"))
    expect [leeds, york, leeds, 9].map(id => add_scanner(id).status()) == [201, 201, 409, 400]
    expect admin().get("/scanners").int_at("items.size") == 2
  })
}

// ## Labels

test "a label needs a shipper, a well-formed number and known depots" {
  with_server(() => {
    (shipper, depot) = (add_account("acme", "shipper"), add_account("l", "depot", add_depot("L")))
    expect register(admin(), "A1").status() == 403 and register(depot, "A1").status() == 403
    for number in ["", "a1", "A 1", "A".repeat(41)] {
      expect register(shipper, number).status() == 400
    }

    expect register(shipper, "A1", origin_id: 9).text_at("field") == "origin_id"
    expect register(shipper, "A1").text_at("expires_at").starts_with("2027-03-31T09:")
  })
}

test "an unused label's number is free 45 days after it expires, and is listed till then" {
  with_server(() => {
    _ = add_depot("Leeds")
    (acme, bolt) = (add_account("acme", "shipper"), add_account("bolt", "shipper"))
    expect register(acme, "A1").status() == 201
    expect register(acme, "A1").text_at("code") == "number_not_free"

    pass(day * 75 - 1m)
    expect register(bolt, "A1").text_at("code") == "number_not_free"
    expect admin().get("/unsafe-numbers").text_at("items.0.free_at").starts_with("2027-05-15T09:")
    expect acme.get("/unsafe-numbers").status() == 403

    pass(1m)
    expect admin().get("/unsafe-numbers").int_at("items.size") == 0
    expect register(bolt, "A1").status() == 201
    expect admin().get("/shipments?number=A1").int_at("items.size") == 2
    expect bolt.get("/shipments?number=A1").int_at("items.size") == 1
  })
}

test "the lifetime and the quiet period are settings" {
  test_db.run(
    main,
    database.Migrations.steps,
    settings: ["LABEL_LIFETIME=1d", "QUIET_PERIOD=2d"],
    () => {
      _ = add_depot("Leeds")
      expect register(add_account("acme", "shipper"), "A1")
        .text_at("expires_at")
        .starts_with("2027-03-02")
      expect admin()
        .get("/unsafe-numbers?number=A1")
        .text_at("items.0.free_at")
        .starts_with("2027-03-04")
    },
  )
}

test "when two shippers register a number at once, only one gets it" {
  with_server(() => {
    _ = add_depot("Leeds")
    shippers = [add_account("acme", "shipper"), add_account("bolt", "shipper")]
    for _ in 0..2 {  // The number is new the first time, and free again the second.
      expect tasks.map_index(2, i => register(shippers[i], "A1").status()).sorted() == [201, 409]
      pass(day * 76)
    }
  })
}

// ## Scans

test "a late scan goes to the earlier shipment, and one that fits both or neither to review" {
  with_server(() => {
    leeds = two_uses().leeds
    leeds.scan("late", hour(2))
    leeds.scan("new", hour(day_50 + 20))
    leeds.scan("undated", none)
    leeds.scan("after the delivery", hour(100))
    leeds.scan("between", hour(24 * 40))
    expect places() == ["1", "1", "2", "ambiguous", "conflicting", "no_fit"]
    expect admin().get("/review").int_at("items.size") == 3
    expect admin().get("/review?reason=ambiguous").json_at("items.0.candidate_ids") == "[1,2]"
  })
}

test "a delivery starts the quiet period, a late scan starts it again, and a repeat doesn't" {
  with_server(() => {
    (leeds, acme) = (add_site("Leeds"), add_account("acme", "shipper"))
    _ = register(acme, "A1")
    pass(day)
    leeds.scan("delivery", hour(4), "delivered")
    expect admin().get("/unsafe-numbers").text_at("items.0.free_at").starts_with("2027-04-16T09:")

    pass(day * 44)
    leeds.scan("late", hour(2))
    pass(day * 45 - 1m)
    expect leeds.upload([Sent { key: "late", scanned_at: hour(2) }]).text_at("results.0")
      == "repeat"
    expect register(acme, "A1").status() == 409
    pass(1m)
    expect register(acme, "A1").status() == 201
  })
}

// ## Histories

test "a recipient sees their own shipment's scans, and nothing of an earlier or later one's" {
  with_server(() => {
    TwoUses { leeds, paris, acme, bolt } = two_uses()
    (ann, bo) = (recipient_of(acme, 1), recipient_of(bolt, 2))
    expect bo.get("/parcel").text_at("status") == "registered"
    paris.scan("new", hour(day_50 + 1), "departed")
    leeds.scan("late", hour(2))
    leeds.scan("ambiguous", none)

    expect events(ann.get("/parcel")) == ["arrived in Leeds at 2", "delivered in Leeds at 4"]
    expect events(bo.get("/parcel")) == ["departed in Paris at {day_50 + 1}"]
    expect ann.get("/parcel").text_at("status") == "delivered"
    expect bo.get("/parcel").text_at("status") == "in_transit"
    expect bo.get("/parcel").text_at("origin") == "Paris"

    for path in ["/shipments", "/shipments/1", "/shipments/2", "/numbers/A1/scans", "/review"] {
      expect bo.get(path).status() == 403
    }

    // Shipment 1's recipient mustn't pass for account 1, nor an account for a shipment.
    expect ann.get("/accounts").status() == 403 and admin().get("/parcel").status() == 403
  })
}

test "a shipper sees and shares only their own shipment, and a new token ends the last" {
  with_server(() => {
    TwoUses { acme, bolt, .. } = two_uses()
    ann = recipient_of(acme, 1)
    expect acme.get("/shipments/1").body == ann.get("/parcel").body
    expect admin().get("/shipments/1").body == ann.get("/parcel").body
    expect bolt.get("/shipments/1").status() == 404
    expect bolt.post("/shipments/1/recipient-token", "").status() == 404
    expect recipient_of(acme, 1).get("/parcel").status() == 200
    expect ann.get("/parcel").status() == 401
  })
}

// ## Travel times

test "a travel time settles an undated scan, and a shorter one sends it back to review" {
  with_server(() => {
    TwoUses { leeds, paris, bolt, .. } = two_uses()
    paris.scan("undated", none)
    expect places() == ["1", "ambiguous"]

    // The first parcel was delivered in Leeds five hours after it was registered.
    expect set_travel_time(paris.depot_id, leeds.depot_id, 6h).status() == 204
    expect events(bolt.get("/shipments/2")) == ["arrived in Paris at an unknown hour"]
    expect set_travel_time(leeds.depot_id, paris.depot_id, 2h).status() == 204
    expect places() == ["1", "ambiguous"]
    expect admin().get("/travel-times").json_at("items")
      == `[{"from_id":1,"to_id":2,"minutes":120}]`
  })
}

test "a late scan can settle an undated one that was waiting" {
  with_server(() => {
    TwoUses { leeds, paris, .. } = two_uses()
    _ = set_travel_time(leeds.depot_id, paris.depot_id, 4h)
    paris.scan("undated", none)
    expect places() == ["1", "ambiguous"]
    leeds.scan("late", hour(2))
    expect places() == ["1", "2", "1"]
  })
}

test "a travel time applies between scans, and not from the origin" {
  with_server(() => {
    (leeds, paris) = (add_site("Leeds"), add_site("Paris"))
    (origin, far_end) = if each(true, false) { (leeds, paris) } else { (paris, leeds) }
    _ = register(add_account("acme", "shipper"), "A1", origin.depot_id)
    pass(day)
    far_end.scan("early", hour(1))
    expect places() == ["1"]
    _ = set_travel_time(leeds.depot_id, paris.depot_id, 6h)
    expect places() == ["1"]
    origin.scan("too soon after", hour(2))
    expect places() == ["conflicting", "conflicting"]
    _ = set_travel_time(leeds.depot_id, paris.depot_id, 1h)
    expect places() == ["1", "1"]
    for (to_id, length) in [(1, 1h), (9, 1h), (2, -1h)] {
      expect set_travel_time(1, to_id, length).status() == 400
    }
  })
}

// ## Origins

const day_48 = 24 * 48

// Labels A1 again on day 48, from Leeds. An hour later, the parcel is handed in at York.
fn Triangle.hand_in_at_york(self, scanned_at: Moment?) {
  reuse_at(hour(day_48), @acme, @leeds.depot_id)
  set_clock(hour(day_48 + 1))
  @york.scan("handed in", scanned_at, "collected")
}

test "an undated scan far from the new label's origin isn't given to the earlier recipient" {
  with_server(() => {
    world = triangle()
    _ = register(world.acme, "A1", world.york.depot_id)
    world.hull.scan_at(hour(48), "delivered")
    world.hand_in_at_york(none)
    expect places() == ["1", "ambiguous"]
    expect admin().get("/review").json_at("items.0.candidate_ids") == "[1,2]"
    expect events(recipient_of(world.acme, 1).get("/parcel")) == ["delivered in Hull at 48"]
    expect events(recipient_of(world.acme, 2).get("/parcel")).is_empty()
  })
}

test "a dated scan far from the origin goes to its shipment, which still shows that origin" {
  with_server(() => {
    world = triangle()
    _ = register(world.acme, "A1", world.york.depot_id)
    world.hull.scan_at(hour(48), "delivered")
    world.hand_in_at_york(hour(day_48 + 1))
    parcel = recipient_of(world.acme, 2).get("/parcel")
    expect events(parcel) == ["collected in York at {day_48 + 1}"]
    expect parcel.text_at("origin") == "Leeds"
    expect admin().get("/review").int_at("items.size") == 0
  })
}

test "a parcel's scans can rule out a visit to its own label's origin" {
  with_server(() => {
    world = triangle()
    _ = register(world.acme, "A1", world.york.depot_id)
    world.leeds.scan_at(hour(1), "collected")
    world.leeds.scan_at(hour(3), "delivered")
    expect places() == ["1", "1"]
    world.hand_in_at_york(none)
    expect places() == ["1", "1", "2"]
  })
}

test "the origin doesn't settle which of two conflicting scans is right" {
  with_server(() => {
    Triangle { leeds, york, acme, .. } = triangle()
    _ = register(acme, "A1", leeds.depot_id)
    leeds.scan_at(hour(1), "collected")
    york.scan_at(hour(2), "arrived")
    expect places() == ["conflicting", "conflicting"]
    expect hold(1).status() == 204
    expect places() == ["held", "1"]
  })
}

// ## Clock periods

test "a period corrects scans from before and after it's recorded, until it's removed" {
  with_server(() => {
    TwoUses { paris, leeds, bolt, .. } = two_uses()
    paris.scan("before", hour(day_50 + 2) - day * 20)
    leeds.scan("another scanner's", hour(day_50 + 9) - day * 20)
    expect places() == ["1", "no_fit", "no_fit"]

    id = paris.add_period(hour(day_50), hour(day_50 + 10), day * -20).int_at("id")
    paris.scan("after", hour(day_50 + 3) - day * 20, "departed")
    expect events(bolt.get("/shipments/2"))
      == ["arrived in Paris at {day_50 + 2}", "departed in Paris at {day_50 + 3}"]
    expect admin().get("/scanners/{paris.scanner_id}/clock-periods").int_at("items.0.id") == id

    expect admin().delete("/clock-periods/{id}").status() == 204
    expect places() == ["1", "no_fit", "no_fit", "no_fit"]
    expect admin().delete("/clock-periods/{id}").status() == 404
  })
}

test "a period takes a scan off the earlier shipment, and travel gives it to the later one" {
  with_server(() => {
    TwoUses { leeds, paris, acme, bolt } = two_uses()
    paris.scan("slow", hour(2))
    expect places() == ["1", "1"]

    // The clock showed that time twice, once in each shipment's life.
    _ = paris.add_period(hour(day_50), hour(day_50 + 10), -1h * day_50)
    expect places() == ["1", "ambiguous"]
    expect events(acme.get("/shipments/1")) == ["delivered in Leeds at 4"]

    _ = set_travel_time(leeds.depot_id, paris.depot_id, 6h)
    expect events(bolt.get("/shipments/2")) == ["arrived in Paris at {day_50 + 2}"]
  })
}

test "a correction changes the time in a history, even if the scan stays where it is" {
  with_server(() => {
    TwoUses { paris, leeds, bolt, .. } = two_uses()
    paris.scan("first", hour(day_50))
    leeds.scan("twice shown", hour(day_50 + 1))
    _ = leeds.add_period(hour(day_50 + 5), hour(day_50 + 10), -6h)
    first = "arrived in Paris at {day_50}"
    expect events(bolt.get("/shipments/2")) == [first, "arrived in Leeds at an unknown hour"]

    // This changes nothing about the scan but which of its times is shown.
    _ = set_travel_time(leeds.depot_id, paris.depot_id, 6h)
    expect events(bolt.get("/shipments/2")) == [first, "arrived in Leeds at {day_50 + 7}"]
  })
}

test "a reading that the clock can't have shown becomes undated" {
  with_server(() => {
    paris = two_uses().paris
    paris.scan("skipped", hour(day_50 + 1))
    _ = paris.add_period(hour(day_50), hour(day_50 + 10), day * 20)
    expect places() == ["1", "ambiguous"]
  })
}

test "a scanner's periods may touch but not overlap, even if they're sent at once" {
  with_server(() => {
    leeds = add_site("Leeds")
    statuses = tasks.map_index(2, i => leeds.add_period(hour(i), hour(5), 1h).status())
    expect statuses.sorted() == [201, 409]
    expect leeds.add_period(hour(5), hour(6), 1h).status() == 201
    expect leeds.add_period(hour(9), hour(9), 1h).status() == 400
    expect Site { ..leeds, scanner_id: 9 }.add_period(hour(0), hour(1), 1h).status() == 404
  })
}

test "the earliest and latest times and the largest errors are all handled" {
  with_server(() => {
    leeds = add_site("Leeds")
    earliest = time.parse("0000-01-01T00:00:00Z") else panic("it's a time")
    latest = time.parse("9999-12-31T23:59:59Z") else panic("it's a time")
    leeds.scan("earliest", earliest)
    leeds.scan("latest", latest)
    expect leeds.add_period(earliest, latest, 1s * each(-1, 1) * 10_000_000_000).status() == 201
    expect places() == ["no_fit", "no_fit"]
    expect admin().get("/review").text_at("items.0.scanned_at").starts_with("0000-01-01")
    expect admin().delete("/clock-periods/1").status() == 204
  })
}

// ## Rulings

test "a ruling outlasts later corrections, until it's withdrawn" {
  with_server(() => {
    TwoUses { leeds, paris, acme, .. } = two_uses()
    paris.scan("undated", none)
    expect acme.post("/scans/2/assign", `{"shipment_id":1}`).status() == 403
    expect assign(2, 1).status() == 204
    _ = set_travel_time(leeds.depot_id, paris.depot_id, 6h)
    expect places() == ["1", "1"]
    expect admin().get("/numbers/A1/scans").int_at("items.1.ruled_by") == 1

    expect admin().delete("/scans/2/ruling").status() == 204
    expect places() == ["1", "2"]
  })
}

test "a parcel that outlives its label is taken for the next one, until a supervisor assigns it" {
  with_server(() => {
    world = first_label()
    world.leeds.scan_at(hour(1), "collected")
    reuse_at(hour(24 * 76), world.acme)
    world.york.scan_at(hour(24 * 77), "delivered")
    expect places() == ["1", "2"]

    expect assign(2, 1).status() == 204
    expect world.acme.get("/shipments/1").text_at("status") == "delivered"
    second = world.acme.get("/shipments/2")
    expect second.text_at("status") == "registered" and events(second).is_empty()
  })
}

test "holding one of two conflicting scans releases the other" {
  with_server(() => {
    TwoUses { leeds, paris, .. } = two_uses()
    _ = set_travel_time(leeds.depot_id, paris.depot_id, 6h)
    leeds.scan("here", hour(day_50 + 20))
    paris.scan("there", hour(day_50 + 21))
    expect places() == ["1", "conflicting", "conflicting"]
    expect hold(3).status() == 204
    expect places() == ["1", "2", "held"]
  })
}

test "holding a false delivery keeps the number for longer" {
  with_server(() => {
    leeds = add_site("Leeds")
    _ = register(add_account("acme", "shipper"), "A1")
    leeds.scan("false", none, "delivered")
    expect admin().get("/unsafe-numbers").text_at("items.0.free_at").starts_with("2027-04-15")
    _ = hold(1)
    expect admin().get("/unsafe-numbers").text_at("items.0.free_at").starts_with("2027-05-15")
  })
}

test "a scan can't be assigned to another number, or to a reuse that came after its upload" {
  with_server(() => {
    TwoUses { leeds, acme, .. } = two_uses()
    _ = leeds.upload([Sent { key: "early", number: "B2", scanned_at: none }])
    pass(1h)
    expect register(acme, "B2").int_at("id") == 3
    expect assign(1, 2).text_at("code") == "before_reuse"
    expect assign(1, 3).status() == 400 and assign(9, 1).status() == 404

    // A first label may be late.
    expect places("B2") == ["no_fit"]
    expect assign(2, 3).status() == 204 and places("B2") == ["3"]
  })
}

// ## What the database refuses

// Sends a statement that no route would.
fn is_refused(statement: sql.Statement) -> Bool {
  with db.Pool = db.new_pool(), db.Db = test_db.of_scene() {
    _ = db.execute(statement) catch _ { return true }
  }

  false
}

test "the database keeps each scan on one shipment of its number, or on the review list" {
  with_server(() => {
    TwoUses { acme, .. } = two_uses()
    expect register(acme, "B2").int_at("id") == 3
    scans = access.all_scans()
    expect is_refused("update {scans} set shipment_id = null")
    expect is_refused("update {scans} set review_reason = 'held'")
    expect is_refused("update {scans} set shipment_id = 3")
    expect is_refused("delete from {scans}")
    expect not is_refused("update {scans} set shipment_id = null, review_reason = 'held'")
  })
}

test "the database refuses a second copy of a scan, and takes one that differs in any way" {
  with_server(() => {
    leeds = add_site("Leeds")
    _ = leeds.add_gate()
    leeds.scan("for its number", none, number: "B2")
    reading: Moment? = each(none, some(hour(-2)))
    leeds.scan("k", reading)
    for index, (scanner_id, key, number, kind, at) in [
      (1, "k", "A1", "arrived", reading),
      (2, "k", "A1", "arrived", reading),
      (1, "another", "A1", "arrived", reading),
      (1, "k", "B2", "arrived", reading),
      (1, "k", "A1", "departed", reading),
      (1, "k", "A1", "arrived", some(hour(-3))),
    ] {
      expect is_refused("""
        insert into {access.all_scans()}
          (scanner_id, depot_id, key, number, kind, scanned_at, received_at)
        values ({scanner_id}, 1, {key}, {number}, {kind}, {at}, now())
        """)
        == (index == 0)
    }

    // Only a scan with no reading may come again after a reuse.
    expect is_refused("""
      insert into {access.all_scans()}
        (scanner_id, depot_id, key, number, kind, scanned_at, received_at, reuses)
      values (1, 1, 'k', 'A1', 'arrived', {reading}, now(), 1)
      """)
      == (reading is not none)
  })
}

test "the database refuses an early reuse, even if a number is wrongly marked as free" {
  with_server(() => {
    (leeds, acme) = (add_site("Leeds"), add_account("acme", "shipper"))
    for number in ["A1", "LOST"] { _ = register(acme, number) }
    leeds.scan("delivery", none, "delivered")
    pass(day * 44)
    expect not is_refused("update tracking_number set free_at = null")
    expect register(acme, "A1").status() == 500
    pass(day * 2)
    expect register(acme, "A1").status() == 201 and register(acme, "LOST").status() == 500
  })
}

// What a number is waiting for last.
type Wait =
  | expiry
  | quiet_since_label
  | quiet_since_expiry
  | quiet_since_upload
  | quiet_since_refusal

// Gives A1 a label at hour 0, which lasts 30 days. Returns the day on which the number is free.
fn use_until(last: Wait, leeds: Site, acme: TestClient) -> Int {
  // This delivery comes before the label, so that its own quiet period is the first to end.
  set_clock(hour(0) - day * 20)
  leeds.scan("early", none, "delivered")
  set_clock(hour(0))
  expect register(acme, "A1").status() == 201
  if last != :quiet_since_expiry { expect assign(1, 1).status() == 204 }

  set_clock(hour(0) + day * 10)
  match last {
    :expiry => 30
    :quiet_since_label => 45
    :quiet_since_expiry => 75
    :quiet_since_upload => {
      leeds.scan("fits nothing", hour(-1))
      55
    }
    :quiet_since_refusal => {
      // This stands in for a 1,001st scan. The ruling has the number's date worked out again.
      expect not is_refused("update tracking_number set refused_at = {hour(0) + day * 10}")
      expect assign(1, 1).status() == 204
      55
    }
  }
}

test "the server and the database each keep a number until the same time, whatever it waits for" {
  last = each(Wait.all)
  quiet_period = if last == :expiry { "QUIET_PERIOD=5d" } else { "QUIET_PERIOD=45d" }
  test_db.run(main, database.Migrations.steps, settings: [quiet_period], () => {
    (leeds, acme) = (add_site("Leeds"), add_account("acme", "shipper"))
    free_at = hour(0) + day * use_until(last, leeds, acme)

    // The last label's terms count, and not the next one's.
    kill()
    start(["LABEL_LIFETIME=1s", "QUIET_PERIOD=1s"])
    set_clock(free_at - 1s)
    expect register(acme, "A1").status() == 409
    expect not is_refused("update tracking_number set free_at = null")
    expect register(acme, "A1").status() == 500
    set_clock(free_at + 1s)
    expect register(acme, "A1").status() == 201
  })
}

// ## The whole server

type Place = leeds | paris
type Slot = Int where 0 <= it <= 5

table Number | code: Str {
  reused     | "A1"
  spare      | "B2"
}

type Action =
  | dated(Number, Place, Slot, Kind, is_second_use: Bool)
  | undated(Number, Place, Kind)
  | period(Place, Slot, is_far_behind: Bool)
  | remove_period(Slot)
  | travel(Slot)
  | assign(scan_id: Slot, shipment_id: Slot)
  | hold(scan_id: Slot)
  | register_spare(Place)
  | check_in(Place)
  | withdraw(Place)

type Actions = List<Action> where it.size <= 8

fn TwoUses.site(self, place: Place) -> Site {
  if place == :leeds { @leeds } else { @paris }
}

fn TwoUses.act(self, key: Str, action: Action) {
  match action {
    :dated(number, place, slot, kind, is_second_use) => @site(place)
      .scan(key, hour(slot + if is_second_use { day_50 } else { 0 }), kind.name, number.code)
    :undated(number, place, kind) => @site(place).scan(key, none, kind.name, number.code)
    :period(place, slot, is_far_behind) => {
      ahead_by = if is_far_behind { -1h * day_50 } else { 2h }
      reply = @site(place).add_period(hour(day_50 + slot), hour(day_50 + slot + 3), ahead_by)
      expect reply.status() == 201 or reply.text_at("code") == "periods_overlap"
    }
    :remove_period(id) => expect admin().delete("/clock-periods/{id}").status() is 204 | 404
    :travel(slot) =>
      expect set_travel_time(@leeds.depot_id, @paris.depot_id, 1h * slot).status() == 204
    :assign(scan_id, shipment_id) =>
      expect assign(scan_id, shipment_id).status() is 204 | 400 | 404 | 409
    :hold(scan_id) => expect hold(scan_id).status() is 204 | 404
    :register_spare(place) => {
      reply = register(@bolt, "B2", @site(place).depot_id)
      expect reply.status() == 201 or reply.text_at("code") == "number_not_free"
    }
    :check_in(place) => {
      site = @site(place)
      expect site.client.post("/scanners/{site.scanner_id}/check-ins", `{}`).status() == 201
    }
    :withdraw(place) => expect @site(place).withdraw(hour(0), hour(2 * day_50)).status() == 200
  }
}

fn expect_up_to_date() {
  paths = ["/numbers/A1/scans", "/numbers/B2/scans", "/unsafe-numbers"]
  before = paths.map(path => admin().get(path).body)
  with db.Pool = db.new_pool(), db.Db = test_db.of_scene() {
    db.transaction(tx => {
      locked = ledger.lock(edit tx, ["A1", "B2"])
      ledger.rematch(edit tx, locked)
    })
  }

  expect paths.map(path => admin().get(path).body) == before

  // Each scan rests on its own scanner's last check-in ahead of it, and not on one that's gone.
  expect test_db.rows("""
    select id from scan where not_before is distinct from (
      select max(at) - interval '1 hour' from check_in
      where check_in.scanner_id = scan.scanner_id and at < scan.received_at)
    """)
    .is_empty()
}

test "whatever is done, in turn or at once, no match is left out of date" (
  actions: Actions,
  is_at_once: Bool,
) {
  set_time_limit(5m)
  with_server(() => {
    world = two_uses()
    if is_at_once {
      _ = tasks.map_index(actions.size, i => world.act("{i}", actions[i]))
    } else {
      for i, action in actions { world.act("{i}", action) }
    }

    expect places().size + places("B2").size
      == 1 + actions.count(action => action is :dated(..) | :undated(..))
    expect admin().get("/shipments?number=B2").int_at("items.size")
      == min(1, actions.count(action => action is :register_spare(_)))
    expect_up_to_date()
  })
}

test "a correction reaches each number that it affects, wherever its pages end" {
  with_server(() => {
    leeds = add_site("Leeds")
    numbers: List<Text> = ["B", "A1", "A", "9", "A10", "Z"]
    _ = leeds.upload(numbers.map(number => Sent { key: number, number, scanned_at: none }))
    expect not is_refused("update {access.all_scans()} set review_reason = 'held'")
    page_size = each(1, 2, 5, 6)
    with db.Pool = db.new_pool(), db.Db = test_db.of_scene() {
      affected: sql.Rows<ledger.Affected> = "select number from tracking_number where number <> 'Z'"
      db.transaction(tx => ledger.rematch_all(edit tx, affected, page_size))
    }

    expect numbers.flat_map(number => places(number))
      == ["no_fit", "no_fit", "no_fit", "no_fit", "no_fit", "held"]
  })
}

test "a travel time doesn't miss a scan that's being uploaded" {
  set_time_limit(5m)
  with_server(() => {
    (leeds, paris) = (add_site("Leeds"), add_site("Paris"))
    _ = register(add_account("acme", "shipper"), "A1", leeds.depot_id)
    set_clock(hour(2))
    leeds.scan("first", hour(0))
    sent = Sent { key: "too soon", scanned_at: hour(1) }
    replies = simulate(only: [:slow], () => tasks.map_index(2, i => if i == 0 {
      paris.upload([sent])
    } else {
      set_travel_time(leeds.depot_id, paris.depot_id, 6h)
    }))

    // Setting the time again would repair a miss, so that's only done if it was held up too long.
    _ = paris.upload([sent])
    if replies[1].end is not :status(204) {
      _ = set_travel_time(leeds.depot_id, paris.depot_id, 6h)
    }

    expect places() == ["conflicting", "conflicting"]
  })
}

test "when a late scan races a reuse, either the label is refused or the scan came after it" {
  set_time_limit(5m)
  with_server(() => {
    (leeds, acme) = (add_site("Leeds"), add_account("acme", "shipper"))
    _ = register(acme, "A1")
    set_clock(hour(0) + day * 76)
    sent = Sent { key: "late", scanned_at: none }
    _ = simulate(only: [:slow], () => tasks.map_index(2, i => if i == 0 {
      leeds.upload([sent])
    } else {
      register(acme, "A1")
    }))

    _ = leeds.upload([sent])

    // An undated scan fits just the labels that were registered before its upload. With no
    // new label, it's in doubt.
    is_reused = acme.get("/shipments").int_at("items.size") == 2
    expect places() == [if is_reused { "ambiguous" } else { "unconfirmed" }]
  })
}

test "a correction doesn't miss a scan that's being uploaded" {
  set_time_limit(5m)
  with_server(() => {
    paris = two_uses().paris
    sent = Sent { key: "slow", scanned_at: hour(day_50 + 2) - day * 20 }
    _ = simulate(only: [:slow], () => tasks.map_index(2, i => if i == 0 {
      paris.upload([sent])
    } else {
      paris.add_period(hour(day_50), hour(day_50 + 10), day * -20)
    }))

    // Either may have been held up past its time limit, and a repeat of either changes nothing.
    _ = paris.upload([sent])
    _ = paris.add_period(hour(day_50), hour(day_50 + 10), day * -20)
    expect places() == ["1", "2"]
  })
}

test "a withdrawal doesn't miss a scan that's being uploaded, or lose another depot's" {
  set_time_limit(5m)
  with_server(() => {
    TwoUses { leeds, paris, .. } = two_uses()
    _ = paris.check_in(hour(day_50 + 48))
    paris.scan("waiting", hour(day_50 + 2))
    (uploader, sent) = (each(leeds, paris), Sent { key: "late", scanned_at: hour(day_50 + 3) })
    replies = simulate(only: [:slow], () => tasks.map_index(2, i => if i == 0 {
      uploader.upload([sent])
    } else {
      paris.withdraw(hour(day_50), hour(day_50 + 50))
    }))

    // Either may have been held up past its time limit.
    _ = uploader.upload([sent])
    if replies[1].end is not :status(200) { _ = paris.withdraw(hour(day_50), hour(day_50 + 50)) }
    expect places() == ["1", "2", "2"]
    expect_up_to_date()
  })
}

test "after any fault, a withdrawal has taken effect for every number or for none" {
  set_time_limit(5m)
  with_server(() => {
    leeds = add_site("Leeds")
    _ = leeds.check_in(hour(5))
    for number in ["A1", "B2"] { leeds.scan("k", hour(1), number: number) }
    reply = simulate(() => leeds.withdraw(hour(0), hour(9)))
    start([])
    left = admin().get("/scanners/1/check-ins").int_at("items.size")
    if reply.end is :status(200) { expect left == 0 }
    expect places() + places("B2")
      == List.filled(2, if left == 0 { "no_fit" } else { "before_check_in" })
  })
}

test "uploads that race from two depots are each kept once, and see each other" {
  with_server(() => {
    TwoUses { leeds, paris, .. } = two_uses()
    _ = set_travel_time(leeds.depot_id, paris.depot_id, 6h)
    sites = [leeds, paris, leeds, paris]
    sent = Sent { key: "k", scanned_at: hour(day_50 + 20) }
    results = tasks.map_index(4, i => sites[i].upload([sent]).text_at("results.0"))
    expect results.sorted() == ["repeat", "repeat", "saved", "saved"]
    expect places() == ["1", "conflicting", "conflicting"]
  })
}

test "an upload that's sent again after any fault is kept once, and matched" {
  set_time_limit(5m)
  with_server(() => {
    leeds = add_site("Leeds")
    _ = register(add_account("acme", "shipper"), "A1")
    batch = [Sent { key: "a", scanned_at: none }, Sent { key: "b", scanned_at: none }]
    _ = simulate(() => leeds.upload(batch))
    start([])
    expect leeds.upload(batch).json_at("results") is `["saved","saved"]` | `["repeat","repeat"]`
    expect places() == ["1", "1"]
  })
}

test "a label that's sent again under its idempotency key is registered once" {
  with_server(() => {
    _ = add_depot("Leeds")
    acme = add_account("acme", "shipper").with_header("idempotency-key", "k")
    _ = simulate(only: [:lost_reply], () => register(acme, "A1"))
    expect register(acme, "A1").status() == 201
    expect acme.get("/shipments").int_at("items.size") == 1
  })
}
