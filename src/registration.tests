// Registering a label, and when its number is free again.
import keys
import tasks
import server/scenarios { day }
import ./hours { day_50, hour }
import ./scenes {
  Sent, Triangle, add_account, add_depot, add_site, admin, assign, first_trip, pass, places,
  register, reuse_at, set_clock, triangle, with_server,
}

with scenarios, Keys, keys.KeyChecks = scenes.fake_keys()

test "a label needs a shipper, a well-formed number and known depots" {
  with_server(() => {
    (shipper, depot) = (add_account("acme", "shipper"), add_account("l", "depot", add_depot("L")))
    expect register(admin(), "A1").status() == 403 and register(depot, "A1").status() == 403
    for number in ["", "a1", "A 1", "A".repeat(41)] {
      expect register(shipper, number).status() == 400
    }

    expect register(shipper, "A1", origin_id: 9).text_at("field") == "origin_id"
    expect register(shipper, "A1").text_at("expires_at").starts_with("2027-03-31T09:")
  })
}

test "an unused label's number is free 45 days after it expires, and is listed till then" {
  with_server(() => {
    _ = add_depot("Leeds")
    (acme, bolt) = (add_account("acme", "shipper"), add_account("bolt", "shipper"))
    expect register(acme, "A1").status() == 201
    expect register(acme, "A1").text_at("code") == "number_not_free"

    pass(day * 75 - 1m)
    expect register(bolt, "A1").text_at("code") == "number_not_free"
    expect admin().get("/unsafe-numbers").text_at("items.0.free_at").starts_with("2027-05-15T09:")
    expect acme.get("/unsafe-numbers").status() == 403

    pass(1m)
    expect admin().get("/unsafe-numbers").int_at("items.size") == 0
    expect register(bolt, "A1").status() == 201
    expect admin().get("/shipments?number=A1").int_at("items.size") == 2
    expect bolt.get("/shipments?number=A1").int_at("items.size") == 1
  })
}

fn unsafe_numbers() -> List<Text> {
  listed = admin().get("/unsafe-numbers")
  List.filled_by(listed.int_at("items.size"), i => listed.text_at("items.{i}.number"))
}

test "the unsafe numbers are listed with the soonest to be free first" {
  with_server(() => {
    Triangle { leeds, acme, .. } = triangle()
    for number in ["B2", "A1"] { expect register(acme, number).status() == 201 }
    leeds.scan_at(hour(1), "collected")
    leeds.scan_at(hour(3), "delivered")
    set_clock(hour(24))
    expect register(acme, "C3").status() == 201
    expect unsafe_numbers() == ["A1", "B2", "C3"]

    set_clock(hour(24 * 32))
    leeds.scan("late", hour(24 * 32), number: "B2")
    expect unsafe_numbers() == ["A1", "C3", "B2"]
  })
}

test "when two shippers register a number at once, only one gets it" {
  with_server(() => {
    _ = add_depot("Leeds")
    shippers = [add_account("acme", "shipper"), add_account("bolt", "shipper")]
    for _ in 0..2 {  // The number is new the first time, and free again the second.
      expect tasks.map_index(2, i => register(shippers[i], "A1").status()).sorted() == [201, 409]
      pass(day * 76)
    }
  })
}

test "a delivery starts the quiet period, a late scan starts it again, and a repeat doesn't" {
  with_server(() => {
    (leeds, acme) = (add_site("Leeds"), add_account("acme", "shipper"))
    _ = register(acme, "A1")
    pass(day)
    leeds.scan("delivery", hour(4), "delivered")
    expect admin().get("/unsafe-numbers").text_at("items.0.free_at").starts_with("2027-04-16T09:")

    pass(day * 44)
    leeds.scan("late", hour(2))
    pass(day * 45 - 1m)
    expect leeds.upload([Sent { key: "late", scanned_at: hour(2) }]).text_at("results.0")
      == "repeat"
    expect register(acme, "A1").status() == 409
    pass(1m)
    expect register(acme, "A1").status() == 201
  })
}

test "a label that's sent again under its idempotency key is registered once" {
  with_server(() => {
    _ = add_depot("Leeds")
    acme = add_account("acme", "shipper").with_header("idempotency-key", "k")
    _ = simulate(only: [:lost_reply], () => register(acme, "A1"))
    expect register(acme, "A1").status() == 201
    expect acme.get("/shipments").int_at("items.size") == 1
  })
}

test "if the service's clock is set back across a reuse, the new parcel's scans can't reach it" {
  // The number is free three hours into day 45.
  (reused_at, set_back, undated_place) =
    each((hour(day_50), 30s, "unconfirmed"), (hour(24 * 45 + 4), 5h, "1"))
  with_server(() => {
    Triangle { leeds, acme, .. } = first_trip()
    reuse_at(reused_at, acme)
    set_clock(reused_at - set_back)
    leeds.scan("undated", none, "collected")
    leeds.scan("dated", reused_at - set_back, "departed")
    expect places() == ["1", "1", undated_place, "no_fit"]
    for id in [3, 4] { expect assign(id, 2).text_at("code") == "before_reuse" }
  })
}
