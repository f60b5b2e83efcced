// Supervisors assign a scan or hold it, through the whole server.
import keys
import server/scenarios
import ./hours { day_50, hour }
import ./scenes {
  Sent, TwoUses, add_account, add_site, admin, assign, events, first_label, hold, pass, places,
  register, reuse_at, set_travel_time, two_uses, with_server,
}

with scenarios, Keys, keys.KeyChecks = scenes.fake_keys()

test "a ruling outlasts later corrections, until it's withdrawn" {
  with_server(() => {
    TwoUses { leeds, paris, acme, .. } = two_uses()
    paris.scan("undated", none)
    expect acme.post("/scans/2/assign", `{"shipment_id":1}`).status() == 403
    expect assign(2, 1).status() == 204
    _ = set_travel_time(leeds.depot_id, paris.depot_id, 6h)
    expect places() == ["1", "1"]
    expect admin().get("/numbers/A1/scans").int_at("items.1.ruled_by") == 1

    expect admin().delete("/scans/2/ruling").status() == 204
    expect places() == ["1", "2"]
  })
}

test "a parcel that outlives its label is taken for the next one, until a supervisor assigns it" {
  with_server(() => {
    world = first_label()
    world.leeds.scan_at(hour(1), "collected")
    reuse_at(hour(24 * 76), world.acme)
    world.york.scan_at(hour(24 * 77), "delivered")
    expect places() == ["1", "2"]

    expect assign(2, 1).status() == 204
    expect world.acme.get("/shipments/1").text_at("status") == "delivered"
    second = world.acme.get("/shipments/2")
    expect second.text_at("status") == "registered" and events(second).is_empty()
  })
}

test "holding one of two conflicting scans releases the other" {
  with_server(() => {
    TwoUses { leeds, paris, .. } = two_uses()
    _ = set_travel_time(leeds.depot_id, paris.depot_id, 6h)
    leeds.scan("here", hour(day_50 + 20))
    paris.scan("there", hour(day_50 + 21))
    expect places() == ["1", "conflicting", "conflicting"]
    expect hold(3).status() == 204
    expect places() == ["1", "2", "held"]
  })
}

test "holding a false delivery keeps the number for longer" {
  with_server(() => {
    leeds = add_site("Leeds")
    _ = register(add_account("acme", "shipper"), "A1")
    leeds.scan("false", none, "delivered")
    expect admin().get("/unsafe-numbers").text_at("items.0.free_at").starts_with("2027-04-15")
    _ = hold(1)
    expect admin().get("/unsafe-numbers").text_at("items.0.free_at").starts_with("2027-05-15")
  })
}

test "a scan can't be assigned to another number, or to a reuse that came after its upload" {
  with_server(() => {
    TwoUses { leeds, acme, .. } = two_uses()
    _ = leeds.upload([Sent { key: "early", number: "B2", scanned_at: none }])
    pass(1h)
    expect register(acme, "B2").int_at("id") == 3
    expect assign(1, 2).text_at("code") == "before_reuse"
    expect assign(1, 3).status() == 400 and assign(9, 1).status() == 404

    // A first label may be late.
    expect places("B2") == ["no_fit"]
    expect assign(2, 3).status() == 204 and places("B2") == ["3"]
  })
}
